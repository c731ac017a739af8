// Drawn policies use so few numbers and bits that a test can try every call that matters to them.
import ../calls { Args, Call, max_number }

// Rules start and end at these numbers, which include the edges of the bitmap and of a u32.
pub const rule_edges: List<u32> = [0, 1, 2, 3, 63, 64, 1023, 1024, max_number - 1, max_number]

// Those numbers, and both ends of each gap between them.
pub const small_world_numbers: List<u32> = rule_edges + [4, 62, 65, 1022, 1025, max_number - 2]

// The small world has only bits 0, 1 and 63, of the first and last arguments.
pub fn spread(three_bits: Int) -> u64 { u64(three_bits & 3) | (u64(three_bits >> 2) << 63) }

pub fn small_world_args() -> List<Args> {
  List.filled_by(64, n => [spread(n % 8), 0, 0, 0, 0, spread(n / 8)])
}

pub fn small_world_calls() -> List<Call> {
  small_world_numbers.flat_map(number => small_world_args().map(args => Call { number, args }))
}

// Long lists of values use only the low two bits of arg0 and the low seven of arg1.
pub fn value_list_args() -> List<Args> {
  List.filled_by(512, n => [u64(n / 128), u64(n % 128), 0, 0, 0, 0])
}
