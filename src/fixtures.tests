// Helpers that the tests of several modules share: a plain reading of the rules, and random
// policies over a world that's small enough to try every call in it.
import random
import ./calls { Args, Call, Verdict, max_number }
import ./policy_file { PolicyReader }
import ./rules { Condition, Policy, Rule }

pub fn parse_policy(text: Str) -> Policy {
  var reader = PolicyReader()
  for index, line in text.lines() { reader.add_line(index + 1, line) }
  reader.finish() else panic("the policy has no default")
}

// The plain version, which shares no code with the program.
pub fn meets(conditions: [Condition], args: Args) -> Bool {
  for condition in conditions {
    bits = args[condition.arg] & condition.mask
    if condition.is_equal and bits != condition.value { return false }
    if not condition.is_equal and bits == condition.value { return false }
  }

  true
}

// Random conditions use only bits 0, 1 and 63, of the first and last arguments.
fn spread(three_bits: Int) -> u64 { u64(three_bits & 3) | (u64(three_bits >> 2) << 63) }

pub fn small_world_args() -> List<Args> {
  List.filled_by(64, n => [spread(n % 8), 0, 0, 0, 0, spread(n / 8)])
}

pub fn random_conditions(edit rng: random.Rng, count: Size) -> List<Condition> {
  List.filled_by(count, _ => {
    // The full mask is the likeliest, so that rules often compare the same bits.
    mask = spread(min(rng.between(1, 11), 7))
    arg: u8 = if rng.chance(0.6) { 0 } else { 5 }
    Condition { arg, mask, value: spread(rng.below(8)) & mask, is_equal: rng.chance(0.75) }
  })
}

// Call 1 is allowed only if its arguments' bits put each pigeon in a hole of its own, with one hole
// too few. That's a well-known way to make a search take exponential time.
pub fn pigeonhole_policy(holes: Int) -> Text {
  var text = ""
  for pigeon in 0..=holes {
    text.add("kill 1 if arg{pigeon / 4} & {((u64(1) << holes) - 1) << (pigeon % 4 * 16)} == 0\n")
  }

  for hole in 0..holes {
    for a in 0..=holes {
      for b in 0..a {
        text.add("kill 1 if {is_in_hole(a, hole)} and {is_in_hole(b, hole)}\n")
      }
    }
  }

  text + "allow 1\ndefault trap\n"
}

fn is_in_hole(pigeon: Int, hole: Int) -> Text {
  bit = u64(1) << (pigeon % 4 * 16 + hole)
  "arg{pigeon / 4} & {bit} == {bit}"
}
