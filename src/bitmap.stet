// A set of low call numbers, with one bit for each.

// Linux on x86-64 and arm64 has under 500 calls. Higher numbers work, but get no shortcut.
pub const bitmap_size = 1024
const word_count = bitmap_size / 64

pub type Bitmap { words: [u64; word_count] = [0; word_count] }

pub fn Bitmap.new() -> Bitmap {
  claim every number: u32 { not result.has(number) }

  Bitmap {}
}

pub fn Bitmap.full() -> Bitmap { Bitmap { words: [u64.max_value(); word_count] } }

pub fn Bitmap.has(self, number: u32) -> Bool {
  number < bitmap_size and (@words[number / 64] >> (number % 64)) & 1 == 1
}

pub fn Bitmap.add(edit self, number: u32) {
  require number < bitmap_size
  claim every other: u32 { @has(other) == (other == number or (old self).has(other)) }

  @words[number / 64] |= u64(1) << (number % 64)
}

pub fn Bitmap.intersect(edit self, other: Bitmap) {
  claim every number: u32 {
    @has(number) == ((old self).has(number) and other.has(number))
  }

  for at in 0..word_count { @words[at] &= other.words[at] }
}

pub fn Bitmap.count(self) -> Int { @words.sum(word => word.count_ones()) }
