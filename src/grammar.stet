// What the words of a policy's line mean. The reader is proved to agree with this, so it mustn't
// use the reader's code or its constants. Each function returns none for words that are a mistake.
import ./calls { ArgIndex, Errno, Verdict }
import ./rules { Condition, Rule }

pub spec fn words_of(line: [u8]) -> [[u8]] { line.cut('#').0.word_list() }

// The rules on a line such as `errno 1 3 7-9 if arg0 == 2`, which has one for each call or range.
pub spec fn rules_of(line: Int, words: [[u8]]) -> [Rule]? {
  verdict = try verdict_of(words)
  calls = after_verdict(words)
  count = calls.find_where(word => word == "if") else calls.size
  if count == 0 or any word in calls[..count] { range_of(word) is none } { return none }
  conditions = try conditions_of(calls[count..], "if")
  calls[..count].map(word => {
    (first, last) = range_of(word) else (0, 0)
    Rule { line, first, last, conditions, verdict }
  })
}

// The verdict on a line such as `default kill`.
pub spec fn default_of(words: [[u8]]) -> Verdict? {
  if words.first() != "default" { return none }
  if after_verdict(words[1..]).is_empty() { verdict_of(words[1..]) } else { none }
}

// The verdict that the words begin with.
pub spec fn verdict_of(words: [[u8]]) -> Verdict? {
  word = try words.first()
  if word == "allow" { return :allow }
  if word == "log" { return :log }
  if word == "trap" { return :trap }
  if word == "kill" { return :kill }
  if word != "errno" { return none }
  code = try number_of(try words.get(1))
  if 1 <= code <= 4095 { :errno(u16(code)) } else { none }
}

pub spec fn after_verdict(words: [[u8]]) -> [[u8]] {
  words[min(words.size, if words.first() == "errno" { 2 } else { 1 })..]
}

pub spec fn range_of(word: [u8]) -> (u32, u32)? {
  if word == "any" { return (0, u32.max_value()) }
  (before, after) = word.cut('-')
  first = try number_of(before)
  last = try number_of(after else before)
  if first <= last <= u32.max_value() { (u32(first), u32(last)) } else { none }
}

// All of the words have to be conditions. `joiner` comes before the first, and "and" before others.
pub spec fn conditions_of(words: [[u8]], joiner: [u8]) -> [Condition]? {
  decreases words.size

  if words.is_empty() { return [] }
  if words[0] != joiner { return none }
  condition = try condition_of(words[1..])
  [condition] + try conditions_of(after_condition(words[1..]), "and")
}

// The condition that the words begin with.
pub spec fn condition_of(words: [[u8]]) -> Condition? {
  size = condition_size(words)
  if words.size < size { return none }
  arg = try arg_of(words[0])
  mask = if size == 5 { try number_of(words[2]) } else { u64.max_value() }
  relation = words[size - 2]
  value = try number_of(words[size - 1])
  if relation != "==" and relation != "!=" { return none }
  if mask == 0 or value & mask != value { return none }
  Condition { arg, mask, value, is_equal: relation == "==" }
}

pub spec fn after_condition(words: [[u8]]) -> [[u8]] {
  words[min(words.size, condition_size(words))..]
}

spec fn condition_size(words: [[u8]]) -> Int {
  if words.get(1) == "&" { 5 } else { 3 }
}

pub spec fn arg_of(word: [u8]) -> ArgIndex? {
  if word.size == 4 and word[..3] == "arg" and '0' <= word[3] <= '5' { word[3] - '0' } else { none }
}

pub spec fn number_of(word: [u8]) -> u64? {
  if word.size < 2 or word[0] != '0' { return digits_of(word, 10) }
  match word[1] {
    'x' => digits_of(word[2..], 16)
    'o' => digits_of(word[2..], 8)
    'b' => digits_of(word[2..], 2)
    else => none
  }
}

spec fn digits_of(digits: [u8], radix: Int) -> u64? {
  if digits.is_empty() or any digit in digits { digit_of(digit) >= radix } { return none }
  value = value_of_digits(digits, radix)
  if 0 <= value < 1 << 64 { u64(value) } else { none }
}
