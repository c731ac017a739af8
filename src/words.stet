// What the formats of policies, samples and traces have in common: lines of words, numbers, and
// comments that run from a # to the end of the line.
import ./calls { Call, arg_count }
import ./grammar { number_of, words_of }

// What is wrong with a line. The code that reads the file adds its name and the line's number.
pub data LineError { message: Text }

// The words of one line, which are read from left to right.
pub type Words { line: [u8], start: Size, end: Size } where start <= end <= line.size
  claim if @start == @end { @end == @line.size }

// The words that haven't been read yet.
pub spec fn Words.rest(self) -> [[u8]] {
  if @start == @end { [] } else { [@line[@start..@end]] + @line[@end..].word_list() }
}

pub fn Words.new(line: [u8]) -> Words {
  claim result.rest() == words_of(line)

  first_word_from(line[..line.find_or_end('#')], 0)
}

fn first_word_from(line: [u8], from: Size) -> Words {
  proved require from <= line.size
  claim result.line == line and result.rest() == line[from..].word_list()

  var start = from
  while start < line.size and line[start].is_space() { start += 1 }
  var end = start
  while end < line.size and not line[end].is_space() { end += 1 }
  prove line[from..].word_start(0) == start - from
  Words { line, start, end }
}

// The next word, which is empty at the end of the line.
pub fn Words.peek(self) -> [u8] { @line[@start..@end] }

pub fn Words.is_done(self) -> Bool { @start == @end }

pub fn Words.advance(edit self) {
  claim @rest() == (old self).rest()[min(1, (old self).rest().size)..]

  self = first_word_from(@line, @end)
}

// Passes over the next word if it's this one.
pub fn Words.eat(edit self, word: Str) -> Bool {
  is_next = @peek() == word.bytes
  if is_next { @advance() }
  is_next
}

pub fn Words.expected(self, what: Str) -> LineError {
  found = if @is_done() { "the end of the line" } else { "\"{@peek().utf8_lossy()}\"" }
  LineError { message: "expected {what}, but found {found}" }
}

pub fn Words.finish(self) {
  if not @is_done() { fail @expected("the end of the line") }
}

pub fn Words.number(edit self, what: Str) -> u64 {
  number = parse_number(@peek()) else fail @expected(what)
  @advance()
  number
}

// Reads a call's number, and as many arguments as follow it. Those that are left out are 0.
pub fn Words.call(edit self) -> Call {
  var call = Call { number: parse_call_number(@peek()) else fail @expected("a call number") }
  @advance()
  for arg in 0..arg_count {
    if @is_done() or @peek()[0] == 'x' { break }
    call.args[arg] = @number("an argument")
  }

  call
}

// Reads a decimal number, or one that begins with 0x, 0o or 0b. A number such as 0644 is refused,
// since its author may have meant octal.
pub fn parse_number(word: [u8]) -> u64? {
  claim result == number_of(word)

  match word {
    ['0', 'x', ..] => word[2..].parse_digits_u64(16)
    ['0', 'o', ..] => word[2..].parse_digits_u64(8)
    ['0', 'b', ..] => word[2..].parse_digits_u64(2)
    ['0', _, ..] => none
    else => word.parse_digits_u64(10)
  }
}

pub fn parse_call_number(word: [u8]) -> u32? { u32.of(try parse_number(word)) }
