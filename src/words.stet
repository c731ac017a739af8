// What the formats of policies, samples and traces have in common: lines of words, numbers, and
// comments that run from a # to the end of the line.

pub data SyntaxError { message: Text }

// The words of one line, which are read from left to right.
pub type Words { line: [u8], start: Size = 0, end: Size = 0 } where start <= end <= line.size

pub fn Words.new(line: [u8]) -> Words {
  var words = Words { line: line[..line.find_or_end('#')] }
  words.advance()
  words
}

// The next word, which is empty at the end of the line.
pub fn Words.peek(self) -> [u8] { @line[@start..@end] }

pub fn Words.is_done(self) -> Bool { @start == @end }

pub fn Words.advance(edit self) {
  var start = @end
  while start < @line.size and @line[start].is_space() { start += 1 }
  var end = start
  while end < @line.size and not @line[end].is_space() { end += 1 }
  @end = end
  @start = start
}

// Passes over the next word if it's this one.
pub fn Words.eat(edit self, word: Str) -> Bool {
  is_next = @peek() == word.bytes
  if is_next { @advance() }
  is_next
}

pub fn Words.expected(self, what: Str) -> SyntaxError {
  found = if @is_done() { "the end of the line" } else { "\"{@peek().utf8_lossy()}\"" }
  SyntaxError { message: "expected {what}, but found {found}" }
}

pub fn Words.finish(self) {
  if not @is_done() { fail @expected("the end of the line") }
}

pub fn Words.number(edit self, what: Str) -> u64 {
  number = parse_number(@peek()) else fail @expected(what)
  @advance()
  number
}

// Reads a decimal number, or one that begins with 0x, 0o or 0b. A number such as 0644 is refused,
// since its author may have meant octal.
pub fn parse_number(word: [u8]) -> u64? {
  match word {
    ['0', 'x', ..] => word[2..].parse_digits_u64(16)
    ['0', 'o', ..] => word[2..].parse_digits_u64(8)
    ['0', 'b', ..] => word[2..].parse_digits_u64(2)
    ['0', _, ..] => none
    else => word.parse_digits_u64(10)
  }
}

pub fn parse_call_number(word: [u8]) -> u32? { u32.of(try parse_number(word)) }
