// A sample of normal traffic, which has one call on each line:
//
//   NUMBER [ARG]... [xCOUNT]
import ./calls { Call }
import ./words { Words, parse_number }

pub type Count = Int where it >= 1
pub data Seen { call: Call, count: Count = 1 }

// Returns none for a line with no words.
pub fn parse_seen(line: [u8]) -> Seen? {
  var words = Words(line)
  if words.is_done() { return none }

  call = words.call()
  if words.is_done() { return Seen { call } }

  count = parse_count(words.peek())
    else fail words.expected("at most six arguments, and then a count such as x100")
  words.advance()
  words.finish()
  Seen { call, count }
}

fn parse_count(word: [u8]) -> Count? { Count.of(try parse_number(try word.strip_prefix("x"))) }
