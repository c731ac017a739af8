// A trace, which says what some processes do, with one event on each line:
//
//   start PROCESS
//   attach PROCESS POLICY
//   replace PROCESS OLD NEW
//   fork PROCESS CHILD
//   call PROCESS NUMBER [ARG]...
//   exit PROCESS
import ./calls { Call }
import ./words { Words }

pub type Action =
  | start
  | attach(policy: Str)
  | replace(outgoing: Str, incoming: Str)
  | fork(child: Str)
  | call(Call)
  | exit

pub data Event { process: Str, action: Action }

// Returns none for a line with no words.
pub fn parse_event(line: [u8]) -> Event? {
  var words = Words(line)
  if words.is_done() { return none }

  event = if words.eat("call") {
    Event { process: read_name(edit words), action: :call(words.call()) }
  } else if words.eat("start") {
    Event { process: read_name(edit words), action: :start }
  } else if words.eat("attach") {
    Event { process: read_name(edit words), action: :attach(read_name(edit words)) }
  } else if words.eat("replace") {
    process = read_name(edit words)
    Event { process, action: :replace(read_name(edit words), read_name(edit words)) }
  } else if words.eat("fork") {
    Event { process: read_name(edit words), action: :fork(read_name(edit words)) }
  } else if words.eat("exit") {
    Event { process: read_name(edit words), action: :exit }
  } else {
    fail words.expected("start, attach, replace, fork, call or exit")
  }

  words.finish()
  event
}

// These are safe to print, and to use in a file's name.
const name_bytes = ascii_set_where(c => c is 'a'..='z' | 'A'..='Z' | '0'..='9' | '_' | '-' | '.')

fn read_name(edit words: Words) -> Str {
  name = parse_name(words.peek()) else fail words.expected("a name of letters, digits, _, - and .")
  words.advance()
  name
}

fn parse_name(word: [u8]) -> Str? {
  if word.is_empty() or word.skip(0, name_bytes) < word.size { none } else { word.utf8() }
}
