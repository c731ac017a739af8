// Reads the files that the commands are given, and says where any mistake is.
import io
import ./policy_file { PolicyReader }
import ./rules { Policy }
import ./sample { Seen, parse_seen }
import ./words { LineError }

pub data BadInput { message: Text }

// Passes `handle` each line and its number.
pub fn each_line<E>(path: Path, handle: fn(Int, [u8]) fails LineError | E) {
  var line = 0
  io.reader(path).each_line(text => {
    line += 1
    if has_inner_break(text) {
      fail LineError { message: "there's a line break here that isn't LF or CR LF" }
    }

    handle(line, text)
  }) catch LineError(e) {
    fail BadInput { message: "{path}:{line}: {e.message}" }
  }
}

const ascii_breaks = ascii_set("\r\u{b}\u{c}")
const wide_breaks: List<Text> = ["\u{85}", "\u{2028}", "\u{2029}"]

// Some editors start a new line at these and others don't, so what looks like a rule could be part
// of a comment. Blanks at the ends of a line can't hide anything.
fn has_inner_break(line: [u8]) -> Bool {
  line.trim().find_in(ascii_breaks) is not none
    or (not line.is_ascii() and wide_breaks.any(each => line.contains(each)))
}

pub fn read_policy(path: Path) -> Policy {
  var reader = PolicyReader()
  each_line(path, (line, text) => reader.add_line(line, text))
  reader.finish() else fail BadInput { message: "{path}: the policy has no default" }
}

pub fn read_sample(path: Path) -> List<Seen> {
  var sample = List<Seen>()
  each_line(path, (_, text) => if parse_seen(text) is some(seen) { sample.push(seen) })
  sample
}

// Reads NAME.policy, and NAME.sample if there is one.
pub fn read_named(folder: Path, name: Str) -> (Policy, List<Seen>) {
  policy = read_policy("{folder}/{name}.policy")
  sample = read_sample("{folder}/{name}.sample") catch io.Error { reason: :missing, .. } { [] }
  (policy, sample)
}
