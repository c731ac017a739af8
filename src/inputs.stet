// Reads the files that the commands are given, and says where any mistake is.
part links

import file_details
import io
import system
import ./filter { Filter }
import ./policy_file { PolicyReader }
import ./rules { Policy }
import ./sample { Seen, parse_seen }
import ./words { LineError }

pub data BadInput { message: Text }

// Passes `handle` each line and its number.
pub fn each_line<E>(path: Path, handle: fn(Int, [u8]) fails LineError | E) {
  var line = 0
  io.reader(path).each_line(text => {
    line += 1
    check_breaks(text)
    handle(line, text)
  }) catch LineError(e) {
    fail mistake_at("{path}", line, e)
  }
}

fn mistake_at(file: Str, line: Int, error: LineError) -> BadInput {
  BadInput { message: "{file}:{line}: {error.message}" }
}

const ascii_breaks = ascii_set("\r\u{b}\u{c}")
const wide_breaks: List<Text> = ["\u{85}", "\u{2028}", "\u{2029}"]

// Some editors start a new line at these and others don't, so what looks like a rule could be part
// of a comment. Blanks at the ends of a line can't hide anything.
fn check_breaks(line: [u8]) {
  if line.trim().find_in(ascii_breaks) is not none
      or (not line.is_ascii() and wide_breaks.any(each => line.contains(each))) {
    fail LineError { message: "there's a line break here that isn't LF or CR LF" }
  }
}

pub fn read_policy(path: Path) -> Policy {
  var reader = PolicyReader()
  each_line(path, (line, text) => reader.add_line(line, text))
  finish_policy(reader, "{path}")
}

fn finish_policy(take reader: PolicyReader, file: Str) -> Policy {
  reader.finish() else fail BadInput { message: "{file}: the policy has no default" }
}

pub fn read_sample(path: Path) -> List<Seen> {
  var sample = List<Seen>()
  each_line(path, (_, text) => if parse_seen(text) is some(seen) { sample.push(seen) })
  sample
}

// What a file held when it was read.
data Snapshot { file: Text, bytes: List<u8> }

fn Snapshot.each_line(self, handle: fn(Int, [u8]) fails LineError) {
  var line = 0
  for text in (@bytes.strip_prefix("\u{feff}") else @bytes).split('\n') {
    line += 1
    {
      check_breaks(text)
      handle(line, text)
    } catch e {
      fail mistake_at(@file, line, e)
    }
  }
}

fn Snapshot.to_policy(self) -> Policy {
  var reader = PolicyReader()
  @each_line((line, text) => reader.add_line(line, text))
  finish_policy(reader, @file)
}

// A policy's file and its sample's. Comparing their bytes is the only sure way to see an edit,
// which may keep a file's size and time, and it's far quicker than parsing them.
pub data Source { policy: Snapshot, sample: Snapshot }

pub fn Source.to_filter(self, has_bitmap: Bool) -> Filter {
  policy = @policy.to_policy()
  var sample = List<Seen>()
  @sample.each_line((_, text) => if parse_seen(text) is some(seen) { sample.push(seen) })
  Filter(policy, sample, has_bitmap)
}

// Reads NAME.policy, and NAME.sample if there is one.
pub fn read_named(folder: Path, name: Str) -> Source {
  policy = read_inside(folder, "{name}.policy")
  sample = read_inside(folder, "{name}.sample") catch e {
    if e is io.Error { reason: :missing, .. } {
      return Source { policy, sample: Snapshot { file: "", bytes: [] } }
    }

    _ = policy.to_policy()  // A mistake in the policy is reported first.
    fail e
  }

  Source { policy, sample }
}

fn read_inside(folder: Path, file: Str) -> Snapshot {
  path: Path = "{folder}/{file}"
  leaves = BadInput { message: "{path}: the link leaves the folder" }

  // Whatever stops the links from being traced stops the read too, which names the file.
  route = route_of(folder, file) catch _ { Route.inside }
  if route is :outside { fail leaves }
  bytes = io.read(path) catch e {
    if route is :unsure and e.reason is :denied { fail leaves }
    fail e
  }

  Snapshot { file: "{path}", bytes }
}
