// Reads the files that the commands are given, and says where any mistake is.
part links

import file_details
import io
import system
import ./filter { Filter }
import ./policy_file { PolicyReader }
import ./rules { Policy }
import ./sample { Seen, parse_seen }
import ./words { LineError }

pub data BadInput { message: Text }

// A file of lines, which are split at LF and come without any byte-order mark. The CR of a CR LF
// may be left on a line, where it counts as a blank.
pub trait Input {
  name(self) -> Text
  split<E>(self, handle: fn([u8]) fails E) fails E | io.Error
}

// A file that's read a piece at a time, since it may be huge, or a pipe that's still being written.
pub type Stream { path: Path }

pub fn Stream.new(take path: Path) -> Stream { Stream { path } }

pub Stream is Input {
  fn name(self) -> Text { "{@path}" }

  // The reader drops a byte-order mark itself.
  fn split<E>(self, handle: fn([u8]) fails E) { io.reader(@path).each_line(handle) }
}

// What a file held when it was read.
data Snapshot { file: Text, bytes: List<u8> }

Snapshot is Input {
  fn name(self) -> Text { @file }

  fn split<E>(self, handle: fn([u8]) fails E) {
    for text in (@bytes.strip_prefix("\u{feff}") else @bytes).split('\n') { handle(text) }
  }
}

// Passes `handle` each line and its number.
pub fn each_line<E>(input: any Input, handle: fn(Int, [u8]) fails LineError | E) {
  var line = 0
  input.split(text => {
    line += 1
    check_breaks(text)
    handle(line, text)
  }) catch LineError(e) {
    fail BadInput { message: "{input.name()}:{line}: {e.message}" }
  }
}

const ascii_breaks = ascii_set("\r\u{b}\u{c}")
const wide_breaks: List<Text> = ["\u{85}", "\u{2028}", "\u{2029}"]

// Some editors start a new line at these and others don't, so what looks like a rule could be part
// of a comment. Blanks at the ends of a line can't hide anything.
fn check_breaks(line: [u8]) {
  if line.trim().find_in(ascii_breaks) is not none
      or (not line.is_ascii() and wide_breaks.any(each => line.contains(each))) {
    fail LineError { message: "there's a line break here that isn't LF or CR LF" }
  }
}

pub fn read_policy(input: any Input) -> Policy {
  var reader = PolicyReader()
  each_line(input, (line, text) => reader.add_line(line, text))
  reader.finish() else fail BadInput { message: "{input.name()}: the policy has no default" }
}

pub fn read_sample(input: any Input) -> List<Seen> {
  var sample = List<Seen>()
  each_line(input, (_, text) => if parse_seen(text) is some(seen) { sample.push(seen) })
  sample
}

// A failure to read the sample is held back, since a mistake in the policy is reported first.
type SampleFile = absent | present(Snapshot) | unreadable(BadInput)

// A policy's file and its sample's. Comparing their bytes is the only sure way to see an edit,
// which may keep a file's size and time, and it's far quicker than parsing them.
pub data Source { policy: Snapshot, sample: SampleFile }

pub fn Source.to_filter(self, has_bitmap: Bool) -> Filter {
  policy = read_policy(@policy)
  sample = match @sample {
    :absent => List<Seen>()
    :present(snapshot) => read_sample(snapshot)
    :unreadable(failure) => fail failure
  }

  Filter(policy, sample, has_bitmap)
}

// Reads NAME.policy, and NAME.sample if there is one.
pub fn read_named(folder: Path, name: Str) -> Source {
  policy = read_inside(folder, "{name}.policy")
  sample = SampleFile.present(read_inside(folder, "{name}.sample")) catch e {
    match e {
      io.Error { reason: :missing, .. } => SampleFile.absent
      io.Error(failure) => :unreadable(BadInput { message: failure.unquoted() })
      BadInput(failure) => :unreadable(failure)
    }
  }

  Source { policy, sample }
}

fn read_inside(folder: Path, file: Str) -> Snapshot {
  path: Path = "{folder}/{file}"
  leaves = BadInput { message: "{path}: the link leaves the folder" }

  // Whatever stops the links from being traced stops the read too, which names the file.
  route = route_of(folder, file) catch _ { Route.inside }
  if route is :outside { fail leaves }
  bytes = io.read(path) catch e {
    if route is :unsure and e.reason is :denied { fail leaves }
    fail e
  }

  Snapshot { file: "{path}", bytes }
}
