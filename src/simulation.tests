// These tests play events one at a time, so that files can change between them.
import io
import random
import system { FakeDisk }
import ./events { parse_event }
import ./fixtures { random_revisions }
import ./inputs { BadInput, read_named }
import ./traces { policy_names, random_trace }
import ./writing { write_policy }

with Fs, Disk, FileInfo, FileControl = FakeDisk.new()

fn write_file(name: Str, text: Str) { Fs.files["p/{name}"] = copy text.bytes }

// Returns what run would report, after the line's number.
fn Simulation.play_line(edit self, line: Str) -> Text? {
  event = try parse_event(line)
  outcome = try @play(event, name => read_named("p", name))

  match (outcome, event.action) {
    (:decided(:allow), _) => none
    (:decided(verdict), :call(call)) => "{event.process}: call {call.number}: {verdict}"
    (:refused(objection), :replace(was, now)) => "{event.process}: replace refused: "
      + match objection {
        :lacks_old => "it doesn't have {was}"
        :has_new => "it already has {now}"
        :looser => "{now} is looser than {was}"
        :unsettled => panic("the search gave up")
      }
    else => panic("the outcome doesn't suit the event")
  }
}

test "each event uses a policy's file as it is then, until a process has had it" (seed: u64) {
  var rng = random.new(seed), simulation = Simulation(has_bitmap: true), reports = List<Text>()
  policies = random_revisions(edit rng, policy_names.size)
  texts = policies.map(policy => write_policy(edit rng, policy).text())
  for at, name in policy_names { write_file("{name}.policy", texts[at]) }

  trace = random_trace(edit rng, policies, has_edits: true)
  for at, line in trace.lines[..trace.lines.size - if trace.mistake is none { 0 } else { 1 }] {
    for each in trace.edits {
      if each.after_line == at { write_file("{each.name}.policy", texts[each.policy]) }
    }

    if simulation.play_line(line) is some(report) { reports.push("line {at + 1}: {report}") }
  }

  expect reports == trace.reports
}

test "a refused revision is built again only when its files change" {
  var simulation = Simulation(has_bitmap: true)
  write_file("v1.policy", "default log")
  for name in ["v2", "v3"] { write_file("{name}.policy", "default allow") }
  for line in ["start w", "attach w v1"] { expect simulation.play_line(line) is none }
  for _ in 0..3 {
    for name in ["v2", "v3"] {
      expect simulation.play_line("replace w v1 {name}") is not none
    }
  }

  expect simulation.kernel.filters.size == 3

  (file, text) = each(("v2.policy", "log 1\ndefault allow"), ("v2.sample", "1"))
  write_file(file, text)
  for _ in 0..3 { expect simulation.play_line("replace w v1 v2") is not none }
  expect simulation.kernel.filters.size == 4
}

test "a refused revision that's then spoiled or removed is a mistake" {
  var simulation = Simulation(has_bitmap: true)
  write_file("v2.policy", "default allow")
  for line in ["start w", "replace w v1 v2"] { _ = simulation.play_line(line) }
  write_file("v2.policy", "allow 1")
  expect simulation.play_line("attach w v2") fails BadInput {
    message: "p/v2.policy: the policy has no default",
  }

  _ = Fs.files.swap_remove("p/v2.policy")
  expect simulation.play_line("attach w v2") fails io.Error { reason: :missing, .. }
}
