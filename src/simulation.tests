// These tests play events one at a time, so that files can change between them.
import io
import random
import system { FakeDisk }
import ./events { parse_event }
import ./inputs { BadInput, read_named }
import ./run_report { describe_outcome }
import ./testing/generators { random_revisions }
import ./testing/traces { policy_names, random_trace }
import ./testing/writing { write_policy }

with Fs, Disk, FileInfo, FileControl = FakeDisk.new()

fn write_file(name: Str, text: Str) { Fs.files["p/{name}"] = copy text.bytes }

// Returns what run would print for this line of a trace.
fn Simulation.play_line(edit self, text: Str, line: Int = 1) -> Text? {
  event = try parse_event(text)
  describe_outcome(line, event, try @play(event, name => read_named("p", name)))
}

fn Simulation.expect_looser(edit self, name: Str) {
  expect @play_line("replace w v1 {name}")
    == "line 1: w: replace refused: {name} is looser than v1\n"
}

test "each event uses a policy's file as it is then, until a process has had it" (seed: u64) {
  var rng = random.new(seed), simulation = Simulation(has_bitmap: true), reports = List<Text>()
  policies = random_revisions(edit rng, policy_names.size)
  texts = policies.map(policy => write_policy(edit rng, policy).text())
  for at, name in policy_names { write_file("{name}.policy", texts[at]) }

  trace = random_trace(edit rng, policies, has_edits: true)
  for at, line in trace.lines[..trace.lines.size - if trace.mistake is none { 0 } else { 1 }] {
    for each in trace.edits {
      if each.after_line == at { write_file("{each.name}.policy", texts[each.policy]) }
    }

    if simulation.play_line(line, at + 1) is some(report) { reports.push(report) }
  }

  expect reports == trace.reports.map(report => "{report}\n")
}

test "a refused revision is built again only when its files change" {
  var simulation = Simulation(has_bitmap: true)
  write_file("v1.policy", "default log")
  for name in ["v2", "v3"] { write_file("{name}.policy", "default allow") }
  for line in ["start w", "attach w v1"] { expect simulation.play_line(line) is none }
  for _ in 0..3 {
    for name in ["v2", "v3"] { simulation.expect_looser(name) }
  }

  expect simulation.kernel.filters.size == 3

  (file, text) = each(("v2.policy", "log 1\ndefault allow"), ("v2.sample", "1"))
  write_file(file, text)
  for _ in 0..3 { simulation.expect_looser("v2") }
  expect simulation.kernel.filters.size == 4
}

test "a refused revision that's then spoiled or removed is a mistake" {
  var simulation = Simulation(has_bitmap: true)
  write_file("v2.policy", "default allow")
  for line in ["start w", "replace w v1 v2"] { _ = simulation.play_line(line) }
  write_file("v2.policy", "allow 1")
  expect simulation.play_line("attach w v2") fails BadInput {
    message: "p/v2.policy: the policy has no default",
  }

  _ = Fs.files.swap_remove("p/v2.policy")
  expect simulation.play_line("attach w v2") fails io.Error { reason: :missing, .. }
}
