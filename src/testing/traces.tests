// Draws traces, and works out what `run` should print for them. The model has no process ids and
// no filters: each name just keeps a list of policies, which are read in order.
import random
import ../calls { Call }
import ../rules { Policy }
import ./models { plain_loosens, plain_verdict }
import ./small_world { small_world_calls }
import ./writing { add_line, call_words }

// Some differ only in case or in their ends, and processes have these names too.
pub const policy_names: List<Text> = ["a", "A", "a.b", "1"]
const process_names: List<Text> = policy_names + ["aa", "a-", "01", "call", "_", "b", "c", "d"]

data Member {
  state: Text = "running",
  policies: List<Int> = [],  // positions in policy_names
  has_exited: Bool = false,
  calls: Int = 0,
  refused: Int = 0,
  skipped: Int = 0,
}

pub data Trace {
  lines: List<Text> = [],
  // a line for each refused replacement, and each call that isn't simply allowed
  reports: List<Text> = [],
  mistake: Text? = none,  // what is wrong with the last line
  members: Map<Text, Member> = Map(),
  had: Set<Int> = Set(),  // the policies that some process has had
  edits: List<Edit> = [],
}

// Once this many lines have been played, the name's file gets one of the original policies.
pub data Edit { after_line: Int, name: Text, policy: Int }

// `originals` has a policy for each of policy_names. Now and then a trace ends with a mistake.
pub fn random_trace(edit rng: random.Rng, originals: [Policy], has_edits: Bool = false) -> Trace {
  var trace = Trace {}, policies = copy originals
  calls = small_world_calls()
  for _ in 0..200 {
    if has_edits and rng.chance(0.3) {
      (file, policy) = (rng.below(policies.size), rng.below(policies.size))
      trace.edits.push(Edit { after_line: trace.lines.size, name: policy_names[file], policy })
      if not trace.had.has(file) { policies[file] = originals[policy] }
    }

    name = process_names[rng.below(process_names.size)]
    var next = copy trace
    match rng.below(28) {
      0 => next.start(edit rng, name)
      1..=5 => next.fork(edit rng, name, process_names[rng.below(process_names.size)])
      6..=9 => next.attach(edit rng, name, rng.below(policies.size))
      10 => next.exit(edit rng, name)
      11..=14 => {
        // Mostly it's a policy that the process has, and the revision after that one.
        var was = rng.below(policies.size)
        if trace.members.get(name) is some(member) and rng.chance(0.8) {
          was = rng.choice(member.policies) else was
        }

        now = if rng.chance(0.6) { (was + 1) % policies.size } else { rng.below(policies.size) }
        next.replace(edit rng, name, was, now, policies)
      }
      else => next.call(edit rng, name, calls[rng.below(calls.size)], policies)
    }

    if next.mistake is none { trace = next } else if rng.chance(0.003) { return next }
  }

  trace
}

fn Trace.start(edit self, edit rng: random.Rng, name: Text) {
  add_line(edit rng, edit @lines, ["start", name])
  @add(name, Member {})
}

fn Trace.fork(edit self, edit rng: random.Rng, name: Text, child: Text) {
  add_line(edit rng, edit @lines, ["fork", name, child])
  parent = @find(name) else return
  state = if parent.state == "running" { "running" } else { "never ran" }
  @add(child, Member { state, policies: parent.policies })
}

fn Trace.attach(edit self, edit rng: random.Rng, name: Text, policy: Int) {
  add_line(edit rng, edit @lines, ["attach", name, policy_names[policy]])
  var member = @find(name) else return
  if member.state != "running" { return }
  member.policies.push(policy)
  @had.add(policy)
  @members[name] = member
}

fn Trace.replace(
  edit self,
  edit rng: random.Rng,
  name: Text,
  was: Int,
  now: Int,
  policies: [Policy],
) {
  add_line(edit rng, edit @lines, ["replace", name, policy_names[was], policy_names[now]])
  member = @find(name) else return
  if member.state != "running" { return }

  refusal = "line {@lines.size}: {name}: replace refused:"
  if not member.policies.has(was) {
    @reports.push("{refusal} it doesn't have {policy_names[was]}")
  } else if member.policies.has(now) {
    @reports.push("{refusal} it already has {policy_names[now]}")
  } else if plain_loosens(policies[was], policies[now]) {
    @reports.push("{refusal} {policy_names[now]} is looser than {policy_names[was]}")
  } else {
    @members[name].policies = member.policies.map(at => if at == was { now } else { at })
    @had.add(now)
  }
}

fn Trace.exit(edit self, edit rng: random.Rng, name: Text) {
  add_line(edit rng, edit @lines, ["exit", name])
  var member = @find(name) else return
  if member.state == "running" { member.state = "exited" }
  member.has_exited = true
  @members[name] = member
}

fn Trace.call(edit self, edit rng: random.Rng, name: Text, call: Call, policies: [Policy]) {
  add_line(edit rng, edit @lines, ["call", name] + call_words(edit rng, call))
  var member = @find(name) else return
  if member.state == "running" {
    verdict = plain_verdict(member.policies.map(at => policies[at]), call)
    member.calls += 1
    if verdict is not :allow {
      @reports.push("line {@lines.size}: {name}: call {call.number}: {verdict}")
    }

    if verdict is :errno(_) | :trap | :kill { member.refused += 1 }
    if verdict is :kill { member.state = "killed" }
  } else {
    member.skipped += 1
  }

  @members[name] = member
}

fn Trace.add(edit self, name: Text, member: Member) {
  if @members.has(name) { @mistake = "there's already a process named {name}" }
  @members[name] = member
}

fn Trace.find(edit self, name: Text) -> Member? {
  if not @members.has(name) {
    @mistake = "there's no process named {name}"
  } else if @members[name].has_exited {
    @mistake = "{name} has already exited"
  }

  if @mistake is none { @members[name] } else { none }
}

// The table and the totals, with single spaces, and without each line's last word, which is about
// comparisons.
pub fn Trace.summary(self) -> List<Text> {
  var rows: List<Text> = ["process state filters calls refused skipped"]
  var calls = 0, refused = 0
  for name, member in @members {
    filters = if member.state == "never ran" { "-" } else { "{Set.of(member.policies).size}" }
    rows.push("{name} {member.state} {filters} {member.calls} {member.refused} {member.skipped}")
    calls += member.calls
    refused += member.refused
  }

  rows + ["calls: {calls}, refused: {refused}, comparisons per call:"]
}
