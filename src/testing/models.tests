// Plain readings of the rules, which share no code with the program that they check.
import ../calls { Args, Call, Verdict }
import ../changes { Change, Ruling }
import ../rules { Condition, Policy, Rule }
import ./small_world { small_world_args, small_world_calls }

pub fn meets(conditions: [Condition], args: Args) -> Bool {
  for condition in conditions {
    bits = args[condition.arg] & condition.mask
    if condition.is_equal and bits != condition.value { return false }
    if not condition.is_equal and bits == condition.value { return false }
  }

  true
}

pub fn deciding_rule(policy: Policy, call: Call) -> Rule {
  for rule in policy.rules {
    if rule.first <= call.number <= rule.last and meets(rule.conditions, call.args) { return rule }
  }

  panic("the default matches every call")
}

// Reads each policy in order, and then looks for each kind of verdict in turn.
pub fn plain_verdict(policies: [Policy], call: Call) -> Verdict {
  verdicts = policies.map(policy => deciding_rule(policy, call).verdict)
  if verdicts.has(:kill) { return :kill }
  if verdicts.has(:trap) { return :trap }
  for verdict in verdicts {
    if verdict is :errno(_) { return verdict }
  }

  if verdicts.has(:log) { :log } else { :allow }
}

// Whether some call of the small world gets a milder verdict from the second policy.
pub fn plain_loosens(before: Policy, after: Policy) -> Bool {
  small_world_calls().any(call => {
    match (deciding_rule(before, call).verdict, deciding_rule(after, call).verdict) {
      (:kill, now) => now is not :kill
      (:trap, now) => now is not :kill | :trap
      (:errno(_), now) => now is :allow | :log
      (:log, now) => now is :allow
      (:allow, _) => false
    }
  })
}

pub fn plain_change(before: Policy, after: Policy, call: Call) -> Change? {
  was = deciding_rule(before, call)
  now = deciding_rule(after, call)
  if was.verdict == now.verdict { return none }
  Change {
    before: Ruling { line: was.line, verdict: was.verdict },
    after: Ruling { line: now.line, verdict: now.verdict },
  }
}

// The rules whose line decides no call of the small world that's in their range.
pub fn hidden_entries(policy: Policy) -> List<Rule> {
  decided = Set.of(small_world_calls().map(call => (deciding_rule(policy, call).line, call.number)))
  policy.rules.filter(rule => {
    not decided.any(((line, number)) => line == rule.line and rule.first <= number <= rule.last)
  })
}

pub fn is_in_bitmap(policy: Policy, number: u32) -> Bool {
  number < 1024
    and small_world_args()
      .all(args => deciding_rule(policy, Call { number, args }).verdict == :allow)
}
