// What it means for a call to be decided differently by two policies.
import ./calls { Verdict }
import ./rules { Rule }

// A line of a policy, and the verdict that it gives.
pub data Ruling { line: Int, verdict: Verdict }

pub data Change { before: Ruling, after: Ruling }

// The change that a call falls under, given the rule that decides it in each policy. The claims
// refer to this, so it mustn't use the code below.
pub spec fn change_of(before: Rule?, after: Rule?) -> Change? {
  was = try before
  now = try after
  if was.verdict == now.verdict { return none }
  Change {
    before: Ruling { line: was.line, verdict: was.verdict },
    after: Ruling { line: now.line, verdict: now.verdict },
  }
}

// This spells the order out, and mustn't use the code's `strictness`.
pub spec fn is_milder(now: Verdict, was: Verdict) -> Bool {
  match was {
    :allow => false
    :log => now is :allow
    :errno(_) => now is :allow | :log
    :trap => now is :allow | :log | :errno(_)
    :kill => now is not :kill
  }
}

pub spec fn is_looser(change: Change?) -> Bool {
  change is some(each) and is_milder(each.after.verdict, each.before.verdict)
}

// Whether every verdict of the new rules is `kill`, or they differ from the old ones only by a last
// rule, which is the default, that's no milder. The lines' numbers don't matter.
pub spec fn is_lockdown(before: [Rule], after: [Rule]) -> Bool {
  (every rule in after { rule.verdict is :kill })
    or (before.size == after.size and every at, was in before {
      Rule { ..after[at], line: was.line, verdict: was.verdict } == was
        and if at == before.size - 1 {
          not is_milder(after[at].verdict, was.verdict)
        } else {
          after[at].verdict == was.verdict
        }
    })
}

// In the order in which they're reported.
pub type Kind = looser | stricter | different

pub fn Change.kind(self) -> Kind {
  claim (result is :looser) == is_milder(@after.verdict, @before.verdict)
  claim (result is :stricter) == is_milder(@before.verdict, @after.verdict)

  was = @before.verdict.strictness()
  now = @after.verdict.strictness()
  if now < was { :looser } else if now > was { :stricter } else { :different }
}

pub fn ruling_of(rule: Rule) -> Ruling { Ruling { line: rule.line, verdict: rule.verdict } }

// The change for a call that these two rules decide, or none if it keeps its verdict.
pub fn change_between(before: Rule, after: Rule) -> Change? {
  claim result == change_of(before, after)

  if before.verdict == after.verdict { return none }
  Change { before: ruling_of(before), after: ruling_of(after) }
}
