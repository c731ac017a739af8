// What it means for a call to be decided differently by two policies.
import ./calls { Verdict }
import ./rules { Rule }

// A line of a policy, and the verdict that it gives.
pub data Ruling { line: Int, verdict: Verdict }

pub data Change { before: Ruling, after: Ruling }

// In the order in which they're reported.
pub type Kind = looser | stricter | different

pub fn Change.kind(self) -> Kind {
  was = @before.verdict.strictness()
  now = @after.verdict.strictness()
  if now < was { :looser } else if now > was { :stricter } else { :different }
}

pub fn ruling_of(rule: Rule) -> Ruling { Ruling { line: rule.line, verdict: rule.verdict } }

// The change for a call that these two rules decide, or none if it keeps its verdict.
pub fn change_between(before: Rule, after: Rule) -> Change? {
  if before.verdict == after.verdict { return none }
  Change { before: ruling_of(before), after: ruling_of(after) }
}
