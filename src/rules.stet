// A policy's rules, and what it means to read them in order. Everything else is judged by this.
import ./calls { ArgIndex, Args, Call, Verdict, max_number }

// `arg & mask == value`, or with `is_equal` false, `arg & mask != value`.
pub data Condition { arg: ArgIndex, mask: u64, value: u64, is_equal: Bool }
  where mask != 0 and value & mask == value

pub fn Condition.holds(self, args: Args) -> Bool { (args[@arg] & @mask == @value) == @is_equal }

pub spec fn all_hold(conditions: [Condition], args: Args) -> Bool {
  every condition in conditions { condition.holds(args) }
}

// Gives a verdict to the calls numbered `first` to `last` that meet all of the conditions. A line
// of a policy that lists several numbers or ranges becomes one Rule for each.
pub data Rule { line: Int, first: u32, last: u32, conditions: List<Condition>, verdict: Verdict }

pub spec fn Rule.matches(self, call: Call) -> Bool {
  @first <= call.number <= @last and all_hold(@conditions, call.args)
}

// The rule that decides a call, which is the first that matches it.
pub spec fn first_match(rules: [Rule], call: Call) -> Rule? {
  last = try rules.last()
  first_match(rules[..rules.size - 1], call) else if last.matches(call) { last } else { none }
}

// The last rule is the policy's default, so every call has a verdict.
pub type Policy { pub readonly rules: List<Rule> }
  claim every call: Call { first_match(@rules, call) is not none }

pub fn Policy.new(take rules: List<Rule>, default_verdict: Verdict, default_line: Int) -> Policy {
  rules.push(Rule {
    line: default_line,
    first: 0,
    last: max_number,
    conditions: [],
    verdict: default_verdict,
  })

  Policy { rules }
}
