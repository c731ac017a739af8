// A policy's rules, and what it means to read them in order. Everything else is judged by this.
import ./calls { ArgIndex, Args, Call, Verdict, max_number }

// `arg & mask == value`, or with `is_equal` false, `arg & mask != value`.
pub data Condition { arg: ArgIndex, mask: u64, value: u64, is_equal: Bool }
  where mask != 0 and value & mask == value

pub fn Condition.holds(self, args: Args) -> Bool { (args[@arg] & @mask == @value) == @is_equal }

// One bit that isn't 0 is 1, so the opposite of an equality on one bit is another equality.
pub fn Condition.negated(self) -> Condition {
  claim every args: Args { result.holds(args) == not @holds(args) }

  if @is_equal and @mask.is_power_of_two() { return Condition { ..self, value: @value ^ @mask } }
  Condition { ..self, is_equal: not @is_equal }
}

type Outcome = met | unmet | depends(Condition)

// What's left of this condition once the fact is known to hold.
fn Condition.given(self, fact: Condition) -> Outcome {
  claim every args: Args {
    if fact.holds(args) {
      @holds(args) == match result {
        :met => true
        :unmet => false
        :depends(rest) => rest.holds(args)
      }
    }
  }

  if @arg != fact.arg { return :depends(self) }
  when_equal: Outcome = if @is_equal { :met } else { :unmet }
  when_different: Outcome = if @is_equal { :unmet } else { :met }

  if not fact.is_equal {
    includes_fact = @mask & fact.mask == fact.mask and @value & fact.mask == fact.value
    return if includes_fact { when_different } else { :depends(self) }
  }

  if (@value ^ fact.value) & @mask & fact.mask != 0 { return when_different }
  unknown = @mask & ~fact.mask
  if unknown == 0 { return when_equal }
  :depends(Condition { ..self, mask: unknown, value: @value & unknown })
}

// Whether the fact plainly makes one of the conditions false.
pub fn rules_out(fact: Condition, conditions: [Condition]) -> Bool {
  claim every args: Args {
    if result and fact.holds(args) { not all_hold(conditions, args) }
  }

  conditions.any(condition => condition.given(fact) is :unmet)
}

// Whether the facts plainly make all of the conditions true. They do if they're those conditions.
pub fn implies(facts: [Condition], conditions: [Condition]) -> Bool {
  claim every args: Args {
    if result and all_hold(facts, args) { all_hold(conditions, args) }
  }

  conditions.all(condition => facts.any(fact => condition.given(fact) is :met))
}

// Whether the two lists plainly can't both hold.
pub fn contradicts(facts: [Condition], conditions: [Condition]) -> Bool {
  claim every args: Args {
    if result and all_hold(facts, args) { not all_hold(conditions, args) }
  }

  facts.any(fact => rules_out(fact, conditions))
}

// What's left to test once the fact is known to hold, or none if it rules the conditions out.
pub fn remaining(conditions: [Condition], fact: Condition) -> List<Condition>? {
  claim every args: Args {
    if fact.holds(args) {
      all_hold(conditions, args) == (result is some(left) and all_hold(left, args))
    }
  }

  var left = List<Condition>()
  for condition in conditions {
    match condition.given(fact) {
      :met => {}
      :unmet => return none
      :depends(rest) => left.push(rest)
    }
  }

  left
}

// The same as `all_hold`, for code that runs.
pub fn meets_all(conditions: [Condition], args: Args) -> Bool {
  claim result == all_hold(conditions, args)

  conditions.all(condition => condition.holds(args))
}

pub spec fn all_hold(conditions: [Condition], args: Args) -> Bool {
  every condition in conditions { condition.holds(args) }
}

// Gives a verdict to the calls numbered `first` to `last` that meet all of the conditions. A line
// of a policy that lists several numbers or ranges becomes one Rule for each.
pub data Rule { line: Int, first: u32, last: u32, conditions: List<Condition>, verdict: Verdict }

pub fn Rule.covers(self, first: u32, last: u32) -> Bool { @first <= first and last <= @last }

pub spec fn Rule.matches(self, call: Call) -> Bool {
  @first <= call.number <= @last and all_hold(@conditions, call.args)
}

// The rule that decides a call, which is the first that matches it.
pub spec fn first_match(rules: [Rule], call: Call) -> Rule? {
  claim if result is some(rule) { rule.matches(call) }

  last = try rules.last()
  first_match(rules[..rules.size - 1], call) else if last.matches(call) { last } else { none }
}

// Entries that don't decide a call can be deleted, even all at once, and the same rule decides it.
pub proof fn idle_entries_can_be_deleted(rules: [Rule], deleted: [Rule], call: Call) {
  claim (first_match(rules, call) is some(rule) and deleted.has(rule))
    or first_match(rules.filter(rule => not deleted.has(rule)), call) == first_match(rules, call)
}

// The first rule that matches, if the rules are known to apply to the call's number.
pub spec fn first_met(rules: [Rule], args: Args) -> Rule? {
  claim (result is not none) == is_caught(rules, args)
  claim if result is some(rule) { rules.has(rule) }

  last = try rules.last()
  first_met(rules[..rules.size - 1], args)
    else if all_hold(last.conditions, args) { last } else { none }
}

pub spec fn is_caught(rules: [Rule], args: Args) -> Bool {
  any rule in rules { all_hold(rule.conditions, args) }
}

// Whether the two lists give these arguments the same verdict, from the same line.
pub spec fn decide_alike(a: [Rule], b: [Rule], args: Args) -> Bool {
  first_met(a, args)?.line == first_met(b, args)?.line
    and first_met(a, args)?.verdict == first_met(b, args)?.verdict
}

// What's left of the rules once the fact is known to hold.
pub fn rules_given(rules: [Rule], fact: Condition) -> List<Rule> {
  claim every args: Args {
    if fact.holds(args) { decide_alike(result, rules, args) }
  }

  var left = List<Rule>()
  for at, rule in rules {
    invariant every args: Args {
      if fact.holds(args) { decide_alike(left, rules[..at], args) }
    }

    conditions = remaining(rule.conditions, fact) else continue
    left.push(Rule { ..rule, conditions })
  }

  left
}

// A measure of the time to read the rules, and of the memory to keep them.
pub fn weight_of(rules: [Rule]) -> Int { rules.sum(rule => 1 + rule.conditions.size) }

// The last rule is the policy's default, so every call has a verdict.
pub type Policy { pub readonly rules: List<Rule> }
  claim every call: Call { first_match(@rules, call) is not none }

pub fn Policy.new(take rules: List<Rule>, default_verdict: Verdict, default_line: Int) -> Policy {
  rules.push(Rule {
    line: default_line,
    first: 0,
    last: max_number,
    conditions: [],
    verdict: default_verdict,
  })

  Policy { rules }
}
