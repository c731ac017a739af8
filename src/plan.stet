// Turns ordered rules into switches, and finds the unreachable rules on the way. The traffic sample
// has no part in this.
//
// The call numbers are cut into pieces within which the same rules apply. One switch chooses the
// piece, and the piece's reachable rules become switches on the arguments.
part proofs/plan

import ./calls { ArgIndex, Args, Call, Verdict, max_number }
import ./pieces { middle_boundary, numbers_are_irrelevant, rules_within }
import ./reach { Budget, Reach, default_effort, reach_past }
import ./rules { Condition, Policy, Rule, all_hold, first_match, first_met, remaining }
import ./sifting { sift }
import ./spans { Spans }
import ./switches { Arm, Case, Switch, Switches, Target, add_arm }
import ./switches { arms_rise, cases_rise_within, keeps_outcomes, outcome, target_for }

// The call numbers for which each line is `:reachable`, and those for which it's `:undecided`. This
// goes by line and not by rule, since a line's entries don't hide each other, though its rules do.
type LineReach = Map<(Int, Reach), Spans>

// Sifting is only a shortcut, so it mustn't spend what the pieces' own searches need.
data Budgets { pieces: Budget, sifting: Budget }

// What sifting gives up on is searched for again in each piece, so the effort that it spent there
// is wasted. With a quarter as much as the pieces have, it adds little to a hard policy's time.
const sifting_effort_divisor = 4

pub type Plan { pub readonly switches: Switches, pub readonly root: Target, lines: LineReach }

pub fn Plan.new(policy: Policy, effort: Size = default_effort) -> Plan {
  claim every call: Call {
    first_match(policy.rules, call) is some(rule)
      and result.verdict_for(call) == rule.verdict
      and result.may_decide(rule.line, call.number)
  }

  var switches = Switches(), arms = List<Arm>(), lines = LineReach()
  var budgets = Budgets { pieces: Budget(effort), sifting: Budget(effort / sifting_effort_divisor) }
  add_pieces(policy.rules, 0, max_number, Set(), edit budgets, edit switches, edit arms, edit lines)

  // allow(slow-guard): one pass over the arms, which are about to be hashed anyway
  root = switches.add(Switch { field: :number, arms })
  Plan { switches, root, lines }
}

pub spec fn Plan.verdict_for(self, call: Call) -> Verdict? { outcome(@switches.list, @root, call) }

pub spec fn Plan.may_decide(self, line: Int, number: u32) -> Bool { is_live(@lines, line, number) }

// Whether the line decides any call numbered `first` to `last`, or by default any call at all.
pub fn Plan.reach_of(self, line: Int, first: u32 = 0, last: u32 = max_number) -> Reach {
  claim every number: u32 {
    if first <= number <= last and @may_decide(line, number) { result is not :unreachable }
  }

  for reach in [Reach.reachable, Reach.undecided] {
    if @lines.get((line, reach)) is some(spans) and spans.has_any(first, last) { return reach }
  }

  :unreachable
}

spec fn is_live(lines: LineReach, line: Int, number: u32) -> Bool {
  (lines.get((line, :reachable)) is some(reached) and reached.has(number))
    or (lines.get((line, :undecided)) is some(unsettled) and unsettled.has(number))
}

// The verdict that a call reaches from a switch on its number that has these arms.
spec fn outcome_by_number(switches: [Switch], arms: [Arm], call: Call) -> Verdict? {
  outcome(switches, try target_for(arms, call.number), call)
}

// Whether the calls with this number are allowed without a look at their arguments.
pub fn Plan.always_allows(self, number: u32) -> Bool {
  claim every call: Call {
    if result and call.number == number and @verdict_for(call) is some(verdict) {
      verdict is :allow
    }
  }

  :step(position) = @root else return @root == :verdict(:allow)
  switch = @switches.list[position]
  switch.field is :number
    and switch.arms[switch.arm_index(Call { number })].target == :verdict(:allow)
}

// Adds the arms for the calls numbered `first` to `last`. The lines in `unhidden` are already known
// to be reachable there.
fn add_pieces(
  candidates: [Rule],
  first: u32,
  last: u32,
  take unhidden: Set<Int>,
  edit budgets: Budgets,
  edit switches: Switches,
  edit arms: List<Arm>,
  edit lines: LineReach,
) {
  proved require first <= last and arms_rise(arms) and every arm in arms { arm.last < first }
  claim arms_rise(arms) and every arm in arms { arm.last <= last }
  claim every call: Call {
    if first <= call.number <= last and first_match(candidates, call) is some(rule) {
      outcome_by_number(switches.list, arms, call) == rule.verdict
        and is_live(lines, rule.line, call.number)
    }
  }

  // What's been done for the lower numbers stays done.
  claim every line: Int, number: u32 {
    if is_live(old lines, line, number) { is_live(lines, line, number) }
  }

  claim every call: Call {
    if outcome_by_number(old switches.list, old arms, call) is some(verdict) {
      outcome_by_number(switches.list, arms, call) == verdict
    }
  }

  rules = rules_within(candidates, first, last)
  if middle_boundary(rules, first, last) is some(boundary) {
    kept = sift(rules, first, last, edit unhidden, edit budgets.sifting)
    add_pieces(
      kept,
      first,
      boundary - 1,
      copy unhidden,
      edit budgets,
      edit switches,
      edit arms,
      edit lines,
    )
    add_pieces(kept, boundary, last, unhidden, edit budgets, edit switches, edit arms, edit lines)
    return
  }

  // A call that gets as far as the last reachable rule is sure to match it, so that needs no test.
  live = live_rules(rules, first, last, unhidden, edit budgets.pieces, edit lines)
  final = live.last() else panic("a policy has a rule for every call")
  target = add_rules(live[..live.size - 1], :verdict(final.verdict), edit switches)
  prove every call: Call {
    if first <= call.number <= last { first_match(rules, call) == first_met(rules, call.args) }
  } by {
    numbers_are_irrelevant(rules, call)
  }

  add_arm(edit arms, Arm { first, last, target })
}

// Leaves out the rules that are known to be hidden in a piece, and records the lines of the others.
fn live_rules(
  rules: [Rule],
  first: u32,
  last: u32,
  unhidden: Set<Int>,
  edit budget: Budget,
  edit lines: LineReach,
) -> List<Rule> {
  claim every args: Args { first_met(result, args) == first_met(rules, args) }
  claim every rule in result {
    every number: u32 {
      if first <= number <= last { is_live(lines, rule.line, number) }
    }
  }

  claim every line: Int, number: u32 {
    if is_live(old lines, line, number) { is_live(lines, line, number) }
  }

  var live = List<Rule>()
  for rule in rules {
    // A line whose own ranges overlap has two rules here, and the first hides the second.
    is_known = unhidden.has(rule.line) and live.last()?.line != rule.line
    reach = if is_known { Reach.reachable } else { reach_past(live, rule.conditions, edit budget) }
    if reach is :unreachable { continue }
    live.push(rule)
    lines.get_or_insert((rule.line, reach), Spans()).add(first, last)
  }

  live
}

// Whether going to `target` now is like trying the rules, and then going to `otherwise` before.
spec fn acts_as(
  now: [Switch],
  target: Target,
  rules: [Rule],
  before: [Switch],
  otherwise: Target,
  call: Call,
) -> Bool {
  if outcome(before, otherwise, call) is some(fallback) {
    outcome(now, target, call) == (first_met(rules, call.args)?.verdict else fallback)
  }
}

// Adds switches on the arguments, which lead to `otherwise` if no rule matches. It works from the
// last rule back, so that all the ways to miss a rule share the switches for the rules after it.
// That keeps the graph's size in proportion to the number of conditions.
fn add_rules(rules: [Rule], otherwise: Target, edit switches: Switches) -> Target {
  claim keeps_outcomes(old switches.list, switches.list)
  claim every call: Call {
    acts_as(switches.list, result, rules, old switches.list, otherwise, call)
  }

  var target = otherwise, end = rules.size
  while end > 0 {
    // `target` stands for the rules from `end` on, so it's where the ones before them fall through.
    invariant every call: Call {
      acts_as(switches.list, target, rules[end..], old switches.list, otherwise, call)
    }

    if longest_run(rules[..end]) is some(run) {
      target = add_run(rules[run.start..end], run.arg, run.mask, target, edit switches)
      proof first_met_splits(rules, run.start, end)
      end = run.start
    } else {
      end -= 1
      target = add_rule(rules[end], target, edit switches)
      proof first_met_splits(rules, end, end + 1)
    }
  }

  target
}

// The rules from `start` on, each of which needs `arg & mask` to have some value.
data Run { start: Size, arg: ArgIndex, mask: u64 }

spec fn is_run(rules: [Rule], run: Run) -> Bool {
  run.start <= rules.size
    and every at in run.start..rules.size { needed_value(rules[at], run.arg, run.mask) is not none }
}

// The longest run of two or more rules that ends with the last.
fn longest_run(rules: [Rule]) -> Run? {
  claim if result is some(run) { is_run(rules, run) }

  var best: Run? = none
  for condition in (try rules.last()).conditions {
    Condition { arg, mask, .. } = condition
    var start = rules.size
    while start > 0 and needed_value(rules[start - 1], arg, mask) is not none { start -= 1 }
    if start < (best?.start else rules.size - 1) { best = Run { start, arg, mask } }
  }

  best
}

fn needed_value(rule: Rule, arg: ArgIndex, mask: u64) -> u64? {
  claim if result is some(value) {
    value & mask == value and every args: Args {
      if all_hold(rule.conditions, args) { args[arg] & mask == value }
    }
  }

  rule.conditions.first_where(
    each => each.is_equal and each.arg == arg and each.mask == mask
  )?.value
}

// Rules that need different values can't match the same call, so one switch can choose among them.
fn add_run(
  rules: [Rule],
  arg: ArgIndex,
  mask: u64,
  otherwise: Target,
  edit switches: Switches,
) -> Target {
  proved require every rule in rules { needed_value(rule, arg, mask) is not none }
  claim keeps_outcomes(old switches.list, switches.list)
  claim every call: Call {
    acts_as(switches.list, result, rules, old switches.list, otherwise, call)
  }

  values = needed_values(rules, arg, mask)
  groups = rules_by_value(rules, arg, mask)
  var cases = List<Case>()
  for at, value in values {
    invariant keeps_outcomes(old switches.list, switches.list)
    invariant cases.size == at and every i in 0..at { cases[i].value == values[i] }
    invariant every case in cases {
      every call: Call {
        if call.args[arg] & mask == case.value {
          acts_as(switches.list, case.target, rules, old switches.list, otherwise, call)
        }
      }
    }

    group = groups.get(value) else []
    cases.push(Case { value, target: add_rules(group, otherwise, edit switches) })
  }

  switches.add_cases(arg, mask, cases, otherwise)
}

fn needed_values(rules: [Rule], arg: ArgIndex, mask: u64) -> List<u64> {
  claim every j in 0..result.size {
    result[j] & mask == result[j] and every i in 0..j { result[i] < result[j] }
  }

  claim every rule in rules {
    if needed_value(rule, arg, mask) is some(value) { result.has(value) }
  }

  var values = rules.filter_map(rule => needed_value(rule, arg, mask))
  values.sort()
  values.dedup()
  values
}

// For each value of `arg & mask` that a rule needs, what's left of the rules that need it.
fn rules_by_value(rules: [Rule], arg: ArgIndex, mask: u64) -> Map<u64, List<Rule>> {
  proved require every rule in rules { needed_value(rule, arg, mask) is not none }
  claim every args: Args {
    first_met(result.get(args[arg] & mask) else [], args)?.verdict
      == first_met(rules, args)?.verdict
  }

  var groups = Map<u64, List<Rule>>()
  for at, rule in rules {
    invariant every args: Args {
      first_met(groups.get(args[arg] & mask) else [], args)?.verdict
        == first_met(rules[..at], args)?.verdict
    }

    value = needed_value(rule, arg, mask) else panic("each rule of a run needs a value")
    fact = Condition { arg, mask, value, is_equal: true }
    conditions = remaining(rule.conditions, fact) else continue
    groups.get_or_insert(value, []).push(Rule { ..rule, conditions })
  }

  groups
}

fn add_rule(rule: Rule, otherwise: Target, edit switches: Switches) -> Target {
  claim keeps_outcomes(old switches.list, switches.list)
  claim every call: Call {
    acts_as(switches.list, result, [rule], old switches.list, otherwise, call)
  }

  var target: Target = :verdict(rule.verdict), end = rule.conditions.size
  while end > 0 {
    invariant every call: Call {
      if outcome(old switches.list, otherwise, call) is some(fallback) {
        outcome(switches.list, target, call)
          == if all_hold(rule.conditions[end..], call.args) { rule.verdict } else { fallback }
      }
    }

    Condition { arg, mask, value, is_equal } = rule.conditions[end - 1]
    if is_equal {
      target = switches.add_cases(arg, mask, [Case { value, target }], otherwise)
      end -= 1
    } else {
      // Neighboring `!=` conditions on the same bits share one switch, as a run of rules does.
      var start = end - 1
      while start > 0 and excludes_value(rule.conditions[start - 1], arg, mask) { start -= 1 }
      target =
        add_exclusions(rule.conditions[start..end], arg, mask, target, otherwise, edit switches)
      end = start
    }
  }

  target
}

fn excludes_value(condition: Condition, arg: ArgIndex, mask: u64) -> Bool {
  not condition.is_equal and condition.arg == arg and condition.mask == mask
}

// Adds a switch that leads to `if_met` if `arg & mask` has none of the conditions' values.
fn add_exclusions(
  conditions: [Condition],
  arg: ArgIndex,
  mask: u64,
  if_met: Target,
  otherwise: Target,
  edit switches: Switches,
) -> Target {
  proved require every condition in conditions { excludes_value(condition, arg, mask) }
  claim keeps_outcomes(old switches.list, switches.list)
  claim every call: Call {
    outcome(switches.list, result, call) == outcome(
      old switches.list,
      if all_hold(conditions, call.args) { if_met } else { otherwise },
      call,
    )
  }

  var values = conditions.map(condition => condition.value)
  values.sort()
  values.dedup()
  cases = values.map(value => Case { value, target: otherwise })
  prove every args: Args {
    all_hold(conditions, args) == not values.has(args[arg] & mask)
  }

  switches.add_cases(arg, mask, cases, if_met)
}
