// Turns ordered rules into switches, and finds the unreachable rules on the way. The traffic sample
// has no part in this.
//
// The call numbers are cut into pieces within which the same rules apply. One switch chooses the
// piece, and the piece's reachable rules become switches on the arguments.
import ./calls { ArgIndex, Call, max_number }
import ./reach { Reach, default_effort, reach_past }
import ./rules { Condition, Policy, Rule, remaining }
import ./switches { Arm, Case, Switch, Switches, Target, add_arm }

// Has an entry for each line that isn't unreachable.
type LineReach = Map<Int, Reach>

pub type Plan { pub readonly switches: Switches, pub readonly root: Target, lines: LineReach }

pub fn Plan.new(policy: Policy, effort: Size = default_effort) -> Plan {
  var switches = Switches(), arms = List<Arm>(), lines = LineReach()
  add_pieces(policy.rules, 0, max_number, effort, edit switches, edit arms, edit lines)
  root = switches.add(Switch { field: :number, arms })
  Plan { switches, root, lines }
}

pub fn Plan.reach_of(self, line: Int) -> Reach { @lines.get(line) else :unreachable }

// Whether the calls with this number are allowed without a look at their arguments.
pub fn Plan.always_allows(self, number: u32) -> Bool {
  :step(position) = @root else return @root == :verdict(:allow)
  switch = @switches.list[position]
  switch.field is :number
    and switch.arms[switch.arm_index(Call { number })].target == :verdict(:allow)
}

// Adds the arms for the calls numbered `first` to `last`.
fn add_pieces(
  candidates: [Rule],
  first: u32,
  last: u32,
  effort: Size,
  edit switches: Switches,
  edit arms: List<Arm>,
  edit lines: LineReach,
) {
  rules = rules_within(candidates, first, last)
  if middle_boundary(rules, first, last) is some(boundary) {
    add_pieces(rules, first, boundary - 1, effort, edit switches, edit arms, edit lines)
    add_pieces(rules, boundary, last, effort, edit switches, edit arms, edit lines)
    return
  }

  // A call that gets as far as the last reachable rule is sure to match it, so that needs no test.
  live = live_rules(rules, effort, edit lines)
  final = live.last() else panic("a policy has a rule for every call")
  target = add_rules(live[..live.size - 1], :verdict(final.verdict), edit switches)
  add_arm(edit arms, Arm { first, last, target })
}

// The rules that apply to any of these numbers, up to one that settles them all.
fn rules_within(rules: [Rule], first: u32, last: u32) -> List<Rule> {
  var within = List<Rule>()
  for rule in rules {
    if rule.last < first or last < rule.first { continue }
    within.push(rule)
    if rule.first <= first and last <= rule.last and rule.conditions.is_empty() { break }
  }

  within
}

// The median of the numbers at which a rule starts or stops applying, or none if all apply
// throughout.
fn middle_boundary(rules: [Rule], first: u32, last: u32) -> u32? {
  var boundaries = List<u32>()
  for rule in rules {
    if first < rule.first <= last { boundaries.push(rule.first) }
    if first <= rule.last < last { boundaries.push(rule.last + 1) }
  }

  boundaries.sort()
  boundaries.get(boundaries.size / 2)
}

// Leaves out the rules that are known to be hidden, and records the lines of the others.
fn live_rules(rules: [Rule], effort: Size, edit lines: LineReach) -> List<Rule> {
  var live = List<Rule>()
  for rule in rules {
    reach = reach_past(live, rule.conditions, effort)
    if reach is :unreachable { continue }
    live.push(rule)
    if reach is :reachable or not lines.has(rule.line) { lines[rule.line] = reach }
  }

  live
}

// Adds switches on the arguments, which lead to `otherwise` if no rule matches. It works from the
// last rule back, so that all the ways to miss a rule share the switches for the rules after it.
// That keeps the graph's size in proportion to the number of conditions.
fn add_rules(rules: [Rule], otherwise: Target, edit switches: Switches) -> Target {
  var target = otherwise, end = rules.size
  while end > 0 {
    if longest_run(rules[..end]) is some(run) {
      target = add_run(rules[run.start..end], run.arg, run.mask, target, edit switches)
      end = run.start
    } else {
      end -= 1
      target = add_rule(rules[end], target, edit switches)
    }
  }

  target
}

// The rules from `start` on, each of which needs `arg & mask` to have some value.
data Run { start: Size, arg: ArgIndex, mask: u64 }

// The longest run of two or more rules that ends with the last.
fn longest_run(rules: [Rule]) -> Run? {
  var best: Run? = none
  for condition in (try rules.last()).conditions {
    Condition { arg, mask, .. } = condition
    var start = rules.size
    while start > 0 and needed_value(rules[start - 1], arg, mask) is not none { start -= 1 }
    if start < (best?.start else rules.size - 1) { best = Run { start, arg, mask } }
  }

  best
}

fn needed_value(rule: Rule, arg: ArgIndex, mask: u64) -> u64? {
  rule.conditions.first_where(
    each => each.is_equal and each.arg == arg and each.mask == mask
  )?.value
}

// Rules that need different values can't match the same call, so one switch can choose among them.
fn add_run(
  rules: [Rule],
  arg: ArgIndex,
  mask: u64,
  otherwise: Target,
  edit switches: Switches,
) -> Target {
  var values = rules.filter_map(rule => needed_value(rule, arg, mask))
  values.sort()
  values.dedup()

  var cases = List<Case>()
  for value in values {
    group = rules_given(rules, Condition { arg, mask, value, is_equal: true })
    cases.push(Case { value, target: add_rules(group, otherwise, edit switches) })
  }

  switches.add_cases(arg, mask, cases, otherwise)
}

// What's left of the rules once the fact is known to hold.
fn rules_given(rules: [Rule], fact: Condition) -> List<Rule> {
  var left = List<Rule>()
  for rule in rules {
    conditions = remaining(rule.conditions, fact) else continue
    left.push(Rule { ..rule, conditions })
  }

  left
}

fn add_rule(rule: Rule, otherwise: Target, edit switches: Switches) -> Target {
  var target: Target = :verdict(rule.verdict)
  for condition in reverse rule.conditions {
    Condition { arg, mask, value, is_equal } = condition
    (if_equal, if_different) = if is_equal { (target, otherwise) } else { (otherwise, target) }
    target = switches.add_cases(arg, mask, [Case { value, target: if_equal }], if_different)
  }

  target
}
