// Cuts the call numbers into pieces, within each of which the same rules apply.
import ./calls { Call }
import ./rules { Rule, first_match, first_met }

// The rules that apply to any of these numbers, up to one that settles them all.
pub fn rules_within(rules: [Rule], first: u32, last: u32) -> List<Rule> {
  claim every rule in result { rule.first <= last and first <= rule.last }
  claim every call: Call {
    if first <= call.number <= last { first_match(result, call) == first_match(rules, call) }
  }

  var within = List<Rule>()
  for at, rule in rules {
    if rule.last < first or last < rule.first { continue }
    within.push(rule)
    if rule.covers(first, last) and rule.conditions.is_empty() {
      proof later_rules_come_second(rules, at + 1)
      break
    }
  }

  within
}

// The median of the numbers at which a rule starts or stops applying, or none if all apply
// throughout.
pub fn middle_boundary(rules: [Rule], first: u32, last: u32) -> u32? {
  claim if result is some(boundary) {
    first < boundary <= last
  } else {
    every rule in rules {
      not first < rule.first <= last and not first <= rule.last < last
    }
  }

  var boundaries = List<u32>()
  for rule in rules {
    if first < rule.first <= last { boundaries.push(rule.first) }
    if first <= rule.last < last { boundaries.push(rule.last + 1) }
  }

  boundaries.sort()
  boundaries.get(boundaries.size / 2)
}

pub proof fn numbers_are_irrelevant(rules: [Rule], call: Call) {
  require every rule in rules { rule.first <= call.number <= rule.last }
  claim first_match(rules, call) == first_met(rules, call.args)
}

proof fn later_rules_come_second(rules: [Rule], end: Int) {
  require 0 <= end <= rules.size
  claim every call: Call {
    if first_match(rules[..end], call) is some(rule) { first_match(rules, call) == rule }
  }

  if end < rules.size { later_rules_come_second(rules[..rules.size - 1], end) }
}
