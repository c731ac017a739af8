// Lemmas about reading rules in order.
part of plan

proof fn numbers_are_irrelevant(rules: [Rule], call: Call) {
  require every rule in rules { rule.first <= call.number <= rule.last }
  claim first_match(rules, call) == first_met(rules, call.args)
}

proof fn later_rules_come_second(rules: [Rule], end: Int) {
  require 0 <= end <= rules.size
  claim every call: Call {
    if first_match(rules[..end], call) is some(rule) { first_match(rules, call) == rule }
  }

  if end < rules.size { later_rules_come_second(rules[..rules.size - 1], end) }
}

proof fn first_met_splits(rules: [Rule], start: Int, end: Int) {
  require 0 <= start <= end <= rules.size
  claim every args: Args {
    first_met(rules[start..], args)
      == (first_met(rules[start..end], args) else first_met(rules[end..], args))
  }

  if end < rules.size { first_met_splits(rules[..rules.size - 1], start, end) }
}
