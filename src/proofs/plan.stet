// Lemmas about reading rules in order.
part of plan

proof fn first_met_splits(rules: [Rule], start: Int, end: Int) {
  require 0 <= start <= end <= rules.size
  claim every args: Args {
    first_met(rules[start..], args)
      == (first_met(rules[start..end], args) else first_met(rules[end..], args))
  }

  if end < rules.size { first_met_splits(rules[..rules.size - 1], start, end) }
}
