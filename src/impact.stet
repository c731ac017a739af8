// Counts a sample's calls by the change that they fall under. This reads the rules and makes no
// search, so it's exact even where the comparison is unsettled.
import ./calls { Args, max_number }
import ./changes { Change, change_between }
import ./rules { Policy, Rule, meets_all }
import ./sample { Seen }
import ./sides { Sides }

// One line of a sample can stand for 2^63 - 1 calls, so the counts are wide.
pub data Impact { calls: i128, changed: Map<Change, i128> }

pub fn Impact.new(before: Policy, after: Policy, take sample: List<Seen>) -> Impact {
  var impact = Impact { calls: sample.sum(seen => i128(seen.count)), changed: Map() }
  sample.sort_by_int(seen => seen.call.number)
  impact.add_pieces(Sides { before: before.rules, after: after.rules }, 0, max_number, edit sample)
  impact
}

// The sample has the calls numbered `first` to `last`, in order of number.
fn Impact.add_pieces(edit self, candidates: Sides, first: u32, last: u32, edit sample: [Seen]) {
  if sample.is_empty() { return }

  sides = candidates.within(first, last)
  if sides.boundary(first, last) is some(boundary) {
    cut = sample.partition_point(seen => seen.call.number < boundary)
    @add_pieces(sides, first, boundary - 1, edit sample[..cut])
    @add_pieces(sides, boundary, last, edit sample[cut..])
    return
  }

  @add_calls(sides.simplified(), edit sample)
}

// Dividing the rules takes about as long as reading them for this many calls.
const calls_per_division = 100

// The rules all apply to these calls' numbers.
fn Impact.add_calls(edit self, sides: Sides, edit sample: [Seen]) {
  if sample.size > calls_per_division and sides.dividing_bit() is some(fact) {
    zero = sides.given(fact)
    one = sides.given(fact.negated())
    cut = sample.count(seen => fact.holds(seen.call.args))
    divided_work = cut * zero.weight() + (sample.size - cut) * one.weight()
    if divided_work < (sample.size - calls_per_division) * sides.weight() {
      sample.sort_by_int(seen => if fact.holds(seen.call.args) { 0 } else { 1 })
      @add_calls(zero, edit sample[..cut])
      @add_calls(one, edit sample[cut..])
      return
    }
  }

  for seen in sample {
    args = seen.call.args
    change = change_between(decider(sides.before, args), decider(sides.after, args)) else continue
    @changed.get_or_insert(change, 0) += seen.count
  }
}

fn decider(rules: [Rule], args: Args) -> read Rule {
  rules.first_where(rule => meets_all(rule.conditions, args))
    else panic("a policy has a rule for every call")
}
