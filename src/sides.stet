// The rules of two policies, side by side, as they're narrowed down to fewer and fewer calls.
import ./calls { Args, Call, arg_count, max_number }
import ./changes { Change, change_of, is_lockdown, is_looser }
import ./pieces { middle_boundary, rules_within }
import ./rules {
  Condition, Rule, all_hold, decide_alike, first_match, first_met, rules_given, weight_of,
}

pub data Sides { before: List<Rule>, after: List<Rule> }

pub spec fn Sides.change_for(self, call: Call) -> Change? {
  change_of(first_match(@before, call), first_match(@after, call))
}

// The same, if the rules are known to apply to the call's number.
pub spec fn Sides.change_at(self, args: Args) -> Change? {
  change_of(first_met(@before, args), first_met(@after, args))
}

pub fn Sides.within(self, first: u32, last: u32) -> Sides {
  claim every rule in result.before { rule.first <= last and first <= rule.last }
  claim every rule in result.after { rule.first <= last and first <= rule.last }
  claim every call: Call {
    if first <= call.number <= last { result.change_for(call) == @change_for(call) }
  }

  Sides { before: rules_within(@before, first, last), after: rules_within(@after, first, last) }
}

// A number at which some rule starts or stops applying, or none if all apply throughout.
pub fn Sides.boundary(self, first: u32, last: u32) -> u32? {
  middle_boundary(@before, first, last) else middle_boundary(@after, first, last)
}

// For rules that all apply to one piece of the call numbers.
pub fn Sides.simplified(self) -> Sides {
  claim every args: Args { result.change_at(args) == @change_at(args) }

  Sides { before: simplify(@before), after: simplify(@after) }
}

// Forgets the numbers, drops the repeats that a line's overlapping entries make, and rewords each
// `!=` on one bit as an `==`, which is what negating it twice does.
fn simplify(rules: [Rule]) -> List<Rule> {
  claim every args: Args { decide_alike(result, rules, args) }

  var simple = List<Rule>()
  for at, rule in rules {
    invariant every args: Args { decide_alike(simple, rules[..at], args) }

    conditions = rule.conditions.map(condition => condition.negated().negated())
    prove every args: Args {
      all_hold(conditions, args) == all_hold(rule.conditions, args)
    }

    if simple.last() is some(previous) and previous.conditions == conditions { continue }
    simple.push(Rule { ..rule, first: 0, last: max_number, conditions })
  }

  simple
}

// Whether the two sides have the same conditions and verdicts, in the same order.
pub fn Sides.are_alike(self) -> Bool {
  claim every args: Args {
    if result { @change_at(args) is none }
  }

  if @before.size != @after.size { return false }
  for at, rule in @before {
    invariant every args: Args {
      first_met(@before[..at], args)?.verdict == first_met(@after[..at], args)?.verdict
    }

    if rule.verdict != @after[at].verdict or rule.conditions != @after[at].conditions {
      return false
    }
  }

  true
}

// Whether the new rules all kill, or are the old ones with verdicts that are no milder.
pub fn plainly_tightens(before: [Rule], after: [Rule]) -> Bool {
  claim every call: Call {
    if result {
      not is_looser(change_of(first_match(before, call), first_match(after, call)))
    }
  }

  claim every args: Args {
    if result {
      not is_looser(change_of(first_met(before, args), first_met(after, args)))
    }
  }

  claim if is_lockdown(before, after) { result }

  if after.all(rule => rule.verdict is :kill) { return true }
  if before.size != after.size { return false }
  for at, was in before {
    invariant every call: Call {
      not is_looser(change_of(first_match(before[..at], call), first_match(after[..at], call)))
        and (first_match(before[..at], call) is none) == (first_match(after[..at], call) is none)
    }

    invariant every args: Args {
      not is_looser(change_of(first_met(before[..at], args), first_met(after[..at], args)))
        and (first_met(before[..at], args) is none) == (first_met(after[..at], args) is none)
    }

    now = after[at]
    if now.first != was.first or now.last != was.last or now.conditions != was.conditions {
      return false
    }

    if now.verdict.strictness() < was.verdict.strictness() { return false }
  }

  true
}

pub fn Sides.weight(self) -> Int { weight_of(@before) + weight_of(@after) }

pub fn Sides.given(self, fact: Condition) -> Sides {
  claim every args: Args {
    if fact.holds(args) { result.change_at(args) == @change_at(args) }
  }

  Sides { before: rules_given(@before, fact), after: rules_given(@after, fact) }
}

// Lighter sides than this are quicker to go through than to divide.
const min_weight_to_divide = 100

// The bit that most evenly divides the values that the conditions name, as the fact that it's 0. In
// a long list of one argument's values, the fact and its opposite each leave about half.
pub fn Sides.dividing_bit(self) -> Condition? {
  if @weight() < min_weight_to_divide { return none }

  var counts = BitCounts {}
  counts.add(@before)
  counts.add(@after)

  var best: Condition? = none, most: u64 = 0
  for arg in 0..arg_count {
    for bit in 0..64 {
      fewer = min(counts.zeros[arg][bit], counts.ones[arg][bit])
      if fewer <= most { continue }
      most = fewer
      best = Condition { arg: u8(arg), mask: u64(1) << bit, value: 0, is_equal: true }
    }
  }

  best
}

// Dividing takes several passes over the rules, so it has to save at least one pair in this many.
// With no margin, bits that each split off only a rule or two would all be taken, one by one.
const pairs_per_saving = 16

// Whether it's quicker to try the pairs of rules in these two parts, which takes quadratic time.
pub fn Sides.is_quicker_as(self, zero: Sides, one: Sides) -> Bool {
  limit = @weight().pow(2) / pairs_per_saving * (pairs_per_saving - 1)
  zero.weight().pow(2) + one.weight().pow(2) < limit
}

// How many conditions compare each bit of each argument with 0, and with 1.
data BitCounts {
  zeros: [[u64; 64]; arg_count] = [[0; 64]; arg_count],
  ones: [[u64; 64]; arg_count] = [[0; 64]; arg_count],
}

fn BitCounts.add(edit self, rules: [Rule]) {
  for rule in rules {
    for each in rule.conditions {
      for bit in 0..64 {
        @zeros[each.arg][bit] += ((each.mask ^ each.value) >> bit) & 1
        @ones[each.arg][bit] += (each.value >> bit) & 1
      }
    }
  }
}
