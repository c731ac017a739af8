// `compare` and `replace` make the same search of two policies, except as this file says.
//
// `compare` lists every change. `replace` needs only one call that gets a milder verdict, and
// mustn't be held up by the other changes, of which millions may be harmless or too hard to settle.
import ./calls { Args }
import ./changes { Change, change_of, is_looser }
import ./rules { Rule }
import ./sides { Sides, plainly_tightens }

// `stops_at_first` ends the whole search once it has an example.
//
// `drops_covered_rules` stops pairing a rule once the other policy's rules, so far, catch all of
// its arguments between them. Without it, a rule that's been reworded has no copy to stop at, and
// is searched again with each rule of a long list. The searches that it saves would have spent
// effort, so turning it on for `compare` would change where that gives up.
pub table Goal    | stops_at_first: Bool | drops_covered_rules: Bool {
  every_change    | false                | false
  one_looser_call | true                 | true
}

// The changes that are sought. The claims refer to this, so it mustn't use the code below.
pub spec fn Goal.includes(self, change: Change) -> Bool {
  self is :every_change or is_looser(change)
}

// Whether to search this pair of rules.
pub fn Goal.seeks(self, before: Rule, after: Rule) -> Bool {
  claim result == (change_of(before, after) is some(change) and @includes(change))

  before.verdict != after.verdict and match self {
    :every_change => true
    :one_looser_call => after.verdict.strictness() < before.verdict.strictness()
  }
}

// Whether it's clear without a search that these rules have none of the changes that are sought.
pub fn Goal.can_skip(self, sides: Sides) -> Bool {
  claim every args: Args {
    if result and sides.change_at(args) is some(change) { not @includes(change) }
  }

  match self {
    :every_change => sides.are_alike()
    :one_looser_call => plainly_tightens(sides.before, sides.after)
  }
}
