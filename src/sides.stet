// The rules of two policies, side by side, as they're narrowed down to fewer and fewer calls.
import ./calls { max_number }
import ./pieces { middle_boundary, rules_within }
import ./rules { Rule }

pub data Sides { before: List<Rule>, after: List<Rule> }

pub fn Sides.within(self, first: u32, last: u32) -> Sides {
  Sides { before: rules_within(@before, first, last), after: rules_within(@after, first, last) }
}

// A number at which some rule starts or stops applying, or none if all apply throughout.
pub fn Sides.boundary(self, first: u32, last: u32) -> u32? {
  middle_boundary(@before, first, last) else middle_boundary(@after, first, last)
}

// For rules that all apply to one piece of the call numbers.
pub fn Sides.simplified(self) -> Sides {
  Sides { before: simplify(@before), after: simplify(@after) }
}

// Forgets the numbers, drops the repeats that a line's overlapping entries make, and rewords each
// `!=` on one bit as an `==`, which is what negating it twice does.
fn simplify(rules: [Rule]) -> List<Rule> {
  var simple = List<Rule>()
  for rule in rules {
    conditions = rule.conditions.map(condition => condition.negated().negated())
    if simple.last() is some(previous) and previous.conditions == conditions { continue }
    simple.push(Rule { ..rule, first: 0, last: max_number, conditions })
  }

  simple
}
