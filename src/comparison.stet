// Finds every change between two policies, a piece of the call numbers at a time.
import ./calls { Call, max_number }
import ./changes { Change }
import ./pairs { Finder, Findings }
import ./reach { default_effort }
import ./rules { Policy }
import ./sides { Sides }
import ./spans { Spans }

// The numbers of the calls that a change is for, and the least of those calls.
pub data Extent { numbers: Spans, example: Call }

// `unsettled` has the numbers for which the search gave up.
pub data Comparison { changes: Map<Change, Extent>, unsettled: Spans }

pub fn Comparison.new(before: Policy, after: Policy, effort: Size = default_effort) -> Comparison {
  var comparison = Comparison { changes: Map(), unsettled: Spans() }, finder = Finder(effort)
  comparison.add_pieces(
    Sides { before: before.rules, after: after.rules },
    0,
    max_number,
    edit finder,
  )
  comparison
}

// Whether the new policy is known to be at least as strict as the old one, for every call.
pub fn Comparison.passes(self) -> Bool {
  @unsettled.is_empty() and not @changes.any((change, _) => change.kind() is :looser)
}

fn Comparison.add_pieces(edit self, candidates: Sides, first: u32, last: u32, edit finder: Finder) {
  sides = candidates.within(first, last)
  if sides.boundary(first, last) is some(boundary) {
    @add_pieces(sides, first, boundary - 1, edit finder)
    @add_pieces(sides, boundary, last, edit finder)
    return
  }

  @record(finder.find_changes(sides.simplified()), first, last)
}

// The pieces come from the lowest up, so a change's first example is its least.
fn Comparison.record(edit self, findings: Findings, first: u32, last: u32) {
  if not findings.is_settled { @unsettled.add(first, last) }
  for change, args in findings.examples {
    example = Call { number: first, args }
    @changes.get_or_insert(change, Extent { numbers: Spans(), example }).numbers.add(first, last)
  }
}
