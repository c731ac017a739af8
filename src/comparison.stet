// Finds the changes between two policies, a piece of the call numbers at a time.
import ./calls { Call, max_number }
import ./changes { Change, change_of, is_milder }
import ./goal { Goal }
import ./pairs { Finder, Findings }
import ./pieces { numbers_are_irrelevant }
import ./reach { default_effort }
import ./rules { Policy, first_match }
import ./sides { Sides }
import ./spans { Spans }

// The numbers of the calls that a change is for, and the least of those calls.
pub data Extent { numbers: Spans, example: Call }

// `unsettled` has the numbers for which the search gave up, or stopped because its goal was met.
pub data Comparison { changes: Map<Change, Extent>, unsettled: Spans }

spec fn Comparison.lists(self, change: Change, number: u32) -> Bool {
  @changes.get(change) is some(extent) and extent.numbers.has(number)
}

pub fn Comparison.new(
  before: Policy,
  after: Policy,
  effort: Size = default_effort,
  goal: Goal = :every_change,
) -> Comparison {
  // A call whose change is sought is listed under its two lines, unless its number is unsettled.
  claim every call: Call {
    if change_of(first_match(before.rules, call), first_match(after.rules, call)) is some(change)
        and goal.includes(change) {
      result.lists(change, call.number) or result.unsettled.has(call.number)
    }
  }

  // A number is listed only if some call with that number falls under the change.
  claim every change: Change, number: u32 {
    if result.lists(change, number) {
      any call: Call {
        call.number == number
          and change_of(first_match(before.rules, call), first_match(after.rules, call)) == change
      }
    }
  }

  // Each example gets its change's two verdicts, from its two lines.
  claim every change, extent in result.changes {
    change_of(first_match(before.rules, extent.example), first_match(after.rules, extent.example))
      == change
  }

  claim every change, _ in result.changes { goal.includes(change) }

  var comparison = Comparison { changes: Map(), unsettled: Spans() }, finder = Finder(goal, effort)
  comparison.add_pieces(
    Sides { before: before.rules, after: after.rules },
    0,
    max_number,
    edit finder,
  )
  comparison
}

// Whether the new policy is known to be at least as strict as the old one, for every call.
pub fn Comparison.passes(self) -> Bool { @unsettled.is_empty() and not @finds_looser() }

pub fn Comparison.finds_looser(self) -> Bool {
  @changes.any((change, _) => change.kind() is :looser)
}

// If a comparison passes, no call gets a milder verdict from the new policy than from the old.
pub proof fn passing_lets_nothing_through(before: Policy, after: Policy, effort: Size, call: Call) {
  claim if Comparison.new(before, after, effort) returns comparison and comparison.passes() {
    first_match(before.rules, call) is some(was)
      and first_match(after.rules, call) is some(now)
      and not is_milder(now.verdict, was.verdict)
  }
}

// Whether all that was listed or unsettled still is.
spec fn Comparison.keeps(self, earlier: Comparison) -> Bool {
  (every number: u32 {
    if earlier.unsettled.has(number) { @unsettled.has(number) }
  })
    and every change: Change, number: u32 {
      if earlier.lists(change, number) { @lists(change, number) }
    }
}

fn Comparison.add_pieces(edit self, candidates: Sides, first: u32, last: u32, edit finder: Finder) {
  proved require first <= last
  claim @keeps(old self)
  claim every call: Call {
    if first <= call.number <= last
        and candidates.change_for(call) is some(change)
        and finder.goal.includes(change) {
      @lists(change, call.number) or @unsettled.has(call.number)
    }
  }

  claim every change: Change, number: u32 {
    if @lists(change, number) and not (old self).lists(change, number) {
      first <= number <= last and any call: Call {
        call.number == number and candidates.change_for(call) == change
      }
    }
  }

  claim every change, extent in @changes {
    (old @changes).get(change)?.example == extent.example
      or (first <= extent.example.number <= last
        and candidates.change_for(extent.example) == change)
  }

  claim finder.goal == old finder.goal
  claim every change, _ in @changes { (old @changes).has(change) or finder.goal.includes(change) }

  // Only an example stops this. One is still worth finding after giving up on a lower number.
  if finder.goal.stops_at_first and not @changes.is_empty() { return @unsettled.add(first, last) }

  sides = candidates.within(first, last)
  if sides.boundary(first, last) is some(boundary) {
    @add_pieces(sides, first, boundary - 1, edit finder)
    @add_pieces(sides, boundary, last, edit finder)
    return
  }

  prove every call: Call {
    if first <= call.number <= last { sides.change_for(call) == sides.change_at(call.args) }
  } by {
    numbers_are_irrelevant(sides.before, call)
    numbers_are_irrelevant(sides.after, call)  // The same reason holds for both sides.
  }

  findings = finder.find_changes(sides.simplified())
  prove every change, args in findings.examples {
    every number: u32 {
      if first <= number <= last { candidates.change_for(Call { number, args }) == change }
    }
  }

  @record(findings, first, last)
}

// The pieces come from the lowest up, so a change's first example is its least.
fn Comparison.record(edit self, findings: Findings, first: u32, last: u32) {
  claim @keeps(old self)
  claim every number: u32 {
    if first <= number <= last {
      (findings.is_settled or @unsettled.has(number))
        and every change, _ in findings.examples { @lists(change, number) }
    }
  }

  claim every change: Change, number: u32 {
    if @lists(change, number) and not (old self).lists(change, number) {
      first <= number <= last and findings.examples.has(change)
    }
  }

  claim every change, extent in @changes {
    (old @changes).get(change)?.example == extent.example
      or (extent.example.number == first and findings.examples.get(change) == extent.example.args)
  }

  if not findings.is_settled { @unsettled.add(first, last) }
  for change, args in findings.examples {
    example = Call { number: first, args }
    @changes.get_or_insert(change, Extent { numbers: Spans(), example }).numbers.add(first, last)
  }
}
