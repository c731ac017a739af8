// Looks for one call that gets a milder verdict from a new policy than from the old. A comparison
// would list every change, and millions of them may be harmless or too hard to settle. This goes
// through the same pieces and pairs, but only the looser pairs, and only until it finds a call.
import ./calls { Args, Call, max_number }
import ./changes { Change, is_lockdown, is_milder }
import ./least { Least, Solver }
import ./memo { Memo }
import ./pairs { partner_count, position }
import ./pieces { numbers_are_irrelevant }
import ./reach { Budget, default_effort, reach_past }
import ./rules { Condition, Policy, Rule, all_hold, contradicts, is_caught, first_match, first_met }
import ./sides { Sides }

pub type Loosening = found(Call) | absent | gave_up

// Whether a call that these two rules decide gets a milder verdict from the second.
pub spec fn loosens(before: Rule?, after: Rule?) -> Bool {
  before is some(was) and after is some(now) and is_milder(now.verdict, was.verdict)
}

pub fn find_loosening(before: Policy, after: Policy, effort: Size = default_effort) -> Loosening {
  claim if result is :found(call) {
    loosens(first_match(before.rules, call), first_match(after.rules, call))
  }

  claim every call: Call {
    if result is :absent {
      not loosens(first_match(before.rules, call), first_match(after.rules, call))
    }
  }

  claim if is_lockdown(before.rules, after.rules) { result is :absent }

  sides = Sides { before: before.rules, after: after.rules }
  if plainly_tightens(sides) { return :absent }
  var seeker = Seeker { solver: Solver(effort), memo: Memo() }
  seeker.search_pieces(sides, 0, max_number)
}

spec fn is_looser(change: Change?) -> Bool {
  change is some(each) and is_milder(each.after.verdict, each.before.verdict)
}

// Whether the new rules all kill, or are the old ones with verdicts that are no milder.
fn plainly_tightens(sides: Sides) -> Bool {
  claim every call: Call {
    if result { not is_looser(sides.change_for(call)) }
  }

  claim every args: Args {
    if result { not is_looser(sides.change_at(args)) }
  }

  claim if is_lockdown(sides.before, sides.after) { result }

  if sides.after.all(rule => rule.verdict is :kill) { return true }
  if sides.before.size != sides.after.size { return false }
  for at, was in sides.before {
    now = sides.after[at]
    if now.first != was.first or now.last != was.last or now.conditions != was.conditions {
      return false
    }

    if now.verdict.strictness() < was.verdict.strictness() { return false }
  }

  true
}

// Whether this is true of the arguments that meet the facts.
spec fn is_right(answer: Least, sides: Sides, facts: [Condition]) -> Bool {
  match answer {
    :found(args) => all_hold(facts, args) and is_looser(sides.change_at(args))
    :absent => every args: Args {
      not (all_hold(facts, args) and is_looser(sides.change_at(args)))
    }
    :gave_up => true
  }
}

// The gaps between a policy's calls tend to have the same rules, so their answers are remembered.
type Seeker { solver: Solver, memo: Memo<Sides, Least> }
  claim every sides, answer in @memo.answers { is_right(answer, sides, []) }

fn Seeker.search_pieces(edit self, candidates: Sides, first: u32, last: u32) -> Loosening {
  proved require first <= last
  claim if result is :found(call) {
    first <= call.number <= last and is_looser(candidates.change_for(call))
  }

  claim every call: Call {
    if result is :absent and first <= call.number <= last {
      not is_looser(candidates.change_for(call))
    }
  }

  sides = candidates.within(first, last)
  if sides.boundary(first, last) is some(boundary) {
    // A looser call is worth finding even if the search has given up on a lower number.
    lower = @search_pieces(sides, first, boundary - 1)
    if lower is :found(_) { return lower }
    upper = @search_pieces(sides, boundary, last)
    return if upper is :absent { lower } else { upper }
  }

  prove every call: Call {
    if first <= call.number <= last { sides.change_for(call) == sides.change_at(call.args) }
  } by {
    numbers_are_irrelevant(sides.before, call)
    numbers_are_irrelevant(sides.after, call)  // The same reason holds for both sides.
  }

  match @recall_or_search(sides.simplified()) {
    :found(args) => :found(Call { number: first, args })
    :absent => :absent
    :gave_up => :gave_up
  }
}

fn Seeker.recall_or_search(edit self, take sides: Sides) -> Least {
  claim is_right(result, old sides, [])

  if @memo.answers.get(sides) is some(answer) { return answer }

  answer = search(sides, [], edit @solver)
  weight = sides.weight()
  @memo.put(sides, answer, weight)
  answer
}

// Looks among the arguments that meet the facts, and stops as soon as a search gives up.
fn search(sides: Sides, facts: [Condition], edit solver: Solver) -> Least {
  claim is_right(result, sides, facts)

  if plainly_tightens(sides) { return :absent }

  if sides.dividing_bit() is some(fact) {
    zero = sides.given(fact)
    one = sides.given(fact.negated())
    if sides.is_quicker_as(zero, one) {
      answer = search(zero, facts + [fact], edit solver)
      if answer is not :absent { return answer }
      return search(one, facts + [fact.negated()], edit solver)
    }
  }

  search_pairs(sides, facts, edit solver)
}

fn search_pairs(sides: Sides, facts: [Condition], edit solver: Solver) -> Least {
  claim is_right(result, sides, facts)

  var after_counts = sides.after.map(rule => partner_count(rule, sides.before))
  for i, before in sides.before {
    invariant are_partner_counts(after_counts, sides)
    invariant every args: Args {
      if all_hold(facts, args) and is_looser(sides.change_at(args)) {
        position(sides.before, args) >= i
      }
    }

    for j in 0..partner_count(before, sides.after) {
      invariant are_partner_counts(after_counts, sides)
      invariant every args: Args {
        if all_hold(facts, args) and is_looser(sides.change_at(args)) {
          position(sides.before, args) > i
            or (position(sides.before, args) == i and position(sides.after, args) >= j)
        }
      }

      after = sides.after[j]
      if after.verdict.strictness() >= before.verdict.strictness() { continue }
      if i >= after_counts[j] or contradicts(before.conditions, after.conditions) { continue }

      conditions = copy before.conditions + after.conditions + facts
      answer = solver.least_past(sides.before[..i], sides.after[..j], conditions)
      if answer is not :absent { return answer }

      // A rule that's been reworded has no copy to stop at. It would be searched again with each
      // rule of a long list, though several rules above that list catch it between them.
      if is_covered(after, sides.before[..i]) { after_counts[j] = i }
      if is_covered(before, sides.after[..j]) { break }
    }
  }

  :absent
}

// Whether arguments that match a new rule can be decided only by that many old rules, from the top.
spec fn are_partner_counts(counts: [Int], sides: Sides) -> Bool {
  counts.size == sides.after.size and every j, rule in sides.after {
    every args: Args {
      if all_hold(rule.conditions, args) and position(sides.before, args) < sides.before.size {
        position(sides.before, args) < counts[j]
      }
    }
  }
}

// This is only a shortcut, so it makes a routine search and spends nothing that the others need.
fn is_covered(rule: Rule, others: [Rule]) -> Bool {
  claim every args: Args {
    if result and all_hold(rule.conditions, args) { is_caught(others, args) }
  }

  var budget = Budget { effort: default_effort, reserve: 0 }
  reach_past(others, rule.conditions, edit budget) is :unreachable
}
