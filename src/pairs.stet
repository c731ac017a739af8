// Finds the changes for one call number, by asking of each pair of rules whose verdicts suit the
// goal whether any arguments are decided by both.
import ./calls { Args }
import ./changes { Change, ruling_of }
import ./goal { Goal }
import ./least { Solver }
import ./memo { Memo }
import ./reach { Budget, default_effort, reach_past }
import ./rules { Condition, Rule, all_hold, contradicts, first_met, implies, is_caught }
import ./sides { Sides }

// The least arguments for each change. If it isn't settled, changes may be missing, and there may
// be lesser arguments.
pub data Findings { examples: Map<Change, Args>, is_settled: Bool }

pub spec fn Findings.are_true_of(self, sides: Sides, goal: Goal) -> Bool {
  (every change, args in @examples { sides.change_at(args) == change and goal.includes(change) })
    and every args: Args {
      if @is_settled and sides.change_at(args) is some(change) and goal.includes(change) {
        @examples.has(change)
      }
    }
}

// The gaps between a policy's calls tend to have the same rules, so their findings are remembered.
pub type Finder { pub readonly goal: Goal, solver: Solver, memo: Memo<Sides, Findings> }
  claim every sides, findings in @memo.answers { findings.are_true_of(sides, @goal) }

pub fn Finder.new(goal: Goal, effort: Size) -> Finder {
  Finder { goal, solver: Solver(effort), memo: Memo() }
}

// This looks only at arguments, so the rules should all apply to the same call number.
pub fn Finder.find_changes(edit self, take sides: Sides) -> Findings {
  claim result.are_true_of(old sides, @goal)

  if @memo.answers.get(sides) is some(findings) { return findings }

  var examples = Map<Change, Args>()
  is_settled = search(@goal, sides, [], edit examples, edit @solver)
  findings = Findings { examples, is_settled }
  weight = sides.weight() + findings.examples.size
  @memo.put(sides, findings, weight)
  findings
}

// Whether no change has been lost, and each new example meets the facts and falls under its change,
// which is one that's sought.
spec fn adds_real_examples(
  earlier: Map<Change, Args>,
  now: Map<Change, Args>,
  goal: Goal,
  sides: Sides,
  facts: [Condition],
) -> Bool {
  (every change, _ in earlier { now.has(change) }) and every change, args in now {
    earlier.get(change) == args
      or (all_hold(facts, args) and sides.change_at(args) == change and goal.includes(change))
  }
}

// Looks among the arguments that meet the facts. It returns false as soon as a search gives up,
// since a hard policy could have millions more that are as hard. It also does if it stops at its
// first example.
fn search(
  goal: Goal,
  sides: Sides,
  facts: [Condition],
  edit examples: Map<Change, Args>,
  edit solver: Solver,
) -> Bool {
  claim adds_real_examples(old examples, examples, goal, sides, facts)
  claim every args: Args {
    if result
        and all_hold(facts, args)
        and sides.change_at(args) is some(change)
        and goal.includes(change) {
      examples.has(change)
    }
  }

  if goal.can_skip(sides) { return true }

  if sides.dividing_bit() is some(fact) {
    zero = sides.given(fact)
    one = sides.given(fact.negated())
    if sides.is_quicker_as(zero, one) {
      return search(goal, zero, facts + [fact], edit examples, edit solver)
        and search(goal, one, facts + [fact.negated()], edit examples, edit solver)
    }
  }

  search_pairs(goal, sides, facts, edit examples, edit solver)
}

fn search_pairs(
  goal: Goal,
  sides: Sides,
  facts: [Condition],
  edit examples: Map<Change, Args>,
  edit solver: Solver,
) -> Bool {
  claim adds_real_examples(old examples, examples, goal, sides, facts)
  claim every args: Args {
    if result
        and all_hold(facts, args)
        and sides.change_at(args) is some(change)
        and goal.includes(change) {
      examples.has(change)
    }
  }

  var after_counts = sides.after.map(rule => partner_count(rule, sides.before))
  for i, before in sides.before {
    invariant are_partner_counts(after_counts, sides)
    invariant every args: Args {
      if all_hold(facts, args)
          and position(sides.before, args) < i
          and sides.change_at(args) is some(change)
          and goal.includes(change) {
        examples.has(change)
      }
    }

    for j in 0..partner_count(before, sides.after) {
      invariant are_partner_counts(after_counts, sides)
      invariant adds_real_examples(old examples, examples, goal, sides, facts)
      invariant every args: Args {
        if all_hold(facts, args)
            and sides.change_at(args) is some(change)
            and goal.includes(change)
            and (position(sides.before, args) < i
              or (position(sides.before, args) == i and position(sides.after, args) < j)) {
          examples.has(change)
        }
      }

      after = sides.after[j]
      if not goal.seeks(before, after) { continue }
      if i >= after_counts[j] or contradicts(before.conditions, after.conditions) { continue }

      conditions = copy before.conditions + after.conditions + facts
      match solver.least_past(sides.before[..i], sides.after[..j], conditions) {
        :found(args) => {
          change = Change { before: ruling_of(before), after: ruling_of(after) }
          keep_least(edit examples, change, args)
          if goal.stops_at_first { return false }
        }
        :absent => if goal.drops_covered_rules {
          if is_covered(after, sides.before[..i]) { after_counts[j] = i }
          if is_covered(before, sides.after[..j]) { break }
        }
        :gave_up => return false
      }
    }
  }

  true
}

// Where the first rule that matches is, or the number of rules if none does.
pub spec fn position(rules: [Rule], args: Args) -> Int {
  claim 0 <= result <= rules.size
  claim first_met(rules, args) == rules.get(result)
  claim result == rules.size or all_hold(rules[result].conditions, args)
  claim every at in 0..result { not all_hold(rules[at].conditions, args) }

  last = rules.last() else return 0
  earlier = position(rules[..rules.size - 1], args)
  if earlier < rules.size - 1 or all_hold(last.conditions, args) { earlier } else { rules.size }
}

// How many of the other policy's rules, from the top, may decide arguments that match this rule.
// None get past its own copy, so rules that are in the same order in both policies need no search.
pub fn partner_count(rule: Rule, others: [Rule]) -> Int {
  claim 0 <= result <= others.size
  claim every args: Args {
    if all_hold(rule.conditions, args) and position(others, args) < others.size {
      position(others, args) < result
    }
  }

  at = others.find_where(other => implies(rule.conditions, other.conditions))
    else return others.size
  at + 1
}

// Whether arguments that match a new rule can be decided only by that many old rules, from the top.
spec fn are_partner_counts(counts: [Int], sides: Sides) -> Bool {
  counts.size == sides.after.size and every j, rule in sides.after {
    every args: Args {
      if all_hold(rule.conditions, args) and position(sides.before, args) < sides.before.size {
        position(sides.before, args) < counts[j]
      }
    }
  }
}

// This is only a shortcut, so it makes a routine search and spends nothing that the others need.
fn is_covered(rule: Rule, others: [Rule]) -> Bool {
  claim every args: Args {
    if result and all_hold(rule.conditions, args) { is_caught(others, args) }
  }

  var budget = Budget { effort: default_effort, reserve: 0 }
  reach_past(others, rule.conditions, edit budget) is :unreachable
}

fn keep_least(edit examples: Map<Change, Args>, change: Change, args: Args) {
  claim examples.has(change) and every other, _ in old examples { examples.has(other) }
  claim every other, kept in examples {
    (old examples).get(other) == kept or (other == change and kept == args)
  }

  edit least = examples.get_or_insert(change, args)
  if args[..] < least[..] { least = args }
}
