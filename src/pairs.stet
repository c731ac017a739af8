// Finds the changes for one call number, by asking of each pair of rules with different verdicts
// whether any arguments are decided by both.
import ./calls { Args }
import ./changes { Change, change_between }
import ./least { Solver }
import ./memo { Memo }
import ./rules { Condition, Rule, all_hold, contradicts, first_met, implies }
import ./sides { Sides }

// The least arguments for each change. If it isn't settled, changes may be missing, and there may
// be lesser arguments.
pub data Findings { examples: Map<Change, Args>, is_settled: Bool }

pub spec fn Findings.are_true_of(self, sides: Sides) -> Bool {
  (every change, args in @examples { sides.change_at(args) == change }) and every args: Args {
    if @is_settled and sides.change_at(args) is some(change) { @examples.has(change) }
  }
}

// The gaps between a policy's calls tend to have the same rules, so their findings are remembered.
pub type Finder { solver: Solver, memo: Memo<Sides, Findings> }
  claim every sides, findings in @memo.answers { findings.are_true_of(sides) }

pub fn Finder.new(effort: Size) -> Finder { Finder { solver: Solver(effort), memo: Memo() } }

// This looks only at arguments, so the rules should all apply to the same call number.
pub fn Finder.find_changes(edit self, take sides: Sides) -> Findings {
  claim result.are_true_of(old sides)

  if @memo.answers.get(sides) is some(findings) { return findings }

  var examples = Map<Change, Args>()
  is_settled = search(sides, [], edit examples, edit @solver)
  findings = Findings { examples, is_settled }
  weight = sides.weight() + findings.examples.size
  @memo.put(sides, findings, weight)
  findings
}

// Whether no change has been lost, and each new example meets the facts and falls under its change.
spec fn adds_real_examples(
  earlier: Map<Change, Args>,
  now: Map<Change, Args>,
  sides: Sides,
  facts: [Condition],
) -> Bool {
  (every change, _ in earlier { now.has(change) }) and every change, args in now {
    earlier.get(change) == args or (all_hold(facts, args) and sides.change_at(args) == change)
  }
}

// Looks among the arguments that meet the facts. It returns false as soon as a search gives up,
// since a hard policy could have millions more that are as hard.
fn search(
  sides: Sides,
  facts: [Condition],
  edit examples: Map<Change, Args>,
  edit solver: Solver,
) -> Bool {
  claim adds_real_examples(old examples, examples, sides, facts)
  claim every args: Args {
    if result and all_hold(facts, args) and sides.change_at(args) is some(change) {
      examples.has(change)
    }
  }

  if sides.are_alike() { return true }

  if sides.dividing_bit() is some(fact) {
    zero = sides.given(fact)
    one = sides.given(fact.negated())
    if sides.is_quicker_as(zero, one) {
      return search(zero, facts + [fact], edit examples, edit solver)
        and search(one, facts + [fact.negated()], edit examples, edit solver)
    }
  }

  search_pairs(sides, facts, edit examples, edit solver)
}

fn search_pairs(
  sides: Sides,
  facts: [Condition],
  edit examples: Map<Change, Args>,
  edit solver: Solver,
) -> Bool {
  claim adds_real_examples(old examples, examples, sides, facts)
  claim every args: Args {
    if result and all_hold(facts, args) and sides.change_at(args) is some(change) {
      examples.has(change)
    }
  }

  after_counts = sides.after.map(rule => partner_count(rule, sides.before))
  for i, before in sides.before {
    invariant every args: Args {
      if all_hold(facts, args)
          and position(sides.before, args) < i
          and sides.change_at(args) is some(change) {
        examples.has(change)
      }
    }

    for j in 0..partner_count(before, sides.after) {
      invariant adds_real_examples(old examples, examples, sides, facts)
      invariant every args: Args {
        if all_hold(facts, args)
            and sides.change_at(args) is some(change)
            and (position(sides.before, args) < i
              or (position(sides.before, args) == i and position(sides.after, args) < j)) {
          examples.has(change)
        }
      }

      after = sides.after[j]
      change = change_between(before, after) else continue
      if i >= after_counts[j] or contradicts(before.conditions, after.conditions) { continue }

      conditions = copy before.conditions + after.conditions + facts
      match solver.least_past(sides.before[..i], sides.after[..j], conditions) {
        :found(args) => keep_least(edit examples, change, args)
        :absent => {}
        :gave_up => return false
      }
    }
  }

  true
}

// Where the first rule that matches is, or the number of rules if none does.
pub spec fn position(rules: [Rule], args: Args) -> Int {
  claim 0 <= result <= rules.size
  claim first_met(rules, args) == rules.get(result)
  claim result == rules.size or all_hold(rules[result].conditions, args)
  claim every at in 0..result { not all_hold(rules[at].conditions, args) }

  last = rules.last() else return 0
  earlier = position(rules[..rules.size - 1], args)
  if earlier < rules.size - 1 or all_hold(last.conditions, args) { earlier } else { rules.size }
}

// How many of the other policy's rules, from the top, may decide arguments that match this rule.
// None get past its own copy, so rules that are in the same order in both policies need no search.
pub fn partner_count(rule: Rule, others: [Rule]) -> Int {
  claim 0 <= result <= others.size
  claim every args: Args {
    if all_hold(rule.conditions, args) and position(others, args) < others.size {
      position(others, args) < result
    }
  }

  at = others.find_where(other => implies(rule.conditions, other.conditions))
    else return others.size
  at + 1
}

fn keep_least(edit examples: Map<Change, Args>, change: Change, args: Args) {
  edit least = examples.get_or_insert(change, args)
  if args[..] < least[..] { least = args }
}
