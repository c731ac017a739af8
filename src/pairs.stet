// Finds the changes for one call number, by asking of each pair of rules with different verdicts
// whether any arguments are decided by both.
import ./calls { Args }
import ./changes { Change, change_between }
import ./least { Solver }
import ./memo { Memo }
import ./rules { Condition, Rule, contradicts, implies }
import ./sides { Sides }

// The least arguments for each change. If it isn't settled, changes may be missing, and there may
// be lesser arguments.
pub data Findings { examples: Map<Change, Args>, is_settled: Bool }

// The gaps between a policy's calls tend to have the same rules, so their findings are remembered.
pub type Finder { solver: Solver, memo: Memo<Sides, Findings> }

pub fn Finder.new(effort: Size) -> Finder { Finder { solver: Solver(effort), memo: Memo() } }

// This looks only at arguments, so the rules should all apply to the same call number.
pub fn Finder.find_changes(edit self, take sides: Sides) -> Findings {
  if @memo.answers.get(sides) is some(findings) { return findings }

  var examples = Map<Change, Args>()
  is_settled = search(sides, [], edit examples, edit @solver)
  findings = Findings { examples, is_settled }
  weight = sides.weight() + findings.examples.size
  @memo.put(sides, findings, weight)
  findings
}

// Looks among the arguments that meet the facts. It returns false as soon as a search gives up,
// since a hard policy could have millions more that are as hard.
fn search(
  sides: Sides,
  facts: [Condition],
  edit examples: Map<Change, Args>,
  edit solver: Solver,
) -> Bool {
  if sides.are_alike() { return true }

  if sides.dividing_bit() is some(fact) {
    zero = sides.given(fact)
    one = sides.given(fact.negated())

    // Trying every pair takes quadratic time.
    if zero.weight().pow(2) + one.weight().pow(2) < sides.weight().pow(2) / 16 * 15 {
      return search(zero, facts + [fact], edit examples, edit solver)
        and search(one, facts + [fact.negated()], edit examples, edit solver)
    }
  }

  search_pairs(sides, facts, edit examples, edit solver)
}

fn search_pairs(
  sides: Sides,
  facts: [Condition],
  edit examples: Map<Change, Args>,
  edit solver: Solver,
) -> Bool {
  after_counts = sides.after.map(rule => partner_count(rule, sides.before))
  for i, before in sides.before {
    for j in 0..partner_count(before, sides.after) {
      after = sides.after[j]
      change = change_between(before, after) else continue
      if i >= after_counts[j] or contradicts(before.conditions, after.conditions) { continue }

      conditions = copy before.conditions + after.conditions + facts
      match solver.least_past(sides.before[..i], sides.after[..j], conditions) {
        :found(args) => keep_least(edit examples, change, args)
        :absent => {}
        :gave_up => return false
      }
    }
  }

  true
}

// How many of the other policy's rules, from the top, may decide arguments that match this rule.
// None get past its own copy, so rules that are in the same order in both policies need no search.
fn partner_count(rule: Rule, others: [Rule]) -> Int {
  at = others.find_where(other => implies(rule.conditions, other.conditions))
    else return others.size
  at + 1
}

fn keep_least(edit examples: Map<Change, Args>, change: Change, args: Args) {
  edit least = examples.get_or_insert(change, args)
  if args[..] < least[..] { least = args }
}
