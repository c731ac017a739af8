// Finds the least arguments that meet some conditions and get past some earlier rules. That's the
// lowest arg0, then the lowest arg1, and so on, so the arguments are read as one row of 384 bits,
// from arg0's highest to arg5's lowest.
import ./calls { Args, all_bits, arg_count }
import ./memo { Memo }
import ./reach { Budget, reach_past }
import ./rules { Condition, Rule, all_hold, contradicts, is_caught, meets_all, remaining }
import ./rules { rules_given, weight_of }

pub type Least = found(Args) | absent | gave_up

pub spec fn is_past(before: [Rule], after: [Rule], conditions: [Condition], args: Args) -> Bool {
  all_hold(conditions, args) and not is_caught(before, args) and not is_caught(after, args)
}

// Pairs of rules often leave the same puzzle, as when a list of values moves to another argument.
pub type Solver { budget: Budget, memo: Memo<Puzzle, Args> }

pub fn Solver.new(effort: Size) -> Solver { Solver { budget: Budget(effort), memo: Memo() } }

// The earlier rules come from two policies, and should all apply to the same call number.
pub fn Solver.least_past(
  edit self,
  before: [Rule],
  after: [Rule],
  conditions: [Condition],
) -> Least {
  claim if result is :found(args) { is_past(before, after, conditions, args) }
  claim every args: Args {
    if result is :absent { not is_past(before, after, conditions, args) }
  }

  // No arguments can have fewer bits set than the equalities ask for, and that's usually enough.
  var args: Args = [0; arg_count]
  for each in conditions {
    if each.is_equal { args[each.arg] |= each.value }
  }

  if gets_past(before, after, conditions, args) { return :found(args) }

  puzzle = puzzle_for(before, after, conditions) else return :absent
  match @recall_or_solve(puzzle) {
    :found(more) => for arg in 0..arg_count { args[arg] |= more[arg] }
    :absent => return :absent
    :gave_up => return :gave_up
  }

  if not gets_past(before, after, conditions, args) { panic("the search found a wrong example") }
  :found(args)
}

fn Solver.recall_or_solve(edit self, take puzzle: Puzzle) -> Least {
  claim every args: Args {
    if result is :absent { not (old puzzle).is_answer(args) }
  }

  if @memo.answers.get(puzzle) is some(args) { return :found(args) }

  least = puzzle.solve(edit @budget)
  weight = puzzle.conditions.size + weight_of(puzzle.earlier)
  if least is :found(args) { @memo.put(puzzle, args, weight) }
  least
}

fn gets_past(before: [Rule], after: [Rule], conditions: [Condition], args: Args) -> Bool {
  claim result == is_past(before, after, conditions, args)

  meets_all(conditions, args)
    and not before.any(rule => meets_all(rule.conditions, args))
    and not after.any(rule => meets_all(rule.conditions, args))
}

// What's left to meet and to get past, once the equalities have settled their own bits.
data Puzzle { conditions: List<Condition>, earlier: List<Rule> }

spec fn Puzzle.is_answer(self, args: Args) -> Bool {
  all_hold(@conditions, args) and not is_caught(@earlier, args)
}

// Returns none if the conditions plainly contradict each other.
fn puzzle_for(before: [Rule], after: [Rule], conditions: [Condition]) -> Puzzle? {
  claim every args: Args {
    if is_past(before, after, conditions, args) {
      result is some(puzzle) and puzzle.is_answer(args)
    }
  }

  var earlier = rivals(before, conditions), left = copy conditions
  earlier.append(rivals(after, conditions))
  for fact in conditions {
    invariant every args: Args {
      if is_past(before, after, conditions, args) {
        all_hold(left, args) and not is_caught(earlier, args)
      }
    }

    if not fact.is_equal { continue }
    left = try remaining(left, fact)
    earlier = rules_given(earlier, fact)
  }

  Puzzle { conditions: left, earlier }
}

fn rivals(rules: [Rule], conditions: [Condition]) -> List<Rule> {
  rules.filter(rule => not contradicts(conditions, rule.conditions))
}

// Starts from all zeros, and sets one bit at a time, each as far along the row as it can be.
fn Puzzle.solve(self, edit budget: Budget) -> Least {
  claim every args: Args {
    if result is :absent { not @is_answer(args) }
  }

  match reach_past(@earlier, @conditions, edit budget) {
    :reachable => {}
    :unreachable => return :absent
    :undecided => return :gave_up
  }

  // Some answer shares its first `shared` bits with `args`, and none shares more than `most`.
  var args: Args = [0; arg_count], shared = 0
  while @blocked_by_bit(args) is some(last_chance) {
    // It's usually enough to change that very bit, so try that before halving the range.
    var most = last_chance, tried = last_chance
    while shared < most {
      match reach_past(@earlier, first_bits(args, tried) + copy @conditions, edit budget) {
        :reachable => shared = tried
        :unreachable => most = tried - 1
        :undecided => return :gave_up
      }

      tried = (shared + most + 1) / 2
    }

    args[shared / 64] |= u64(1) << (63 - shared % 64)
    shared += 1
  }

  :found(args)
}

// A place in the row by which any answer must differ from these arguments, or none if they are one.
fn Puzzle.blocked_by_bit(self, args: Args) -> Int? {
  unmet = @conditions.filter(each => not each.holds(args)).map(last_bit)
  caught = @earlier.filter_map(rule => {
    if meets_all(rule.conditions, args) { rule.conditions.map(last_bit).max() } else { none }
  })

  (unmet + caught).min()
}

fn last_bit(condition: Condition) -> Int {
  Int(condition.arg) * 64 + 63 - condition.mask.trailing_zeros()
}

// Conditions that hold if the first `count` bits of the row are as they are in `args`.
fn first_bits(args: Args, count: Int) -> List<Condition> {
  List.filled_by(count.ceil_div(64), arg => {
    mask = all_bits <<% max((arg + 1) * 64 - count, 0)
    Condition { arg: u8(arg), mask, value: args[arg] & mask, is_equal: true }
  })
}
