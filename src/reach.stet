// Finds out whether any arguments get past some earlier rules and then match a later one.
//
// Several rules can hide another between them, so this is a satisfiability problem, and the search
// is DPLL: suppose a fact, simplify, and if that leads nowhere, suppose the opposite.
import ./calls { Args }
import ./rules { Condition, Rule, all_hold, is_caught, remaining, rules_out }

pub type Reach = reachable | unreachable | undecided

// How many conditions the search for one rule may visit, which takes a fraction of a second. A
// contrived policy could otherwise keep it busy for years.
pub const default_effort = 5_000_000

// What a policy's searches may spend. Each gets enough for a routine case, and takes any more from
// a reserve that they all share, so that a thousand hard rules don't each use the full effort.
pub data Budget { effort: Size, reserve: Size }

const full_searches_in_reserve = 20

pub fn Budget.new(effort: Size) -> Budget {
  Budget { effort, reserve: effort * full_searches_in_reserve }
}

// A few passes over the conditions, or many if there are few of them.
fn routine_effort(obstacles: [Obstacle]) -> Int {
  10_000 + 4 * obstacles.sum(obstacle => obstacle.size)
}

// The arguments that we're looking for mustn't meet all of these conditions.
type Obstacle = List<Condition>

spec fn is_blocked(obstacles: [Obstacle], args: Args) -> Bool {
  any obstacle in obstacles { all_hold(obstacle, args) }
}

// This looks only at arguments, so the rules should all apply to the same call number.
pub fn reach_past(earlier: [Rule], conditions: [Condition], edit budget: Budget) -> Reach {
  claim every args: Args {
    if result is :unreachable and all_hold(conditions, args) { is_caught(earlier, args) }
  }

  var obstacles = List<Obstacle>()
  for condition in conditions { obstacles.push([condition.negated()]) }

  for rule in earlier {
    invariant every args: Args {
      if all_hold(conditions, args) and is_blocked(obstacles, args) { is_caught(earlier, args) }
    }

    if not conditions.any(fact => rules_out(fact, rule.conditions)) {
      obstacles.push(rule.conditions)
    }
  }

  routine = routine_effort(obstacles)
  limit = min(budget.effort, routine + budget.reserve)
  var effort_left = limit
  reach = search(obstacles, edit effort_left)
  beyond_routine = limit - effort_left - routine
  budget.reserve -= beyond_routine.clamp(0, budget.reserve)
  reach
}

// Each level of recursion settles at least one of the arguments' 384 bits.
fn search(take obstacles: List<Obstacle>, edit effort_left: Int) -> Reach {
  claim if result is :unreachable {
    every args: Args { is_blocked(old obstacles, args) }
  }

  loop {
    invariant every args: Args {
      if is_blocked(obstacles, args) { is_blocked(old obstacles, args) }
    }

    tightest = obstacles.min_by(looseness) else return :reachable
    if tightest.is_empty() { return :unreachable }
    if effort_left <= 0 { return :undecided }
    for obstacle in obstacles { effort_left -= obstacle.size }

    fact = equality_to_try(tightest)
    reach = search(suppose(obstacles, fact), edit effort_left)
    if reach is not :unreachable { return reach }
    obstacles = suppose(obstacles, fact.negated())
  }
}

// The search starts with an obstacle that leaves no choice, or else with the one that blocks the
// most arguments, since any proof that there's no way past has to use some that block many.
fn looseness(obstacle: Obstacle) -> (Int, Int) {
  is_forced = match obstacle {
    [] => true
    [only] => not only.is_equal or only.mask.is_power_of_two()
    else => false
  }

  if is_forced { return (-1, obstacle.size) }
  var fixed_bits = 0
  for condition in obstacle {
    if condition.is_equal { fixed_bits += condition.mask.count_ones() }
  }

  (fixed_bits, obstacle.size)
}

fn equality_to_try(obstacle: Obstacle) -> Condition {
  require not obstacle.is_empty()

  first = obstacle[0]
  if obstacle.size > 1 or not first.is_equal { return Condition { ..first, is_equal: true } }

  // All that's known is that some bit has to differ, so try the lowest.
  bit = u64(1) << first.mask.trailing_zeros()
  Condition { ..first, mask: bit, value: ~first.value & bit }
}

fn suppose(obstacles: [Obstacle], fact: Condition) -> List<Obstacle> {
  claim every args: Args {
    if fact.holds(args) and is_blocked(result, args) { is_blocked(obstacles, args) }
  }

  var left = List<Obstacle>()
  for obstacle in obstacles {
    rest = remaining(obstacle, fact) else continue
    if rest.is_empty() { return [rest] }
    left.push(rest)
  }

  // An equality's bits are now gone from every obstacle, but an inequality has to be remembered.
  if not fact.is_equal { left.push([fact.negated()]) }
  left
}
