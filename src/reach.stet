// Finds out whether any arguments get past some earlier rules and then match a later one.
//
// Several rules can hide another between them, so this is a satisfiability problem, and the search
// is DPLL: suppose a fact, simplify, and if that leads nowhere, suppose the opposite.
import ./calls { Args }
import ./rules { Condition, Rule, all_hold, is_caught, remaining, rules_out }

pub type Reach = reachable | unreachable | undecided

// How many conditions the search for one rule may visit, which takes a fraction of a second. A
// contrived policy could otherwise keep it busy for years.
pub const default_effort = 5_000_000

// What a policy's searches may spend. Each gets enough for a routine case, and takes any more from
// a reserve that they all share, so that a thousand hard rules don't each use the full effort.
pub data Budget { effort: Size, reserve: Size }

const full_searches_in_reserve = 20

pub fn Budget.new(effort: Size) -> Budget {
  Budget { effort, reserve: effort * full_searches_in_reserve }
}

// A few passes over the conditions, or many if there are few of them.
fn routine_effort(obstacles: [Obstacle]) -> Int {
  10_000 + 4 * obstacles.sum(obstacle => obstacle.conditions.size)
}

// The arguments that we're looking for mustn't meet all of these conditions. An obstacle keeps its
// id as the search simplifies it.
data Obstacle { id: Size, conditions: List<Condition> }

spec fn is_blocked(obstacles: [Obstacle], args: Args) -> Bool {
  any obstacle in obstacles { all_hold(obstacle.conditions, args) }
}

// This looks only at arguments, so the rules should all apply to the same call number.
pub fn reach_past(earlier: [Rule], conditions: [Condition], edit budget: Budget) -> Reach {
  claim every args: Args {
    if result is :unreachable and all_hold(conditions, args) { is_caught(earlier, args) }
  }

  var obstacles = List<Obstacle>()
  for id, condition in conditions {
    obstacles.push(Obstacle { id, conditions: [condition.negated()] })
  }

  for rule in earlier {
    invariant every args: Args {
      if all_hold(conditions, args) and is_blocked(obstacles, args) { is_caught(earlier, args) }
    }

    if not conditions.any(fact => rules_out(fact, rule.conditions)) {
      obstacles.push(Obstacle { id: obstacles.size, conditions: rule.conditions })
    }
  }

  routine = routine_effort(obstacles)
  limit = min(budget.effort, routine + budget.reserve)
  var effort_left = limit, dead_ends = List.filled(obstacles.size, 0)
  reach = search(obstacles, edit dead_ends, edit effort_left)
  beyond_routine = limit - effort_left - routine
  budget.reserve -= beyond_routine.clamp(0, budget.reserve)
  reach
}

// Each level of recursion settles at least one of the arguments' 384 bits. `dead_ends` counts how
// often each obstacle has blocked the way, by its id.
fn search(take obstacles: List<Obstacle>, edit dead_ends: [Int], edit effort_left: Int) -> Reach {
  claim if result is :unreachable {
    every args: Args { is_blocked(old obstacles, args) }
  }

  loop {
    invariant every args: Args {
      if is_blocked(obstacles, args) { is_blocked(old obstacles, args) }
    }

    next =
      obstacles.min_by(each => rank(each.conditions, dead_ends[each.id])) else return :reachable
    if next.conditions.is_empty() {
      dead_ends[next.id] += 1
      return :unreachable
    }

    if effort_left <= 0 { return :undecided }
    for obstacle in obstacles { effort_left -= obstacle.conditions.size }

    fact = equality_to_try(next.conditions)
    reach = search(suppose(obstacles, fact, next.id), edit dead_ends, edit effort_left)
    if reach is not :unreachable { return reach }
    obstacles = suppose(obstacles, fact.negated(), next.id)
  }
}

// The search starts with an obstacle that leaves no choice. Next is the one that has most often
// blocked the way, or it would meet that again for every way past the obstacles that don't matter.
// After that is the one that blocks the most arguments, since any proof that there's no way past
// has to use some that block many.
fn rank(conditions: [Condition], dead_ends: Int) -> (Int, Int, Int, Int) {
  is_forced = match conditions {
    [] => true
    [only] => not only.is_equal or only.mask.is_power_of_two()
    else => false
  }

  if is_forced { return (0, 0, 0, conditions.size) }
  var fixed_bits = 0
  for condition in conditions {
    if condition.is_equal { fixed_bits += condition.mask.count_ones() }
  }

  (1, -dead_ends, fixed_bits, conditions.size)
}

fn equality_to_try(conditions: [Condition]) -> Condition {
  require not conditions.is_empty()

  first = conditions[0]
  if conditions.size > 1 or not first.is_equal { return Condition { ..first, is_equal: true } }

  // All that's known is that some bit has to differ, so try the lowest.
  bit = u64(1) << first.mask.trailing_zeros()
  Condition { ..first, mask: bit, value: ~first.value & bit }
}

// `source` is the id of the obstacle that the fact came from.
fn suppose(obstacles: [Obstacle], fact: Condition, source: Size) -> List<Obstacle> {
  claim every args: Args {
    if fact.holds(args) and is_blocked(result, args) { is_blocked(obstacles, args) }
  }

  var left = List<Obstacle>()
  for obstacle in obstacles {
    conditions = remaining(obstacle.conditions, fact) else continue
    rest = Obstacle { id: obstacle.id, conditions }
    if rest.conditions.is_empty() { return [rest] }
    left.push(rest)
  }

  // An equality's bits are now gone from every obstacle, but an inequality has to be remembered.
  if not fact.is_equal {
    left.push(Obstacle { id: source, conditions: [fact.negated()] })
  }

  left
}
