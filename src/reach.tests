import random
import ./testing/fixtures { parse_policy, pigeonhole_policy }
import ./testing/generators { random_conditions }
import ./testing/models { meets }
import ./testing/small_world { small_world_args }

// The reach of the last rule before the default.
fn reach_of_last(text: Str, effort: Size = default_effort) -> Reach {
  var budget = Budget(effort)
  spend_on_last(text, edit budget)
}

fn spend_on_last(text: Str, edit budget: Budget) -> Reach {
  policy = parse_policy(text)
  at = policy.rules.size - 2
  reach_past(policy.rules[..at], policy.rules[at].conditions, edit budget)
}

fn reach_of(rules: [Str]) -> Reach { reach_of_last(rules.join("\n") + "\ndefault kill") }

test "a rule is hidden by a wider one, but not by a narrower one" {
  expect reach_of(["log 1 if arg0 & 1 == 1", "allow 1 if arg0 == 3"]) == :unreachable
  expect reach_of(["log 1 if arg0 == 3", "allow 1 if arg0 & 1 == 1"]) == :reachable
}

test "several rules can hide another between them" {
  expect reach_of(["log 1 if arg2 == 7", "log 1 if arg2 != 7", "allow 1"]) == :unreachable
  expect reach_of(["log 1 if arg2 == 7", "log 1 if arg3 != 7", "allow 1"]) == :reachable
}

test "a rule that contradicts itself is unreachable" {
  expect reach_of(["allow 1 if arg0 == 1 and arg0 & 1 == 0"]) == :unreachable
}

test "wide comparisons that don't matter don't slow the search" {
  var text = ""
  for n in 0..600 {
    text.add("log 1 if arg{n % 3} == {n} and arg{3 + n % 2} == {n}\n")
  }

  for n in 0..256 { text.add("log 1 if arg5 & 0xff == {n}\n") }
  expect reach_of_last(text + "allow 1\ndefault kill") == :unreachable
}

test "a search that runs out of effort says so" {
  expect reach_of_last(pigeonhole_policy(4)) == :unreachable
  expect reach_of_last(pigeonhole_policy(4), effort: 100) == :undecided
}

test "hard searches use up the reserve, and routine ones don't need it" {
  hard = pigeonhole_policy(5)
  routine = "log 1 if arg2 == 7\nlog 1 if arg2 != 7\nallow 1\ndefault kill"
  var budget = Budget(default_effort)
  expect spend_on_last(routine, edit budget) == :unreachable and budget == Budget(default_effort)
  expect spend_on_last(hard, edit budget) == :unreachable
  cost = Budget(default_effort).reserve - budget.reserve

  budget.reserve = cost + cost / 2
  expect spend_on_last(hard, edit budget) == :unreachable
  expect spend_on_last(hard, edit budget) == :undecided and budget.reserve == 0
  expect spend_on_last(routine, edit budget) == :unreachable
}

test "the search agrees with trying all arguments" (seed: u64) {
  var rng = random.new(seed), earlier = List<Rule>(), budget = Budget(default_effort)
  for line in 0..16 {
    conditions = random_conditions(edit rng, rng.between(1, 3))
    is_reachable = small_world_args().any(args => {
      meets(conditions, args) and not earlier.any(rule => meets(rule.conditions, args))
    })

    expected: Reach = if is_reachable { :reachable } else { :unreachable }
    expect reach_past(earlier, conditions, edit budget) == expected
    earlier.push(Rule { line, first: 1, last: 1, conditions, verdict: :log })
  }
}

// Rules on the arguments that the small world doesn't use, which one setting of those gets past. A
// few test the small world's bits as well.
fn bystanders(edit rng: random.Rng) -> List<Rule> {
  way_past = List.filled_by(6, _ => rng.next())
  List.filled_by(rng.between(30, 80), _ => {
    var conditions = List.filled_by(2, at => {
      arg = u8(rng.between(1, 4))
      mask = u64(1) << rng.below(64)
      value = if at == 0 { ~way_past[arg] } else { rng.next() }
      Condition { arg, mask, value: value & mask, is_equal: true }
    })

    if rng.chance(0.2) { conditions.append(random_conditions(edit rng, 1)) }
    rng.shuffle(edit conditions)
    Rule { line: 0, first: 1, last: 1, conditions, verdict: :kill }
  })
}

test "rules that have no part in hiding a rule don't change the search's answer" (seed: u64) {
  var rng = random.new(seed), earlier = bystanders(edit rng), uncaught = small_world_args()

  // Each rule catches a few more of the small world's arguments, until none are left.
  while rng.choice(uncaught) is some(args) {
    var budget = Budget(default_effort)
    conditions = random_conditions(edit rng, rng.between(0, 2))
    is_reachable = uncaught.any(each => meets(conditions, each))
    expected: Reach = if is_reachable { :reachable } else { :unreachable }
    expect reach_past(earlier, conditions, edit budget) == expected

    narrow = random_conditions(edit rng, 2)
      .map(each => Condition { ..each, value: args[each.arg] & each.mask, is_equal: true })
    rule = Rule { line: 0, first: 1, last: 1, conditions: narrow, verdict: :log }
    earlier.insert(rng.between(0, earlier.size), rule)
    uncaught.retain(each => not meets(narrow, each))
  }

  var budget = Budget(default_effort)
  expect reach_past(earlier, [], edit budget) == :unreachable
}
