import random
import ./reach { default_effort }
import ./testing/fixtures { parse_policy, pigeonhole_policy }
import ./testing/generators { random_conditions }
import ./testing/models { meets }
import ./testing/small_world { small_world_args }

// The least arguments that reach the last rule before the default.
fn least_of_last(text: Str, effort: Size = default_effort) -> Least {
  var solver = Solver(effort)
  rules = parse_policy(text).rules
  at = rules.size - 2
  solver.least_past(rules[..at], [], rules[at].conditions)
}

fn least_of(rules: [Text]) -> Least { least_of_last(rules.join("\n") + "\ndefault kill") }

test "an earlier argument counts for more than all the later ones" {
  expect least_of(["log 1 if arg0 == 0 and arg5 & 0x100 == 0", "allow 1"])
    == :found([0, 0, 0, 0, 0, 0x100])
  expect least_of(["log 1 if arg5 != 7", "log 1 if arg0 == 0 and arg5 == 7", "allow 1"])
    == :found([1, 0, 0, 0, 0, 7])
}

test "the search reaches both ends of the row of bits" {
  expect least_of(["allow 1 if arg0 & {u64(1) << 63} != 0 and arg5 != 0"])
    == :found([u64(1) << 63, 0, 0, 0, 0, 1])
  expect least_of(List.filled_by(6, arg => "log 1 if arg{arg} != {all_bits}") + ["allow 1"])
    == :found([all_bits; 6])
}

test "the first gap in a long list of values is found" {
  taken = List.filled_by(700, n => "log 1 if arg2 == {if n == 555 { 9000 } else { n }}")
  expect least_of(taken + ["allow 1"]) == :found([0, 0, 555, 0, 0, 0])
}

test "a rule that contradicts itself has no example" {
  expect least_of(["allow 1 if arg0 == 1 and arg0 == 2"]) == :absent
  expect least_of(["allow 1 if arg0 & 1 != 0 and arg0 & 1 != 1"]) == :absent
}

test "a search that runs out of effort says so" {
  expect least_of_last(pigeonhole_policy(4)) == :absent
  expect least_of_last(pigeonhole_policy(4), effort: 100) == :gave_up
}

test "the example is the first that trying all arguments in order finds" (seed: u64) {
  var rng = random.new(seed), earlier = List<Rule>(), solver = Solver(default_effort)
  in_order = small_world_args().sorted_by(args => (args[0], args[5]))
  for line in 0..16 {
    conditions = random_conditions(edit rng, rng.between(0, 3))
    first = in_order.first_where(args => {
      meets(conditions, args) and not earlier.any(rule => meets(rule.conditions, args))
    })

    expected: Least = if first is some(args) { :found(args) } else { :absent }
    cut = rng.between(0, earlier.size)
    expect solver.least_past(earlier[..cut], earlier[cut..], conditions) == expected

    var hurried = Solver(rng.below(30))
    hurried_least = hurried.least_past(earlier[..cut], earlier[cut..], conditions)
    expect hurried_least == expected or hurried_least == :gave_up

    blocked = random_conditions(edit rng, rng.between(1, 3))
    earlier.push(Rule { line, first: 1, last: 1, conditions: blocked, verdict: :log })
  }
}
