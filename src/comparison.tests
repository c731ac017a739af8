import random
import ./rules { Rule }
import ./testing/fixtures { default_rule, parse_policy, pigeonhole_policy, without_default }
import ./testing/generators {
  calls_near_rules, random_edit, random_policy, random_wide_policy, with_more_entries,
}
import ./testing/models { plain_change }
import ./testing/small_world { small_world_calls, small_world_numbers }

fn drawn_policies(edit rng: random.Rng, is_crowded: Bool) -> (Policy, Policy) {
  drawn = random_policy(edit rng, is_crowded)
  before = with_more_entries(edit rng, drawn)
  (before, random_edit(edit rng, before))
}

// The three rules that must always hold, as far as these calls can show.
fn expect_trustworthy(comparison: Comparison, before: Policy, after: Policy, calls: [Call]) {
  for call in calls {
    change = plain_change(before, after, call) else continue
    if change.kind() is :looser { expect not comparison.passes() }
    if comparison.unsettled.has_any(call.number, call.number) { continue }
    extent = comparison.changes.get(change) else panic("a change is missing for {call}")
    expect extent.numbers.has_any(call.number, call.number)
    expect (extent.example.number, extent.example.args[..]) <= (call.number, call.args[..])
  }

  for change, extent in comparison.changes {
    expect plain_change(before, after, extent.example) == change
  }
}

test "the changes are those that trying every call finds, unless the search gives up" (
  seed: u64,
  is_crowded: Bool,
  is_hurried: Bool,
) {
  var rng = random.new(seed)
  (before, after) = drawn_policies(edit rng, is_crowded)
  comparison = Comparison(before, after, if is_hurried { rng.below(30) } else { default_effort })
  calls = small_world_calls()
  expect is_hurried or comparison.unsettled.is_empty()
  expect_trustworthy(comparison, before, after, calls)

  real = Set.of(calls.filter_map(call => (try plain_change(before, after, call), call.number)))
  for change, extent in comparison.changes {
    for number in small_world_numbers {
      if extent.numbers.has_any(number, number) { expect real.has((change, number)) }
    }
  }
}

test "policies that use the whole format are compared too" (seed: u64) {
  var rng = random.new(seed)
  before = random_wide_policy(edit rng)
  after = if rng.chance(0.5) { random_wide_policy(edit rng) } else { random_edit(edit rng, before) }
  comparison = Comparison(before, after)
  expect comparison.unsettled.is_empty()
  calls = calls_near_rules(edit rng, before) + calls_near_rules(edit rng, after)
  expect_trustworthy(comparison, before, after, calls)
}

test "a number whose rules are the same in both policies needs no search" (
  seed: u64,
  is_crowded: Bool,
) {
  var rng = random.new(seed), rules = List<Rule>()
  (before, other) = drawn_policies(edit rng, is_crowded)

  // Number 63 keeps its rules, on other lines and among rules for the numbers on each side.
  for rule in without_default(before) {
    stranger = other.rules[rng.below(other.rules.size)]
    number: u32 = if rng.chance(0.5) { 62 } else { 64 }
    rules.push(Rule { ..stranger, line: rules.size, first: number, last: number })
    if not rule.covers(63, 63) { continue }
    var conditions = copy rule.conditions
    rng.shuffle(edit conditions)
    rules.push(Rule { ..rule, line: rules.size, first: 63, conditions })
  }

  after = Policy(rules, default_rule(before).verdict, rules.size)
  expect not Comparison(before, after, effort: 0).unsettled.has_any(63, 63)
}

test "a comparison that isn't settled doesn't pass, even with no changes" {
  hard = pigeonhole_policy(4)
  before = parse_policy(hard)
  after = parse_policy(hard.replace("allow", "log"))
  expect Comparison(before, after).passes()

  hurried = Comparison(before, after, effort: 100)
  expect hurried.changes.is_empty() and not hurried.passes()
}

test "a search for one looser call passes over other changes, and stops at the first" {
  before = parse_policy("allow 1\nerrno 1 2\nkill 3 if arg0 == 7\nkill 3 4\ndefault trap")
  after = parse_policy("log 1 3 4\nerrno 2 2\ndefault trap")
  expect Comparison(before, after).changes.size == 4

  comparison = Comparison(before, after, goal: :one_looser_call)
  expect comparison.changes.map((change, _) => change.before.line) == [3]
  expect "{comparison.unsettled}" == "3-4294967295"
}
