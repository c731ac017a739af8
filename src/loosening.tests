import random
import ./calls { Verdict }
import ./rules { Rule }
import ./testing/fixtures { default_rule, parse_policy, pigeonhole_policy, without_default }
import ./testing/generators {
  calls_near_rules, edit_value_list, random_conditions, random_edit, random_policy,
  random_value_list, random_verdict, random_wide_policy,
}
import ./testing/models { deciding_rule, plain_loosens }
import ./testing/small_world { value_list_args }

fn is_looser_for(before: Policy, after: Policy, call: Call) -> Bool {
  deciding_rule(after, call).verdict.strictness() < deciding_rule(before, call).verdict.strictness()
}

fn with_rules(policy: Policy, rules: List<Rule>, default_verdict: Verdict) -> Policy {
  Policy(rules, default_verdict, policy.rules.size)
}

test "a looser call is found exactly when there is one, unless the search gives up" (
  seed: u64,
  is_crowded: Bool,
  is_hurried: Bool,
) {
  var rng = random.new(seed)
  before = random_policy(edit rng, is_crowded)
  after = random_edit(edit rng, before)
  match find_loosening(before, after, if is_hurried { rng.below(30) } else { default_effort }) {
    :found(call) => expect is_looser_for(before, after, call)
    :absent => expect not plain_loosens(before, after)
    :gave_up => expect is_hurried
  }
}

test "dividing a long list of values loses no looser call" (seed: u64) {
  var rng = random.new(seed)
  before = random_value_list(edit rng)

  // Sorting the rules tightens the list, and then dropping one may or may not loosen it.
  var rules = without_default(before).sorted_by(rule => -rule.verdict.strictness())
  _ = rules.remove(rng.below(rules.size))
  sorted = with_rules(before, rules, default_rule(before).verdict)
  for after in [sorted, edit_value_list(edit rng, before)] {
    match find_loosening(before, after) {
      :found(call) => expect is_looser_for(before, after, call)
      :absent => expect not value_list_args()
        .any(args => is_looser_for(before, after, Call { number: 1, args }))
      :gave_up => panic("the search gave up")
    }
  }
}

test "a policy whose rules are each split in two is looser only if a half is lost" (seed: u64) {
  var rng = random.new(seed), halves = List<Rule>()
  whole = random_policy(edit rng)
  for rule in without_default(whole) {
    fact = random_conditions(edit rng, 1)[0]
    for half in [fact, fact.negated()] {
      if rng.chance(0.97) {
        halves.push(Rule { ..rule, conditions: rule.conditions + [half] })
      }
    }
  }

  split = with_rules(whole, halves, default_rule(whole).verdict)
  for (before, after) in [(whole, split), (split, whole)] {
    expect (find_loosening(before, after) is :absent) == not plain_loosens(before, after)
  }
}

test "it agrees with compare on policies that use the whole format" (seed: u64) {
  var rng = random.new(seed)
  before = random_wide_policy(edit rng)
  after = random_edit(edit rng, before)
  comparison = Comparison(before, after)
  loosening = find_loosening(before, after)
  expect (loosening is :absent) == comparison.passes()
  expect (loosening is :found(_)) == comparison.finds_looser()

  // The two share their search, so the answer is also tried against the rules.
  if loosening is :found(call) {
    expect is_looser_for(before, after, call)
  } else {
    calls = calls_near_rules(edit rng, before) + calls_near_rules(edit rng, after)
    expect not calls.any(call => is_looser_for(before, after, call))
  }
}

test "the usual ways to tighten a policy need no search" (seed: u64, is_crowded: Bool) {
  var rng = random.new(seed)
  before = random_policy(edit rng, is_crowded)
  rules = without_default(before)
  fallback = default_rule(before).verdict
  other = random_verdict(edit rng)
  raised = if other.strictness() > fallback.strictness() { other } else { fallback }
  kills = without_default(random_policy(edit rng)).map(rule => Rule { ..rule, verdict: :kill })
  kill_any = Rule { ..default_rule(before), verdict: :kill }

  for after in [
    with_rules(before, kills, :kill),
    with_rules(before, kills + [kill_any], :kill),
    with_rules(before, rules, raised),
    with_rules(before, kills + rules, raised),
    with_rules(before, rules.filter(rule => rule.verdict is not :allow), raised),
    with_rules(before, rules.sorted_by(rule => rule.verdict is not :kill), raised),
  ] {
    expect find_loosening(before, after, effort: 0) is :absent
  }
}

test "a looser call is found past a number that's too hard to settle" {
  hard = pigeonhole_policy(4)
  before = parse_policy(hard.replace("allow", "log"))
  expect find_loosening(before, parse_policy(hard)) is :absent
  expect find_loosening(before, parse_policy(hard), effort: 100) is :gave_up
  expect find_loosening(before, parse_policy("log 2\n{hard}"), effort: 100)
    == :found(Call { number: 2 })
}
