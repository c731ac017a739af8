import random
import ./rules { Condition, Rule }
import ./testing/fixtures { parse_policy }
import ./testing/generators { random_policy, random_verdict }
import ./testing/models { deciding_rule }
import ./testing/small_world { small_world_args, small_world_calls, small_world_numbers }

test "a filter agrees with the rules, with or without its bitmap" (seed: u64, has_bitmap: Bool) {
  var rng = random.new(seed)
  policy = random_policy(edit rng)
  calls = small_world_calls()
  sample = rng.sample(calls, rng.below(30)).map(call => Seen { call, count: rng.between(1, 99) })
  filter = Filter(policy, sample, has_bitmap)
  for call in calls {
    expect filter.decide(call).verdict == deciding_rule(policy, call).verdict
  }
}

test "the bitmap has exactly the low numbers that are always allowed" (seed: u64) {
  var rng = random.new(seed)
  policy = random_policy(edit rng)
  filter = Filter(policy, [])
  for number in small_world_numbers {
    is_allowed = small_world_args().all(args => {
      deciding_rule(policy, Call { number, args }).verdict == :allow
    })

    expect filter.always_allowed.has(number) == (is_allowed and number < 1024)
  }
}

test "a call is in the bitmap if several rules allow it between them" {
  policy = parse_policy("allow 3 if arg0 == 1\nallow 3 4 if arg0 != 1\nlog 5\ndefault kill")
  filter = Filter(policy, [])
  expect filter.always_allowed.count() == 1
  expect filter.decide(Call { number: 3 }) == Decision { verdict: :allow, comparisons: 0 }
}

test "calls in the bitmap don't take the graph's best places" {
  policy = parse_policy("allow 0 10 20 30\nlog 15\ndefault kill")
  logged = Call { number: 15 }
  sample = [Seen { call: Call { number: 0 }, count: 1000 }, Seen { call: logged, count: 10 }]
  expect Filter(policy, sample).decide(logged).comparisons == 1
  expect Filter(policy, sample, has_bitmap: false).decide(Call { number: 0 }).comparisons == 1
}

// The small world has few bits. This uses all of them, and tries calls at the edge of each rule.
test "a filter agrees with rules on wide masks" (seed: u64) {
  var rng = random.new(seed), rules = List<Rule>(), calls = List<Call>()
  masks: List<u64> = [u64.max_value(), rng.next() | 1, rng.next() | (u64(1) << 63), 0xff00]
  for line in 0..20 {
    var call = Call { number: u32(rng.below(3)) }
    conditions = List.filled_by(rng.between(1, 3), _ => {
      arg = u8(rng.below(if line < 10 { 6 } else { 1 }))
      mask = masks[rng.below(masks.size)]
      call.args[arg] = [0, u64.max_value(), rng.next(), rng.next()][rng.below(4)]
      Condition { arg, mask, value: call.args[arg] & mask, is_equal: rng.chance(0.95) }
    })

    verdict = random_verdict(edit rng)
    rules.push(Rule { line, first: call.number, last: call.number, conditions, verdict })
    calls.push(call)
  }

  policy = Policy(rules, :kill, 20)
  filter = Filter(policy, rng.sample(calls, 4).map(call => Seen { call }))
  for call in calls {
    for arg in 0..6 {
      for change in [0, 1, u64.max_value(), u64(1) << rng.below(64)] {
        var near = copy call
        near.args[arg] = near.args[arg] +% change
        rule = deciding_rule(policy, near)
        expect filter.decide(near).verdict == rule.verdict
        expect filter.plan.reach_of(rule.line) == :reachable
      }
    }
  }
}
