import random
import ./fixtures { deciding_rule, parse_policy, random_policy, small_world_args }
import ./fixtures { small_world_calls, small_world_numbers }

test "a filter agrees with the rules, with or without its bitmap" (seed: u64, has_bitmap: Bool) {
  var rng = random.new(seed)
  policy = random_policy(edit rng)
  calls = small_world_calls()
  sample = rng.sample(calls, rng.below(30)).map(call => Seen { call, count: rng.between(1, 99) })
  filter = Filter(policy, sample, has_bitmap)
  for call in calls {
    expect filter.decide(call).verdict == deciding_rule(policy, call).verdict
  }
}

test "the bitmap has exactly the low numbers that are always allowed" (seed: u64) {
  var rng = random.new(seed)
  policy = random_policy(edit rng)
  filter = Filter(policy, [])
  for number in small_world_numbers {
    is_allowed = small_world_args().all(args => {
      deciding_rule(policy, Call { number, args }).verdict == :allow
    })

    expect filter.always_allowed.has(number) == (is_allowed and number < 1024)
  }
}

test "a call is in the bitmap if several rules allow it between them" {
  policy = parse_policy("allow 3 if arg0 == 1\nallow 3 4 if arg0 != 1\nlog 5\ndefault kill")
  filter = Filter(policy, [])
  expect filter.always_allowed.count() == 1
  expect filter.decide(Call { number: 3 }) == Decision { verdict: :allow, comparisons: 0 }
}

test "calls in the bitmap don't take the graph's best places" {
  policy = parse_policy("allow 0 10 20 30\nlog 15\ndefault kill")
  logged = Call { number: 15 }
  sample = [Seen { call: Call { number: 0 }, count: 1000 }, Seen { call: logged, count: 10 }]
  expect Filter(policy, sample).decide(logged).comparisons == 1
  expect Filter(policy, sample, has_bitmap: false).decide(Call { number: 0 }).comparisons == 1
}
