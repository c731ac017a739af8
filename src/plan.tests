import random
import ./calls { Call, Verdict }
import ./testing/fixtures { parse_policy }
import ./testing/generators { random_policy, with_more_entries }
import ./testing/models { deciding_rule, hidden_entries }
import ./testing/small_world { small_world_calls }

fn Plan.follow(self, call: Call) -> Verdict {
  var target = @root
  loop {
    match target {
      :verdict(verdict) => return verdict
      :step(at) => {
        switch = @switches.list[at]
        arm = switch.arms[switch.arm_index(call)]
        expect arm.first <= switch.field.read_from(call) <= arm.last
        target = arm.target
      }
    }
  }
}

test "the switches agree with the rules, even if the search gives up" (
  seed: u64,
  is_lazy: Bool,
  is_crowded: Bool,
) {
  var rng = random.new(seed)
  policy = random_policy(edit rng, is_crowded)
  plan = Plan(policy, if is_lazy { rng.below(8) } else { default_effort })
  for call in small_world_calls() {
    expect plan.follow(call) == deciding_rule(policy, call).verdict
  }
}

test "a line is unreachable exactly when it decides no call" (seed: u64, is_crowded: Bool) {
  var rng = random.new(seed)
  policy = random_policy(edit rng, is_crowded)
  plan = Plan(policy)
  hurried = Plan(policy, rng.below(8))
  deciding = Set.of(small_world_calls().map(call => deciding_rule(policy, call).line))
  for rule in policy.rules {
    expected: Reach = if deciding.has(rule.line) { :reachable } else { :unreachable }
    expect plan.reach_of(rule.line) == expected
    expect hurried.reach_of(rule.line) == expected or hurried.reach_of(rule.line) == :undecided
  }
}

test "an entry is unreachable exactly when its line decides no call in it" (
  seed: u64,
  is_crowded: Bool,
) {
  var rng = random.new(seed)
  drawn = random_policy(edit rng, is_crowded)
  policy = with_more_entries(edit rng, drawn)
  plan = Plan(policy)
  hurried = Plan(policy, rng.below(8))
  hidden = hidden_entries(policy)
  for rule in policy.rules {
    expected: Reach = if hidden.has(rule) { :unreachable } else { :reachable }
    expect plan.reach_of(rule.line, rule.first, rule.last) == expected
    hurried_reach = hurried.reach_of(rule.line, rule.first, rule.last)
    expect hurried_reach == expected or hurried_reach == :undecided
  }
}

fn switch_count(lines: [Str]) -> Int { Plan(parse_policy(lines.join("\n"))).switches.list.size }

test "calls with the same conditions share their switches" {
  expect switch_count(["allow 1 5 if arg2 & 4 == 0", "allow 9 if arg2 & 4 == 0", "default kill"])
    == 2
}

test "rules on the same bits become one switch" {
  expect switch_count(["allow any if arg1 == 9", "log any if arg1 == 3", "default kill"]) == 1
}

test "tests that make no difference are left out" {
  expect switch_count(["allow any if arg0 == 1", "allow any if arg0 != 1", "default kill"]) == 0
}

test "rules on unrelated bits don't multiply the graph" {
  var text = ""
  for bit in 0..60 {
    text.add("errno {bit + 1} any if arg0 & {1 << bit} != 0 and arg1 & {1 << bit} != 0\n")
  }

  expect switch_count([text, "default allow"]) == 120
}
