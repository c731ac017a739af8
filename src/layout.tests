import random
import ./rules { Policy }
import ./testing/fixtures { parse_policy }
import ./testing/generators { random_policy }
import ./testing/models { deciding_rule }
import ./testing/small_world { small_world_calls }

fn graph_for(policy: Policy, sample: [(Call, Int)]) -> Graph {
  plan = Plan(policy)
  var profile = Profile(plan)
  for (call, count) in sample { profile.record(plan, call, count) }
  lay_out(plan, profile)
}

test "the graph agrees with the rules, whatever the sample" (seed: u64) {
  var rng = random.new(seed)
  policy = random_policy(edit rng)
  calls = small_world_calls()
  sample = List.filled_by(rng.below(12), _ => (calls[rng.below(calls.size)], 1 << rng.below(63)))
  graph = graph_for(policy, sample)
  depth = graph.depth()
  for call in calls {
    decision = graph.decide(call)
    expect decision.verdict == deciding_rule(policy, call).verdict
    expect decision.comparisons <= depth
  }
}

// Gives each of the calls from 0 to 255 a verdict of its own.
fn distinct_calls() -> Policy {
  parse_policy(List.filled_by(256, n => "errno {n + 1} {n}\n").join("") + "default kill")
}

test "with no sample, the graph is a balanced search" {
  graph = graph_for(distinct_calls(), [])
  expect graph.nodes.size == 256 and graph.depth() == 9
}

test "the commonest call takes one comparison, and the next takes two" (a: u8, b: u8) {
  first = Call { number: a }
  second = Call { number: b }
  graph = graph_for(distinct_calls(), [(second, 300), (first, 700)])
  expect graph.decide(first).comparisons == 1
  expect a == b or graph.decide(second).comparisons == 2
}

test "the commonest argument comes first too" (request: u8) {
  rules = List.filled_by(256, n => "errno {n + 1} any if arg1 == {n}\n").join("")
  call = Call { number: 16, args: [0, request, 0, 0, 0, 0] }
  graph = graph_for(parse_policy(rules + "default kill"), [(call, 5)])
  expect graph.decide(call).comparisons == 1
}

test "a list of != is searched just as the same values on lines of their own are" (seed: u64) {
  var rng = random.new(seed)
  mask = [u64.max_value(), 0xffff_ffff, 0x1f, rng.next() | 1][rng.below(4)]
  values = List.filled_by(rng.between(1, 40), _ => (rng.next() >> rng.below(64)) & mask)
  list = values.map(value => "arg1 & {mask} != {value}").join(" and ")
  lines = values.map(value => "allow 16 if arg1 & {mask} == {value}\n").join("")
  calls = values
    .flat_map(value => [value -% 1, value, value | ~mask, value +% 1])
    .map(arg => Call { number: 16, args: [0, arg, 0, 0, 0, 0] })
  sample = rng.sample(calls, rng.below(10)).map(call => (call, 1 << rng.below(12)))

  as_list = graph_for(parse_policy("kill 16 if {list}\ndefault allow"), sample)
  as_lines = graph_for(parse_policy("{lines}kill 16\ndefault allow"), sample)
  for call in calls { expect as_list.decide(call) == as_lines.decide(call) }
}

test "conditions on different bits keep their order, and end a list of !=" {
  other = each("arg2 != 5", "arg1 & 0xff != 5", "arg1 & 0xff == 0")
  policy = parse_policy(
    "kill any if arg1 != 1 and arg1 != 3 and {other} and arg1 != 256 and arg1 != 512\ndefault allow"
  )
  for (value, comparisons) in [(3, 1), (512, 3)] {
    call = Call { number: 16, args: [0, u64(value), 0, 0, 0, 0] }
    expect graph_for(policy, [(call, 9)]).decide(call).comparisons == comparisons
  }
}

test "a lopsided sample leaves no call far from the top" {
  graph = graph_for(distinct_calls(), List.filled_by(63, n => (Call { number: u32(n) }, 1 << n)))
  expect graph.depth() <= 14
}

// No tree of yes-or-no questions can beat the entropy.
test "the average is within two comparisons of the sample's entropy" (seed: u64) {
  var rng = random.new(seed)
  sample = List.filled_by(256, n => (Call { number: u32(n) }, 1 + 1_000_000 / rng.between(1, 999)))
  graph = graph_for(distinct_calls(), sample)
  total = F64(sample.sum(((_, count)) => count))
  var entropy = 0.0, average = 0.0
  for (call, count) in sample {
    share = F64(count) / total
    entropy -= share * share.log2()
    average += share * F64(graph.decide(call).comparisons)
  }

  expect average <= entropy + 2.0
}

test "a lone call number takes one node, and two take two" {
  expect graph_for(parse_policy("allow 7\ndefault kill"), []).nodes.size == 1
  expect graph_for(parse_policy("allow 7 20\ndefault kill"), []).nodes.size == 2
}

test "a common value isn't tested for if one test would settle every call" {
  policy = parse_policy("kill any if arg0 == 1\ndefault allow")
  commonest = Call { number: 41 }
  other = Call { number: 41, args: [2, 0, 0, 0, 0, 0] }
  graph = graph_for(policy, [(commonest, 55), (other, 45)])
  expect graph.decide(commonest).comparisons == 1 and graph.decide(other).comparisons == 1
  expect graph_for(policy, [(commonest, 1)]).nodes.size == 1
}

fn total_comparisons(graph: Graph, sample: [(Call, Int)]) -> Int {
  sample.sum(((call, count)) => count * graph.decide(call).comparisons)
}

// This holds for each switch. It could fail for a whole graph in which two different switches come
// out as the same nodes only when there's no sample, but that takes a contrived policy.
test "a sample doesn't make its own traffic slower than no sample would" (seed: u64) {
  var rng = random.new(seed)
  policy = random_policy(edit rng)
  calls = small_world_calls()
  unshaped = graph_for(policy, [])
  for _ in 0..20 {
    sample =
      rng.sample(calls, rng.between(1, 30)).map(call => (call, rng.between(1, 1 << rng.below(12))))
    expect total_comparisons(graph_for(policy, sample), sample)
      <= total_comparisons(unshaped, sample)
  }
}
