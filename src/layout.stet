// Turns each switch into a tree of comparisons in which its busiest arms come first. This is the
// only place where the traffic sample has a say, and it only chooses which comparison to make next.
import ./calls { Call }
import ./graph { Graph, Node, Nodes, keeps_walks, walk }
import ./plan { Plan }
import ./switches { Arm, Field, Switch, Target, arms_rise, outcome }

// How many of the sample's calls took each arm of each of a plan's switches.
pub type Profile { hits: List<List<F64>> }

pub fn Profile.new(plan: Plan) -> Profile {
  Profile { hits: plan.switches.list.map(switch => List.filled(switch.arms.size, 0.0)) }
}

pub fn Profile.record(edit self, plan: Plan, call: Call, count: Int) {
  var target = plan.root
  while target is :step(position) {
    switch = plan.switches.list[position]
    arm = switch.arm_index(call)
    @hits[position][arm] += F64(count)
    target = switch.arms[arm].target
  }
}

pub fn lay_out(plan: Plan, profile: Profile) -> Graph {
  claim every call: Call {
    if plan.verdict_for(call) is some(verdict) { result.verdict_for(call) == verdict }
  }

  var nodes = Nodes(), entries = List<Target>()
  for position, switch in plan.switches.list {
    invariant entries.size == position
    invariant every target: Target, call: Call {
      if outcome(plan.switches.list[..position], target, call) is some(verdict) {
        target.is_before(position) and walk(nodes.list, entry_of(target, entries), call) == verdict
      }
    }

    choices = best_weighing(switch, profile.hits[position], entries)
    entries.push(add_tree(switch.field, choices, edit nodes))
  }

  Graph(nodes, entry_of(plan.root, entries))
}

// `entries` has the node at which each switch begins.
fn entry_of(target: Target, entries: [Target]) -> Target {
  if target is :step(position) { entries[position] } else { target }
}

// An arm whose target is a node, and no longer a switch. Its weight shapes the tree.
data Choice { first: u64, last: u64, target: Target, hits: F64, weight: F64 }

spec fn choices_rise(choices: [Choice]) -> Bool {
  every j in 0..choices.size {
    choices[j].first <= choices[j].last and every i in 0..j { choices[i].last < choices[j].first }
  }
}

// This much more weight is spread evenly, so that calls that the sample missed stay near the top.
const unseen_share = 1.0 / 16.0

// The layout is only a heuristic, so the sample shapes a switch only if that helps its own calls.
fn best_weighing(switch: Switch, hits: [F64], entries: [Target]) -> List<Choice> {
  proved require arms_rise(switch.arms)

  shaped = weigh(switch, hits, entries, is_shaped: true)
  if hits.sum() == 0.0 { return shaped }
  even = weigh(switch, hits, entries, is_shaped: false)
  if sample_cost(shaped) < sample_cost(even) { shaped } else { even }
}

fn weigh(switch: Switch, hits: [F64], entries: [Target], is_shaped: Bool) -> List<Choice> {
  claim result.size == switch.arms.size
  claim every at, arm in switch.arms {
    result[at].first == arm.first
      and result[at].last == arm.last
      and result[at].target == entry_of(arm.target, entries)
  }

  trust = if is_shaped { 1.0 } else { 0.0 }
  base = max(trust * hits.sum(), 1.0) * unseen_share / F64(hits.size)
  var choices = List<Choice>()
  for at, arm in switch.arms {
    Arm { first, last, target } = arm
    weight = base + trust * hits[at]
    choices.push(Choice { first, last, target: entry_of(target, entries), hits: hits[at], weight })
  }

  choices
}

// How many comparisons the sample's calls would make in the tree that add_tree builds.
fn sample_cost(choices: [Choice]) -> F64 {
  proved require choices_rise(choices)

  hits = choices.sum(choice => choice.hits)
  if choices.size < 2 or hits == 0.0 { return 0.0 }
  if value_to_pick_out(choices) is some(at) { return hits + sample_cost(without(choices, at)) }
  split = balanced_split(choices)
  hits + sample_cost(choices[..split]) + sample_cost(choices[split..])
}

// Adds comparisons that choose the target for any value that's in one of the choices.
fn add_tree(field: Field, choices: [Choice], edit nodes: Nodes) -> Target {
  require not choices.is_empty()
  proved require choices_rise(choices)
  claim keeps_walks(old nodes.list, nodes.list)
  claim every choice in choices {
    every call: Call {
      if choice.first <= field.read_from(call) <= choice.last
          and walk(old nodes.list, choice.target, call) is some(verdict) {
        walk(nodes.list, result, call) == verdict
      }
    }
  }

  if choices is [only] { return only.target }
  if value_to_pick_out(choices) is some(at) {
    no = add_tree(field, without(choices, at), edit nodes)
    Choice { first, target, .. } = choices[at]
    return nodes.add(Node { field, relation: :equal, value: first, yes: target, no })
  }

  split = balanced_split(choices)
  no = add_tree(field, choices[split..], edit nodes)
  yes = add_tree(field, choices[..split], edit nodes)
  nodes.add(Node { field, relation: :at_most, value: choices[split - 1].last, yes, no })
}

// In an optimal search tree, a value with 4/9 of the weight is always tested for at once, and one
// with under 1/4 never is.
const dominant_share = 0.4

// A choice of just one value, if a test for that value is better than a split.
fn value_to_pick_out(choices: [Choice]) -> Size? {
  claim if result is some(at) { at < choices.size and choices[at].first == choices[at].last }

  total = choices.sum(choice => choice.weight)
  var heaviest = 0
  for at, choice in choices {
    if choice.weight > choices[heaviest].weight { heaviest = at }
  }

  top = choices[heaviest]
  if top.first == top.last and top.weight >= total * dominant_share { return heaviest }

  // A value inside a range takes one test, where splitting takes two. That wins for a single value,
  // and for two unless a split would settle most of the traffic at once.
  if choices.size > 5 or (choices.size > 3 and top.weight > total / 2.0) { return none }
  for at in 1..choices.size - 1 {
    is_single = choices[at].first == choices[at].last
    if is_single and choices[at - 1].target == choices[at + 1].target { return at }
  }

  none
}

// Once a value has been ruled out, the choices on either side of it may join up.
fn without(choices: [Choice], at: Size) -> List<Choice> {
  proved require choices_rise(choices)
  claim choices_rise(result)
  claim every i, choice in choices {
    i == at or any kept in result {
      kept.first <= choice.first and choice.last <= kept.last and kept.target == choice.target
    }
  }

  var rest = copy choices
  _ = rest.remove(at)
  if 0 < at < rest.size and rest[at - 1].target == rest[at].target {
    after = rest.remove(at)
    rest[at - 1].last = after.last
    rest[at - 1].hits += after.hits
    rest[at - 1].weight += after.weight
  }

  rest
}

// How many choices to put on the lower side, for the two sides' weights to be closest.
fn balanced_split(choices: [Choice]) -> Size {
  require choices.size >= 2
  claim 0 < result < choices.size

  half = choices.sum(choice => choice.weight) / 2.0
  var split = 1, below = choices[0].weight
  while split < choices.size - 1 and below + choices[split].weight / 2.0 < half {
    below += choices[split].weight
    split += 1
  }

  split
}
