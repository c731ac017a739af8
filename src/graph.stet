// The decision graph that's run on each call. A node makes one comparison, and equal nodes are
// stored once.
import ./calls { Call, Verdict }
import ./switches { Field, Target }

pub type Relation = equal | at_most

pub data Node { field: Field, relation: Relation, value: u64, yes: Target, no: Target }

pub fn Node.next(self, call: Call) -> Target {
  actual = @field.read_from(call)
  holds = match @relation {
    :equal => actual == @value
    :at_most => actual <= @value
  }

  if holds { @yes } else { @no }
}

// The verdict that a call reaches from a target, or none if it meets a dead end.
pub spec fn walk(nodes: [Node], target: Target, call: Call) -> Verdict? {
  decreases nodes.size

  match target {
    :verdict(verdict) => verdict
    :step(position) => {
      node = try nodes.get(position)
      walk(nodes[..position], node.next(call), call)
    }
  }
}

// Whether every target that led to a verdict before still leads to it.
pub spec fn keeps_walks(before: [Node], now: [Node]) -> Bool {
  every target: Target, call: Call {
    if walk(before, target, call) is some(verdict) { walk(now, target, call) == verdict }
  }
}

// A node leads only to those before it.
pub type Nodes { pub readonly list: List<Node> = [], positions: Map<Node, u32> = Map() }
  claim every node, position in @positions { position < @list.size and @list[position] == node }
  claim every position, node in @list {
    node.yes.is_before(position) and node.no.is_before(position)
  }

pub fn Nodes.new() -> Nodes { Nodes {} }

pub fn Nodes.add(edit self, node: Node) -> Target {
  require node.yes.is_before(@list.size), node.no.is_before(@list.size)
  claim keeps_walks(old @list, @list)
  claim every call: Call {
    walk(@list, result, call) == walk(old @list, node.next(call), call)
  }

  if node.yes == node.no { return node.yes }
  if @positions.get(node) is some(position) { return :step(position) }

  position = u32(@list.size)
  @positions[node] = position
  @list.push(node)
  :step(position)
}

pub data Decision { verdict: Verdict, comparisons: Int }

pub type Graph { pub readonly nodes: List<Node>, pub readonly root: Target }

pub fn Graph.new(take nodes: Nodes, root: Target) -> Graph {
  Graph { nodes: take nodes.list, root }
}

pub spec fn Graph.verdict_for(self, call: Call) -> Verdict? { walk(@nodes, @root, call) }

pub fn Graph.decide(self, call: Call) -> Decision {
  claim if @verdict_for(call) is some(verdict) { result.verdict == verdict }

  var target = @root, comparisons = 0
  loop {
    invariant if @verdict_for(call) is some(verdict) { walk(@nodes, target, call) == verdict }

    match target {
      :verdict(verdict) => return Decision { verdict, comparisons }
      :step(position) => target = @nodes[position].next(call)
    }

    comparisons += 1
  }
}

// The number of comparisons on the longest path, which no call can exceed.
pub fn Graph.depth(self) -> Int {
  var depths = List<Int>()
  for node in @nodes {
    depths.push(1 + max(depth_at(depths, node.yes), depth_at(depths, node.no)))
  }

  depth_at(depths, @root)
}

fn depth_at(depths: [Int], target: Target) -> Int {
  if target is :step(position) { depths[position] } else { 0 }
}
