// A policy that's been built: its graph, and a bitmap of the calls that can skip the graph.
import ./bitmap { Bitmap, bitmap_size }
import ./calls { Call }
import ./graph { Decision, Graph }
import ./layout { Profile, lay_out }
import ./plan { Plan }
import ./rules { Policy }
import ./sample { Seen }

pub type Filter {
  pub readonly plan: Plan,
  pub readonly graph: Graph,
  pub readonly always_allowed: Bitmap,
}

pub fn Filter.new(policy: Policy, sample: [Seen], has_bitmap: Bool = true) -> Filter {
  plan = Plan(policy)
  always_allowed = if has_bitmap { bitmap_for(plan) } else { Bitmap() }

  // Calls that the bitmap answers never enter the graph, so its best places go to the others.
  var profile = Profile(plan)
  for seen in sample {
    if not always_allowed.has(seen.call.number) { profile.record(plan, seen.call, seen.count) }
  }

  graph = lay_out(plan, profile)
  Filter { plan, graph, always_allowed }
}

pub fn Filter.decide(self, call: Call) -> Decision {
  if @always_allowed.has(call.number) { return Decision { verdict: :allow, comparisons: 0 } }
  @graph.decide(call)
}

fn bitmap_for(plan: Plan) -> Bitmap {
  var bitmap = Bitmap()
  for number in 0..bitmap_size {
    if plan.always_allows(u32(number)) { bitmap.add(u32(number)) }
  }

  bitmap
}
