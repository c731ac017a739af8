// A policy that's been built: its graph, and a bitmap of the calls that can skip the graph.
import ./bitmap { Bitmap, bitmap_size }
import ./calls { Call, Verdict }
import ./graph { Decision, Graph }
import ./layout { Profile, lay_out }
import ./plan { Plan }
import ./rules { Policy, Rule, first_match, idle_entries_can_be_deleted }
import ./sample { Seen }

pub type Filter {
  pub readonly policy: Policy,
  pub readonly plan: Plan,
  pub readonly graph: Graph,
  pub readonly always_allowed: Bitmap,
}
  claim every call: Call {
    @graph.verdict_for(call) is some(verdict)
      and if @always_allowed.has(call.number) { verdict is :allow }
  }

  // The policy that it keeps is the one that it enforces.
  claim every call: Call {
    first_match(@policy.rules, call)?.verdict == @graph.verdict_for(call)
  }

pub spec fn Filter.verdict_for(self, call: Call) -> Verdict { @graph.verdict_for(call) else :kill }

pub fn Filter.new(take policy: Policy, sample: [Seen], has_bitmap: Bool = true) -> Filter {
  // Whatever the sample, a call gets the verdict of the first rule that it matches, and that rule's
  // line is never reported as unreachable, as a whole or for any range that has the call's number.
  claim every call: Call {
    first_match((old policy).rules, call) is some(rule)
      and result.verdict_for(call) == rule.verdict
      and every first: u32, last: u32 {
        if first <= call.number <= last {
          result.plan.reach_of(rule.line, first, last) is not :unreachable
        }
      }
  }

  plan = Plan(policy)
  always_allowed = if has_bitmap { bitmap_for(plan) } else { Bitmap() }

  // Calls that the bitmap answers never enter the graph, so its best places go to the others.
  var profile = Profile(plan)
  for seen in sample {
    if not always_allowed.has(seen.call.number) { profile.record(plan, seen.call, seen.count) }
  }

  graph = lay_out(plan, profile)
  Filter { policy, plan, graph, always_allowed }
}

// Any entries that are found unreachable, by themselves or with their whole line, can be deleted
// all at once, and the same rule still decides each call.
pub proof fn unreachable_entries_can_be_deleted(
  policy: Policy,
  sample: [Seen],
  has_bitmap: Bool,
  deleted: [Rule],
  call: Call,
) {
  claim if Filter.new(policy, sample, has_bitmap) returns filter and every entry in deleted {
    filter.plan.reach_of(entry.line) is :unreachable
      or filter.plan.reach_of(entry.line, entry.first, entry.last) is :unreachable
  } {
    first_match(policy.rules.filter(rule => not deleted.has(rule)), call)
      == first_match(policy.rules, call)
  }

  idle_entries_can_be_deleted(policy.rules, deleted, call)
}

pub fn Filter.decide(self, call: Call) -> Decision {
  claim result.verdict == @verdict_for(call)

  if @always_allowed.has(call.number) { return Decision { verdict: :allow, comparisons: 0 } }
  @graph.decide(call)
}

fn bitmap_for(plan: Plan) -> Bitmap {
  claim every call: Call {
    if result.has(call.number) and plan.verdict_for(call) is some(verdict) { verdict is :allow }
  }

  var bitmap = Bitmap()
  for number in 0..bitmap_size {
    if plan.always_allows(u32(number)) { bitmap.add(u32(number)) }
  }

  bitmap
}
