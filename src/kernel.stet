// A simulated kernel. Its processes inherit filters and may add more. Nothing takes one away,
// except to put one that's at least as strict in its place.
import ./bitmap { Bitmap }
import ./calls { Call, Verdict }
import ./changes { is_lockdown, is_milder }
import ./filter { Filter }
import ./graph { Decision }
import ./loosening { find_loosening }

pub type FilterId = index of Kernel.filters
pub type Pid = index of Kernel.processes

pub type State = running | exited | killed

// Why a replacement was turned down. It's `unsettled` if the search couldn't tell whether it's
// looser.
pub type Objection = lacks_old | has_new | looser | unsettled

pub type Process {
  pub readonly state: State = :running,
  // oldest first, and a replacement is as old as its place
  pub readonly filters: List<FilterId> = [],

  // The calls that are in every one of those filters' bitmaps.
  always_allowed: Bitmap = Bitmap.full(),
}

// Processes share the filters, so a fork copies no graph.
pub type Kernel {
  pub readonly filters: List<Filter> = [],
  pub readonly processes: List<Process> = [],

  // What `judge` said of an outgoing and an incoming filter. Many processes make the same revision.
  judgments: Map<(FilterId, FilterId), Objection?> = Map(),
}
  // A process's bitmap has only calls that all of its filters allow.
  claim every process in @processes {
    every id in process.filters {
      Int(id) < @filters.size and every call: Call {
        if process.always_allowed.has(call.number) { @filters[id].verdict_for(call) is :allow }
      }
    }
  }

  claim every (outgoing, incoming), objection in @judgments {
    Int(outgoing) < @filters.size
      and Int(incoming) < @filters.size
      and is_fair(objection, @filters[outgoing], @filters[incoming])
  }

  // No filter is ever changed, or shed by a process, and a process that has ended stays ended.
  claim every method {
    (old @filters).size <= @filters.size
      and (old @processes).size <= @processes.size
      and every at, filter in old @filters { identical(@filters[at], filter) }
      and every at, process in old @processes {
        upholds(@filters, @processes[at].filters, process.filters)
          and (process.state is :running or @processes[at].state == process.state)
      }
  }

pub spec fn is_as_strict(now: Filter, was: Filter) -> Bool {
  every call: Call { not is_milder(now.verdict_for(call), was.verdict_for(call)) }
}

// Whether this is true of the two filters. A search may give up, but never on a lockdown.
spec fn is_fair(objection: Objection?, outgoing: Filter, incoming: Filter) -> Bool {
  match objection {
    none => is_as_strict(incoming, outgoing)
    some(:looser) => not is_as_strict(incoming, outgoing)
    some(:unsettled) => not is_lockdown(outgoing.policy.rules, incoming.policy.rules)
    else => false
  }
}

// Whether each filter that a process had is still in its place, or else one that's as strict is.
pub spec fn upholds(filters: [Filter], now: [FilterId], before: [FilterId]) -> Bool {
  before.size <= now.size and every at, id in before {
    now[at] == id or is_as_strict(filters[Int(now[at])], filters[Int(id)])
  }
}

// What each of a process's filters says about a call.
pub spec fn Kernel.verdicts(self, pid: Pid, call: Call) -> [Verdict] {
  @processes[pid].filters.map(id => @filters[id].verdict_for(call))
}

// The verdict that wins, given each filter's from the oldest to the newest. This spells the order
// out, and mustn't use the code's `strictness`, or a slip there would be in the claims too.
pub spec fn strictest_of(verdicts: [Verdict]) -> Verdict {
  if verdicts.has(:kill) { return :kill }
  if verdicts.has(:trap) { return :trap }
  if verdicts.first_where(verdict => verdict is :errno(_)) is some(oldest) { return oldest }
  if verdicts.has(:log) { :log } else { :allow }
}

// Whatever filters a process or its children add, a verdict stays as it is or gets stricter, and an
// errno never turns into another.
pub proof fn newer_filters_never_loosen(older: [Verdict], newer: [Verdict]) {
  spec before = strictest_of(older)
  spec after = strictest_of(older + newer)
  claim after == before or match before {
    :allow => true
    :log => after is :errno(_) | :trap | :kill
    :errno(_) => after is :trap | :kill
    :trap => after is :kill
    :kill => false
  }
}

// Whether all that has changed since `before` is this one process.
spec fn Kernel.changed_only(self, pid: Pid, before: Kernel) -> Bool {
  identical(@filters, before.filters)
    and @processes.size == before.processes.size
    and every at, process in before.processes { at == Int(pid) or @processes[at] == process }
}

// Whether all that has changed since `before` is that there's a new process, which is running.
spec fn Kernel.added_only(self, pid: Pid, before: Kernel) -> Bool {
  identical(@filters, before.filters)
    and Int(pid) == before.processes.size
    and @processes.size == before.processes.size + 1
    and before.processes.is_prefix_of(@processes)
    and @processes[pid].state is :running
}

pub fn Kernel.new() -> Kernel { Kernel {} }

pub fn Kernel.load(edit self, take filter: Filter) -> FilterId {
  claim Int(result) == (old @filters).size and identical(@filters[result], old filter)
  claim @processes == old @processes

  @filters.push(filter)
  FilterId.at(@filters, @filters.size - 1)
}

pub fn Kernel.is_running(self, pid: Pid) -> Bool { @processes[pid].state is :running }

// Starts a process that has no parent, and so no filters.
pub fn Kernel.start(edit self) -> Pid {
  claim @added_only(result, old self) and @processes[result].filters.is_empty()

  @processes.push(Process {})
  Pid.at(@processes, @processes.size - 1)
}

pub fn Kernel.fork(edit self, parent: Pid) -> Pid {
  require @is_running(parent)
  claim @added_only(result, old self)
  claim @processes[result].filters == (old self).processes[parent].filters

  @processes.push(@processes[parent])
  Pid.at(@processes, @processes.size - 1)
}

// A second copy of a filter could change no verdict, so it isn't added.
pub fn Kernel.attach(edit self, pid: Pid, filter: FilterId) {
  require @is_running(pid)
  spec before = (old self).processes[pid].filters
  claim @processes[pid].filters == if before.has(filter) { before } else { before + [filter] }
  claim @changed_only(pid, old self) and @is_running(pid)

  edit process = @processes[pid]
  if process.filters.has(filter) { return }
  process.filters.push(filter)
  process.always_allowed.intersect(@filters[filter].always_allowed)
}

// Puts `incoming` in the place of `outgoing`, or else says why not.
pub fn Kernel.replace(edit self, pid: Pid, outgoing: FilterId, incoming: FilterId) -> Objection? {
  require @is_running(pid)
  spec before = (old self).processes[pid].filters
  claim if before.find(outgoing) is some(at) {
    if before.has(incoming) {
      result == :has_new
    } else {
      is_fair(result, @filters[outgoing], @filters[incoming])
        and if result is none {
          @processes[pid].filters == before[..at] + [incoming] + before[at + 1..]
        }
    }
  } else {
    result == :lacks_old
  }

  claim @changed_only(pid, old self) and @is_running(pid)
  claim if result is not none { @processes == old @processes }

  // However it's judged, a replacement never gets a call a milder verdict than it had.
  claim every call: Call {
    not is_milder(strictest_of(@verdicts(pid, call)), strictest_of((old self).verdicts(pid, call)))
  }

  edit process = @processes[pid]
  at = process.filters.find(outgoing) else return :lacks_old
  if process.filters.has(incoming) { return :has_new }
  objection = @judgments.get_or_insert_by(
    (outgoing, incoming),
    () => judge(@filters[outgoing], @filters[incoming]),
  )
  if objection is not none { return objection }

  process.filters[at] = incoming

  // The calls that `outgoing` took out of this bitmap needn't be put back. `incoming` is as strict,
  // so it always allows a call only if `outgoing` did. If a search gave up and left such a call
  // out, each filter's own bitmap still answers it with no comparisons.
  process.always_allowed.intersect(@filters[incoming].always_allowed)
  none
}

// To swap a filter for a looser one would be to shed it, so one that may be looser won't do either.
fn judge(outgoing: Filter, incoming: Filter) -> Objection? {
  claim is_fair(result, outgoing, incoming)

  match find_loosening(outgoing.policy, incoming.policy) {
    :absent => none
    :found(_) => :looser
    :gave_up => :unsettled
  }
}

pub fn Kernel.exit(edit self, pid: Pid) {
  require @is_running(pid)
  claim @changed_only(pid, old self)
  claim @processes[pid] == Process { ..(old self).processes[pid], state: :exited }

  @processes[pid].state = :exited
}

// Decides a call, and ends the process if the verdict is to kill it.
pub fn Kernel.call(edit self, pid: Pid, call: Call) -> Decision {
  require @is_running(pid)
  claim result.verdict == strictest_of((old self).verdicts(pid, call))

  // However the verdicts rank, no filter can undo another's refusal, or save a process from it.
  claim every verdict in (old self).verdicts(pid, call) {
    if verdict is :errno(_) | :trap | :kill { result.verdict is not :allow | :log }
  }

  spec state = if (old self).verdicts(pid, call).has(:kill) { State.killed } else { State.running }
  claim @processes[pid] == Process { ..(old self).processes[pid], state }
  claim @changed_only(pid, old self)

  decision = @decide(pid, call)
  if decision.verdict is :kill { @processes[pid].state = :killed }
  decision
}

// Among equally strict verdicts the oldest filter's wins, so adding one can't even change an errno.
fn Kernel.decide(self, pid: Pid, call: Call) -> Decision {
  claim result.verdict == strictest_of(@verdicts(pid, call))

  process = @processes[pid]
  var strictest = Decision { verdict: :allow, comparisons: 0 }
  if process.always_allowed.has(call.number) { return strictest }

  for at, filter in process.filters {
    invariant strictest.verdict == strictest_of(@verdicts(pid, call)[..at])

    Decision { verdict, comparisons } = @filters[filter].decide(call)
    strictest.comparisons += comparisons
    if verdict.strictness() > strictest.verdict.strictness() { strictest.verdict = verdict }
    if verdict is :kill { break }
  }

  strictest
}
