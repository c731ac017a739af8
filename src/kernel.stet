// A simulated kernel. Its processes inherit filters and may add more, and nothing takes one away.
import ./bitmap { Bitmap }
import ./calls { Call }
import ./filter { Filter }
import ./graph { Decision }

pub type FilterId = index of Kernel.filters
pub type Pid = index of Kernel.processes

pub type State = running | exited | killed

pub type Process {
  pub readonly state: State = :running,
  pub readonly filters: List<FilterId> = [],  // oldest first

  // The calls that are in every one of those filters' bitmaps.
  always_allowed: Bitmap = Bitmap.full(),
}

// Processes share the filters, so a fork copies no graph.
pub type Kernel { filters: List<Filter> = [], pub readonly processes: List<Process> = [] }

pub fn Kernel.new() -> Kernel { Kernel {} }

pub fn Kernel.load(edit self, take filter: Filter) -> FilterId {
  @filters.push(filter)
  FilterId.at(@filters, @filters.size - 1)
}

pub fn Kernel.is_running(self, pid: Pid) -> Bool { @processes[pid].state is :running }

// Starts a process that has no parent, and so no filters.
pub fn Kernel.start(edit self) -> Pid {
  @processes.push(Process {})
  Pid.at(@processes, @processes.size - 1)
}

pub fn Kernel.fork(edit self, parent: Pid) -> Pid {
  require @is_running(parent)

  @processes.push(@processes[parent])
  Pid.at(@processes, @processes.size - 1)
}

// A second copy of a filter could change no verdict, so it isn't added.
pub fn Kernel.attach(edit self, pid: Pid, filter: FilterId) {
  require @is_running(pid)

  edit process = @processes[pid]
  if process.filters.has(filter) { return }
  process.filters.push(filter)
  process.always_allowed.intersect(@filters[filter].always_allowed)
}

pub fn Kernel.exit(edit self, pid: Pid) {
  require @is_running(pid)

  @processes[pid].state = :exited
}

// Decides a call, and ends the process if the verdict is to kill it.
pub fn Kernel.call(edit self, pid: Pid, call: Call) -> Decision {
  require @is_running(pid)

  decision = @decide(pid, call)
  if decision.verdict is :kill { @processes[pid].state = :killed }
  decision
}

// Among equally strict verdicts the oldest filter's wins, so a child can't even change an errno.
fn Kernel.decide(self, pid: Pid, call: Call) -> Decision {
  process = @processes[pid]
  var strictest = Decision { verdict: :allow, comparisons: 0 }
  if process.always_allowed.has(call.number) { return strictest }

  for filter in process.filters {
    Decision { verdict, comparisons } = @filters[filter].decide(call)
    strictest.comparisons += comparisons
    if verdict.strictness() > strictest.verdict.strictness() { strictest.verdict = verdict }
    if verdict is :kill { break }
  }

  strictest
}
