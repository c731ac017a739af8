// Plays a trace on the kernel, and keeps a tally for each process.
//
// A trace says what its processes would do if nothing stopped them. So once one is killed, the rest
// of its events are skipped, along with those of the children that it never got to fork.
import unicode
import ./calls { Call, Verdict }
import ./events { Action, Event }
import ./filter { Filter }
import ./kernel { FilterId, Kernel, Pid }
import ./tally { Tally }
import ./words { LineError }

type Member {
  pid: Pid?,  // none if its parent was killed before the fork
  has_exited: Bool = false,
  tally: Tally = Tally {},
  skipped_calls: Int = 0,
}

pub type Simulation {
  kernel: Kernel = Kernel(),
  members: Map<Text, Member> = Map(),
  policies: Map<Text, FilterId> = Map(),
}

pub fn Simulation.new() -> Simulation { Simulation {} }

// Returns the verdict if the event is a call that was made. `load` is asked once for each policy.
pub fn Simulation.play<E>(edit self, event: Event, load: fn(Str) -> Filter fails E) -> Verdict? {
  match event.action {
    :call(call) => return @call(event.process, call)
    :start => @add_member(event.process, @kernel.start())
    :attach(policy) => {
      pid = @running_pid(event.process)
      filter = @policies.get_or_insert_by(policy, () => @kernel.load(load(policy)))
      if pid is some(running) { @kernel.attach(running, filter) }
    }
    :fork(child) => {
      parent = @running_pid(event.process)
      @add_member(child, parent.map(pid => @kernel.fork(pid)))
    }
    :exit => {
      if @running_pid(event.process) is some(pid) { @kernel.exit(pid) }
      @members[event.process].has_exited = true
    }
  }

  none
}

fn Simulation.call(edit self, name: Str, call: Call) -> Verdict? {
  edit member = find_member(edit @members, name)
  if member.pid is some(pid) and @kernel.is_running(pid) {
    decision = @kernel.call(pid, call)
    member.tally.record(decision)
    return decision.verdict
  }

  member.skipped_calls += 1
  none
}

// A name is never used twice, or starting again under it would look like shedding its filters.
fn Simulation.add_member(edit self, name: Str, pid: Pid?) {
  if @members.has(name) {
    fail LineError { message: "there's already a process named {name}" }
  }

  @members[name] = Member { pid }
}

// Returns none if the process was killed, or never ran.
fn Simulation.running_pid(edit self, name: Str) -> Pid? {
  pid = try find_member(edit @members, name).pid
  if @kernel.is_running(pid) { pid } else { none }
}

fn find_member(edit members: Map<Text, Member>, name: Str) -> edit Member fails LineError {
  edit member = members.get(name) else fail LineError { message: "there's no process named {name}" }
  if member.has_exited { fail LineError { message: "{name} has already exited" } }
  member
}

pub fn Simulation.summary(self) -> Text {
  var rows: List<List<Text>> = [
    ["process", "state", "filters", "calls", "refused", "skipped", "comparisons"],
  ]
  var total = Tally {}
  for name, member in @members {
    var row: List<Text> = [name, "never ran", "-"]
    if member.pid is some(pid) {
      process = @kernel.processes[pid]
      row = [name, process.state.name, "{process.filters.size}"]
    }

    tally = member.tally
    row.append(["{tally.calls}", "{tally.refused}", "{member.skipped_calls}", tally.average()])
    rows.push(row)
    total.add(tally)
  }

  unicode.format_table(rows, [:left, :left, :right, :right, :right, :right, :right])
    + total.summary()
}
