// Plays a trace on the kernel, and keeps a tally for each process.
//
// A trace says what its processes would do if nothing stopped them. So once one is killed, the rest
// of its events are skipped, along with those of the children that it never got to fork.
import ./calls { Call, Verdict }
import ./events { Action, Event }
import ./inputs { Source }
import ./kernel { FilterId, Kernel, Objection, Pid, Process, is_as_strict, strictest_of, upholds }
import ./tally { Tally }
import ./words { LineError }

// What came of an event: a call that was made has a verdict, and a replacement may be refused.
pub type Outcome = decided(Verdict) | refused(Objection)

pub type Member {
  pub readonly pid: Pid?,  // none if its parent was killed before the fork
  has_exited: Bool = false,
  pub readonly tally: Tally = Tally {},
  pub readonly skipped_calls: Int = 0,
}

// A policy is a draft until some process has had it. A draft keeps its files as last read, so that
// an unchanged revision is built and compared only once, however often it's refused.
type Status = draft(Source) | fixed

// What a policy's name means.
type Meaning { filter: FilterId, status: Status }

pub type Simulation {
  has_bitmap: Bool,
  pub readonly kernel: Kernel = Kernel(),
  pub readonly members: Map<Text, Member> = Map(),
  policies: Map<Text, Meaning> = Map(),
}
  // Each name has a process of its own, and each policy a filter of its own.
  claim every name, member in @members {
    if member.pid is some(pid) {
      Int(pid) < @kernel.processes.size
        and every other, each in @members { other == name or each.pid != pid }
    }
  }

  claim every name, meaning in @policies {
    Int(meaning.filter) < @kernel.filters.size
      and every other, each in @policies { other == name or each.filter != meaning.filter }
  }

  claim every name, meaning in @policies {
    if meaning.status is :draft(source) { @is_made_from(name, source) }
  }

  // A name always means the same process, which sheds no filter and isn't revived.
  claim every method {
    every name, member in old @members {
      @members.has(name)
        and @members[name].pid == member.pid
        and if (old self).process(name) is some(before) {
          @process(name) is some(now)
            and upholds(@kernel.filters, now.filters, before.filters)
            and (before.state is :running or now.state == before.state)
        }
    }
  }

  // Once a policy's name is fixed it always means the same filter, and no filter is ever changed.
  claim every method {
    (every name, meaning in old @policies {
      if meaning.status is :fixed { @policies.get(name) == meaning }
    })
      and (old self).kernel.filters.size <= @kernel.filters.size
      and every at, filter in (old self).kernel.filters { identical(@kernel.filters[at], filter) }
  }

// None if there's no such name, or if its parent was killed before the fork.
spec fn Simulation.process(self, name: Str) -> Process? {
  @kernel.processes.get(Int(try @members.get(name)?.pid))
}

// The filters of a process that's running, oldest first.
spec fn Simulation.running_with(self, name: Str) -> [FilterId]? {
  process = try @process(name)
  if process.state is :running { process.filters } else { none }
}

// Whether a policy's name keeps its meaning, whatever becomes of its files.
spec fn Simulation.is_fixed(self, policy: Str) -> Bool {
  @policies.get(policy) is some(meaning) and meaning.status is :fixed
}

spec fn Simulation.is_made_from(self, policy: Str, source: Source) -> Bool {
  @policies.get(policy)?.filter is some(id)
    and Int(id) < @kernel.filters.size
    and source.to_filter(@has_bitmap) returns filter
    and identical(@kernel.filters[id], filter)
}

spec fn Simulation.is_mistake(self, event: Event) -> Bool {
  member = @members.get(event.process) else return event.action is not :start
  member.has_exited
    or event.action is :start
    or (event.action is :fork(child) and @members.has(child))
}

// What an event that isn't a mistake does to the process that it names, and to any child.
spec fn Simulation.has_played(self, event: Event, before: Simulation, result: Outcome?) -> Bool {
  name = event.process
  if event.action is :start { return result is none and @running_with(name) == [] }
  filters = before.running_with(name) else {
    return result is none
      and @process(name) == before.process(name)
      and if event.action is :fork(child) { @members.has(child) and @process(child) is none }
  }

  match event.action {
    :start => false
    :attach(policy) => result is none
      and @policies.get(policy)?.filter is some(id)
      and @running_with(name) == if filters.has(id) { filters } else { filters + [id] }
    :replace(outgoing, incoming) => @policies.get(incoming)?.filter is some(id) and {
      place = filters.find_where(each => each == @policies.get(outgoing)?.filter)
      match result {
        none => place is some(at)
          and not filters.has(id)
          and @running_with(name) == filters[..at] + [id] + filters[at + 1..]
        some(:refused(objection)) => @process(name) == before.process(name)
          and (objection is :lacks_old) == (place is none)
          and (objection is :has_new) == (place is not none and filters.has(id))
          and if objection is :looser and place is some(at) {
            not is_as_strict(@kernel.filters[id], @kernel.filters[filters[at]])
          }
        some(:decided(_)) => false
      }
    }
    :fork(child) =>
      result is none and @running_with(name) == filters and @running_with(child) == filters
    :exit =>
      result is none and @process(name)?.state == :exited and @process(name)?.filters == filters
    :call(call) => result is some(:decided(verdict))
      and verdict == strictest_of(filters.map(id => @kernel.filters[id].verdict_for(call)))
      and @process(name)?.filters == filters
      and @process(name)?.state == if verdict is :kill { :killed } else { :running }
  }
}

pub fn Simulation.new(has_bitmap: Bool) -> Simulation {
  claim result.members.is_empty() and result.policies.is_empty()

  Simulation { has_bitmap }
}

// `load` is asked for a policy's files at each event that needs them, until a process has had it.
pub fn Simulation.play<E>(edit self, event: Event, load: fn(Str) -> Source fails E) -> Outcome? {
  claim if succeeds {
    not (old self).is_mistake(event) and @has_played(event, old self, result)
  }

  claim if fails {
    (old self).is_mistake(event) or load_source failed or Source.to_filter failed
  }

  claim every name, _ in old @members {
    (succeeds and name == event.process) or @process(name) == (old self).process(name)
  }

  // Only `start` and `fork` use up a name, and only its own `exit` ends its events.
  claim if succeeds {
    every name, member in @members {
      is_named = name == event.process
      ((old @members).has(name) or is_named or event.action == :fork(name))
        and member.has_exited
          == ((old @members).get(name)?.has_exited == true or (is_named and event.action is :exit))
    }
  }

  // A policy's name is fixed exactly when a process gets that policy.
  claim every policy, _ in @policies {
    @is_fixed(policy)
      == ((old self).is_fixed(policy)
        or (succeeds
          and result is none
          and (old self).running_with(event.process) is not none
          and event.action is :attach(named) | :replace(_, named)
          and named == policy))
  }

  // Until then, each event uses the files that it has just read, whatever was read before.
  claim if succeeds and event.action is :attach(policy) | :replace(_, policy) {
    (old self).is_fixed(policy)
      or (last load_source(policy) returned source and @is_made_from(policy, source))
  }

  match event.action {
    :call(call) => return :decided(try @call(event.process, call))
    :start => @add_member(event.process, @kernel.start())
    :attach(policy) => {
      pid = @running_pid(event.process)
      filter = @filter_named(policy, load)
      @kernel.attach(try pid, filter)
      @fix_name(policy)
    }
    :replace(outgoing, incoming) => {
      pid = @running_pid(event.process)
      filter = @filter_named(incoming, load)
      running = try pid

      // No process can have a policy that was never loaded.
      replaced = @policies.get(outgoing)?.filter else return :refused(:lacks_old)
      if @kernel.replace(running, replaced, filter) is some(objection) {
        return :refused(objection)
      }

      @fix_name(incoming)
    }
    :fork(child) => {
      parent = @running_pid(event.process)
      @add_member(child, parent.map(pid => @kernel.fork(pid)))
    }
    :exit => {
      if @running_pid(event.process) is some(pid) { @kernel.exit(pid) }
      @members[event.process].has_exited = true
    }
  }

  none
}

fn Simulation.filter_named<E>(edit self, policy: Str, load: fn(Str) -> Source fails E) -> FilterId {
  claim identical(@members, old @members) and @kernel.processes == (old self).kernel.processes
  claim every other: Text { @is_fixed(other) == (old self).is_fixed(other) }
  claim if succeeds { @policies.get(policy)?.filter == result }
  claim if succeeds and not @is_fixed(policy) {
    last load_source(policy) returned source and @policies.get(policy)?.status == :draft(source)
  }

  known: read Meaning? = @policies.get(policy)
  if known is some(meaning) and meaning.status is :fixed { return meaning.filter }

  source = load_source(policy, load)
  if known is some(meaning) and meaning.status is :draft(earlier) and earlier == source {
    return meaning.filter
  }

  filter = @kernel.load(source.to_filter(@has_bitmap))
  @policies[policy] = Meaning { filter, status: :draft(source) }
  filter
}

// A process has just got the policy, so its files are never read again.
fn Simulation.fix_name(edit self, policy: Str) {
  claim identical(@members, old @members) and identical(@kernel, old @kernel)
  claim every other: Text {
    @is_fixed(other) == (other == policy or (old self).is_fixed(other))
      and @policies.get(other)?.filter == (old @policies).get(other)?.filter
  }

  @policies[policy].status = :fixed
}

// A claim can't name a closure's calls, but it can name this function's.
fn load_source<E>(policy: Str, load: fn(Str) -> Source fails E) -> Source { load(policy) }

fn Simulation.call(edit self, name: Str, call: Call) -> Verdict? {
  edit member = find_member(edit @members, name)
  if member.pid is some(pid) and @kernel.is_running(pid) {
    decision = @kernel.call(pid, call)
    member.tally.record(decision)
    return decision.verdict
  }

  member.skipped_calls += 1
  none
}

// A name is never used twice, or starting again under it would look like shedding its filters.
fn Simulation.add_member(edit self, name: Str, pid: Pid?) {
  proved require if pid is some(new) {
    Int(new) < @kernel.processes.size and every _, member in @members { member.pid != new }
  }

  if @members.has(name) {
    fail LineError { message: "there's already a process named {name}" }
  }

  @members[name] = Member { pid }
}

// Returns none if the process was killed, or never ran.
fn Simulation.running_pid(edit self, name: Str) -> Pid? {
  pid = try find_member(edit @members, name).pid
  if @kernel.is_running(pid) { pid } else { none }
}

fn find_member(edit members: Map<Text, Member>, name: Str) -> edit Member fails LineError {
  edit member = members.get(name) else fail LineError { message: "there's no process named {name}" }
  if member.has_exited { fail LineError { message: "{name} has already exited" } }
  member
}
