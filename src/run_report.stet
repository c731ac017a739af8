// What the run command prints.
import unicode
import ./events { Event }
import ./kernel { Objection }
import ./simulation { Outcome, Simulation }
import ./tally { Tally }

// Returns none for a call that's simply allowed.
pub fn describe_outcome(line: Int, event: Event, outcome: Outcome) -> Text? {
  match (outcome, event.action) {
    (:decided(:allow), _) => none
    (:decided(verdict), :call(call)) =>
      "line {line}: {event.process}: call {call.number}: {verdict}\n"
    (:refused(objection), :replace(outgoing, incoming)) => {
      reason = describe_objection(objection, outgoing, incoming)
      "line {line}: {event.process}: replace refused: {reason}\n"
    }
    else => panic("only a call is decided, and only a replacement is refused")
  }
}

fn describe_objection(objection: Objection, outgoing: Str, incoming: Str) -> Text {
  match objection {
    :lacks_old => "it doesn't have {outgoing}"
    :has_new => "it already has {incoming}"
    :looser => "{incoming} is looser than {outgoing}"
    :unsettled => "{incoming} may be looser than {outgoing}, but the search gave up"
  }
}

pub fn describe_processes(simulation: Simulation) -> Text {
  var rows: List<List<Text>> = [
    ["process", "state", "filters", "calls", "refused", "skipped", "comparisons"],
  ]
  var total = Tally {}
  for name, member in simulation.members {
    var row: List<Text> = [name, "never ran", "-"]
    if member.pid is some(pid) {
      process = simulation.kernel.processes[pid]
      row = [name, process.state.name, "{process.filters.size}"]
    }

    tally = member.tally
    row.append(["{tally.calls}", "{tally.refused}", "{member.skipped_calls}", tally.average()])
    rows.push(row)
    total.add(tally)
  }

  unicode.format_table(rows, [:left, :left, :right, :right, :right, :right, :right])
    + total.summary()
}
