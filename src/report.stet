// What the build command prints about a filter.
import unicode
import ./calls { Verdict, all_bits }
import ./filter { Filter }
import ./graph { Graph }
import ./plan { Plan }
import ./reach { Reach }
import ./rules { Policy, Rule }
import ./sample { Seen }
import ./switches { Field, Target }
import ./tally { Tally }

pub fn describe_filter(filter: Filter) -> Text {
  depth = filter.graph.depth().with_noun("comparison", "comparisons")
  var text = "graph: {filter.graph.nodes.size.with_noun("node", "nodes")}, at most {depth} deep\n"
  text.add("bitmap: {filter.always_allowed.count().with_noun("call", "calls")}\n")
  lines = filter.policy.rules.chunks_by(rule => rule.line)
  for entries in lines.sorted_by(entries => entries[0].line) {
    line = entries[0].line
    match filter.plan.reach_of(line) {
      :reachable => {
        if list_entries(filter.plan, entries, :unreachable) is some(hidden) {
          text.add("line {line} is unreachable for {hidden}\n")
        }

        if list_entries(filter.plan, entries, :undecided) is some(unsettled) {
          text.add("line {line} may be unreachable for {unsettled}, but the search gave up\n")
        }
      }
      :unreachable => text.add("line {line} is unreachable\n")
      :undecided => text.add("line {line} may be unreachable, but the search gave up\n")
    }
  }

  text
}

// The entries that have this reach, in the order written and without repeats, or none if none has.
fn list_entries(plan: Plan, entries: [Rule], reach: Reach) -> Text? {
  var listed = Set<Text>()
  for entry in entries {
    Rule { line, first, last, .. } = entry
    if plan.reach_of(line, first, last) == reach {
      listed.add(if first == last { "{first}" } else { "{first}-{last}" })
    }
  }

  if listed.is_empty() { none } else { listed.keys().join(" ") }
}

// Runs the sample through the filter. Each call number gets a row for each of its verdicts, and the
// commonest come first.
pub fn describe_sample(filter: Filter, sample: [Seen]) -> Text {
  var tallies = Map<(u32, Verdict), Tally>()
  for seen in sample {
    decision = filter.decide(seen.call)
    tallies.get_or_insert((seen.call.number, decision.verdict), Tally {})
      .record(decision, seen.count)
  }

  var rows: List<List<Text>> = [["call", "verdict", "count", "comparisons"]]
  var total = Tally {}
  for entry in tallies.entry_list().sorted_by(entry => (-entry.value.calls, entry.key.0)) {
    (number, verdict) = entry.key
    rows.push(["{number}", "{verdict}", "{entry.value.calls}", entry.value.average()])
    total.add(entry.value)
  }

  unicode.format_table(rows, [:right, :left, :right, :right]) + total.summary()
}

// Lists the nodes so that every jump goes down the page.
pub fn describe_graph(graph: Graph) -> Text {
  var text = "start at {label(graph, graph.root)}\n"
  for position, node in reverse graph.nodes {
    relation = match node.relation {
      :equal => "=="
      :at_most => "<="
    }

    value = if node.field is :number { "{node.value}" } else { "0x{node.value.hex(1)}" }
    text.add("{label(graph, :step(u32(position)))}: if {field_name(node.field)} {relation} {value}")
    text.add(" then {label(graph, node.yes)} else {label(graph, node.no)}\n")
  }

  text
}

fn label(graph: Graph, target: Target) -> Text {
  match target {
    :verdict(verdict) => "{verdict}"
    :step(position) => "#{graph.nodes.size - position}"
  }
}

fn field_name(field: Field) -> Text {
  match field {
    :number => "call"
    :bits(arg, mask) => if mask == all_bits { "arg{arg}" } else { "arg{arg} & 0x{mask.hex(1)}" }
  }
}
