// What the compare command prints.
import ./calls { Call }
import ./changes { Change, Kind, Ruling }
import ./comparison { Comparison, Extent }
import ./impact { Impact }

// There's an impact only if there was a sample.
pub fn describe_comparison(comparison: Comparison, impact: Impact?) -> Text {
  var text = ""
  for entry in comparison.changes.entry_list().sorted_by(entry => place(entry.key, entry.value)) {
    text.add(describe_change(entry.key, entry.value))
    if impact is some(sampled) {
      text.add(", sampled {sampled.changed.get(entry.key) else 0}")
    }

    text.add("\n")
  }

  if not comparison.unsettled.is_empty() {
    text.add("unsettled for {comparison.unsettled}: the search gave up\n")
  }

  counts = Kind.all.map(kind => {
    "{kind.name}: {comparison.changes.count((change, _) => change.kind() == kind)}"
  })

  text.add("{counts.join(", ")}\n")
  if impact is some(sampled) {
    text.add("sampled: {sampled.calls}, changed: {sampled.changed.values().sum()}\n")
  }

  text
}

// No call is the example of two changes, so there are no ties.
fn place(change: Change, extent: Extent) -> (Int, u32, List<u64>) {
  (Int(change.kind()), extent.example.number, copy extent.example.args[..])
}

fn describe_change(change: Change, extent: Extent) -> Text {
  rulings = "{describe_ruling(change.before)} -> {describe_ruling(change.after)}"
  "{change.kind().name} for {extent.numbers}: {rulings}, example {describe_call(extent.example)}"
}

fn describe_ruling(ruling: Ruling) -> Text { "{ruling.verdict} (line {ruling.line})" }

// As a line of a sample.
fn describe_call(call: Call) -> Text {
  var text = "{call.number}"
  if call.args.find_last_where(arg => arg != 0) is some(last) {
    for arg in call.args[..=last] { text.add(" 0x{arg.hex(1)}") }
  }

  text
}
