// A slow model of what compare prints, which tries every call of the small world in order. It
// shares no logic with the program.
import ../calls { Call }
import ../changes { Change }
import ../rules { Policy }
import ../sample { Seen }
import ./models { plain_change }
import ./small_world { small_world_args, small_world_numbers }

pub fn plain_comparison(before: Policy, after: Policy, sample: List<Seen>?) -> Text {
  var calls_by_change = Map<Change, List<Call>>()
  for number in small_world_numbers.sorted() {
    for args in small_world_args().sorted_by(args => (args[0], args[5])) {
      change = plain_change(before, after, Call { number, args }) else continue
      calls_by_change.get_or_insert(change, []).push(Call { number, args })
    }
  }

  var text = "", counts = List<Text>(), changed = 0
  for kind in ["looser", "stricter", "different"] {
    var count = 0
    for change, calls in calls_by_change {
      if kind_of(change) != kind { continue }
      count += 1
      text.add("{kind} for {numbers_of(calls)}: ")
      text.add("{change.before.verdict} (line {change.before.line}) -> ")
      text.add("{change.after.verdict} (line {change.after.line}), example {spelled(calls[0])}")
      if sample is some(lines) {
        sampled = lines.filter(seen => calls.has(seen.call)).sum(seen => Int(seen.count))
        text.add(", sampled {sampled}")
        changed += sampled
      }

      text.add("\n")
    }

    counts.push("{kind}: {count}")
  }

  text.add("{counts.join(", ")}\n")
  if sample is some(lines) {
    text.add("sampled: {lines.sum(seen => Int(seen.count))}, changed: {changed}\n")
  }

  text
}

fn kind_of(change: Change) -> Text {
  mildest_first = ["allow", "log", "errno", "trap", "kill"]
  was = "{change.before.verdict}".cut(' ').0
  now = "{change.after.verdict}".cut(' ').0
  if was == now { return "different" }
  if mildest_first.first_where(word => word == was or word == now) == now {
    "looser"
  } else {
    "stricter"
  }
}

// No rule starts or ends between two neighbors among the small world's numbers, so a change that
// has both has all the numbers between them.
fn numbers_of(calls: [Call]) -> Text {
  runs =
    small_world_numbers.sorted().split_where(number => not calls.any(call => call.number == number))
  runs
    .filter_map(run => {
      first = try run.first()
      if run.size == 1 { "{first}" } else { "{first}-{run[run.size - 1]}" }
    })
    .join(" ")
}

fn spelled(call: Call) -> Text {
  var words = ["{call.number}"] + call.args.map(arg => "0x{arg.to_radix(16, 1)}")
  while words.last() == "0x0" { _ = words.pop() }
  words.join(" ")
}
