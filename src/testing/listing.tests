// Reads what `build --graph` prints and follows it, as someone who audits it would. It shares no
// code with the graph or the report.
import ../calls { Call }

// `#1: if arg2 & 0x4 == 0x0 then allow else #2`. With no `arg`, it's about the call's number.
data Step { arg: Int?, mask: u64, is_equality: Bool, value: u64, yes: Text, no: Text }

pub type Listing { start: Text, pub readonly steps: Map<Text, Step> }

pub fn Listing.new(output: Str) -> Listing {
  (_, some(rest)) = output.cut_text("start at ") else panic("there's no listing")
  lines = rest.lines()
  var steps = Map<Text, Step>()
  for line in lines[1..] {
    (label, step) = split_at(line, ": if ")
    (comparison, targets) = split_at(step, " then ")
    (yes, no) = split_at(targets, " else ")
    (field, mask, relation, value) = match comparison.words().list() {
      [field, relation, value] => (field, u64.max_value(), relation, value)
      [field, "&", mask, relation, value] => (field, number(mask), relation, value)
      else => panic("a comparison has three words or five")
    }

    expect label == "#{steps.size + 1}" and (relation == "==" or relation == "<=")
    arg: Int? = if field == "call" { none } else { Int(number(field.trim_prefix("arg"))) }
    steps[label] = Step { arg, mask, is_equality: relation == "==", value: number(value), yes, no }
  }

  Listing { start: lines[0], steps }
}

fn split_at(text: Str, separator: Str) -> (Str, Str) {
  (before, some(after)) = text.cut_text(separator) else panic("a part of the line is missing")
  (before, after)
}

fn number(word: Str) -> u64 {
  value = if word.starts_with("0x") { word[2..].parse_digits_u64(16) } else { word.to_u64() }
  value else panic("that isn't a number")
}

// The verdict that a call reaches, and the number of comparisons on the way.
pub fn Listing.follow(self, call: Call) -> (Text, Int) {
  var at = copy @start, comparisons = 0
  while @steps.get(at) is some(step) {
    actual = step.mask & if step.arg is some(arg) { call.args[arg] } else { u64(call.number) }
    holds = if step.is_equality { actual == step.value } else { actual <= step.value }
    at = if holds { step.yes } else { step.no }
    comparisons += 1
    expect comparisons <= @steps.size
  }

  (at, comparisons)
}

// The number of comparisons on the longest path. This also checks that every jump goes down.
pub fn Listing.depth(self) -> Int {
  var depths = Map<Text, Int>()
  for label in @steps.keys().reversed() {
    targets = [@steps[label].yes, @steps[label].no]
    expect targets.all(target => depths.has(target) or not target.starts_with("#"))
    depths[label] = 1 + max(depths.get(targets[0]) else 0, depths.get(targets[1]) else 0)
  }

  depths.get(@start) else 0
}
