// Reads a policy, which has one rule on each line, and one default:
//
//   VERDICT CALLS... [if CONDITION [and CONDITION]...]
//   default VERDICT
import ./calls { ArgIndex, Errno, Verdict, all_bits, max_number }
import ./rules { Condition, Policy, Rule }
import ./words { LineError, Words, parse_call_number }

pub type PolicyReader { rules: List<Rule> = [], fallback: (Verdict, Int)? = none }

pub fn PolicyReader.new() -> PolicyReader { PolicyReader {} }

pub fn PolicyReader.add_line(edit self, line: Int, text: [u8]) {
  var words = Words(text)
  if words.is_done() { return }

  if words.eat("default") {
    if @fallback is some((_, earlier)) {
      fail LineError { message: "there's already a default, on line {earlier}" }
    }

    @fallback = (read_verdict(edit words), line)
    return words.finish()
  }

  verdict = read_verdict(edit words)
  ranges = read_ranges(edit words)
  conditions = read_conditions(edit words)
  for (first, last) in ranges { @rules.push(Rule { line, first, last, conditions, verdict }) }
}

// Returns none if the policy has no default.
pub fn PolicyReader.finish(take self) -> Policy? {
  (verdict, line) = try @fallback
  Policy(take @rules, verdict, line)
}

fn read_verdict(edit words: Words) -> Verdict {
  if words.eat("allow") { return :allow }
  if words.eat("log") { return :log }
  if words.eat("trap") { return :trap }
  if words.eat("kill") { return :kill }
  if not words.eat("errno") { fail words.expected("allow, log, errno, trap or kill") }

  code = parse_errno(words.peek()) else fail words.expected("an errno from 1 to 4095")
  words.advance()
  :errno(code)
}

fn parse_errno(word: [u8]) -> Errno? { Errno.of(try parse_call_number(word)) }

fn read_ranges(edit words: Words) -> List<(u32, u32)> {
  var ranges = List<(u32, u32)>()
  loop {
    range = parse_range(words.peek())
      else fail words.expected("a call number, a rising range such as 3-5, or any")
    ranges.push(range)
    words.advance()
    if words.is_done() or words.peek() == "if" { return ranges }
  }
}

fn parse_range(word: [u8]) -> (u32, u32)? {
  if word == "any" { return (0, max_number) }
  (before, after) = word.cut('-')
  first = try parse_call_number(before)
  last = try parse_call_number(after else before)
  if first <= last { (first, last) } else { none }
}

// Reads to the end of the line.
fn read_conditions(edit words: Words) -> List<Condition> {
  var conditions = List<Condition>()
  while words.eat(if conditions.is_empty() { "if" } else { "and" }) {
    conditions.push(read_condition(edit words))
  }

  if not words.is_done() { fail words.expected("\"and\" or the end of the line") }
  conditions
}

fn read_condition(edit words: Words) -> Condition {
  arg = parse_arg(words.peek()) else fail words.expected("one of arg0 to arg5")
  words.advance()
  mask = if words.eat("&") { words.number("a mask") } else { all_bits }
  is_equal = words.eat("==")
  if not is_equal and not words.eat("!=") { fail words.expected("== or !=") }
  value = words.number("a value")

  // With either of these the argument would make no difference, which can't be what was meant.
  if mask == 0 { fail LineError { message: "the mask has no bits" } }
  if value & mask != value {
    fail LineError { message: "the value has bits outside the mask" }
  }

  Condition { arg, mask, value, is_equal }
}

fn parse_arg(word: [u8]) -> ArgIndex? {
  ['a', 'r', 'g', digit] = word else return none
  ArgIndex.of(try digit.to_digit(10))
}
