// Reads a policy, which has one rule on each line, and one default:
//
//   VERDICT CALLS... [if CONDITION [and CONDITION]...]
//   default VERDICT
import ./calls { ArgIndex, Errno, Verdict, all_bits, max_number }
import ./grammar { after_condition, after_verdict, arg_of, condition_of, conditions_of }
import ./grammar { default_of, range_of, rules_of, verdict_of, words_of }
import ./rules { Condition, Policy, Rule }
import ./words { LineError, Words, parse_call_number }

pub type PolicyReader { rules: List<Rule> = [], fallback: (Verdict, Int)? = none }

pub fn PolicyReader.new() -> PolicyReader {
  claim result.rules.is_empty() and result.fallback is none

  PolicyReader {}
}

pub fn PolicyReader.add_line(edit self, line: Int, text: [u8]) {
  // A line adds exactly what it says, and is refused only if it's a mistake or a second default.
  claim if words_of(text).is_empty() {
    succeeds and self == old self
  } else if rules_of(line, words_of(text)) is some(rules) {
    succeeds and @rules == old @rules + rules and @fallback == old @fallback
  } else if default_of(words_of(text)) is some(verdict) and old @fallback is none {
    succeeds and @rules == old @rules and @fallback == (verdict, line)
  } else {
    fails
  }

  var words = Words(text)
  if words.is_done() { return }

  if words.eat("default") {
    if @fallback is some((_, earlier)) {
      fail LineError { message: "there's already a default, on line {earlier}" }
    }

    @fallback = (read_verdict(edit words), line)
    return words.finish()
  }

  verdict = read_verdict(edit words)
  ranges = read_ranges(edit words)
  conditions = read_conditions(edit words)
  spec meant = rules_of(line, words_of(text)) else []
  prove rules_of(line, words_of(text)) is not none and meant.size == ranges.size
  for at, (first, last) in ranges {
    invariant @rules == old @rules + meant[..at]

    @rules.push(Rule { line, first, last, conditions, verdict })
  }
}

// Returns none if the policy has no default.
pub fn PolicyReader.finish(take self) -> Policy? {
  claim if old @fallback is some((verdict, line)) {
    result is some(policy)
      and policy.rules
        == old @rules + [Rule { line, first: 0, last: max_number, conditions: [], verdict }]
  } else {
    result is none
  }

  (verdict, line) = try @fallback
  Policy(take @rules, verdict, line)
}

fn read_verdict(edit words: Words) -> Verdict {
  spec given = (old words).rest()
  claim succeeds == (verdict_of(given) is not none)
  claim if succeeds {
    result == verdict_of(given) and words.rest() == after_verdict(given)
  }

  if words.eat("allow") { return :allow }
  if words.eat("log") { return :log }
  if words.eat("trap") { return :trap }
  if words.eat("kill") { return :kill }
  if not words.eat("errno") { fail words.expected("allow, log, errno, trap or kill") }

  code = parse_errno(words.peek()) else fail words.expected("an errno from 1 to 4095")
  words.advance()
  :errno(code)
}

fn parse_errno(word: [u8]) -> Errno? { Errno.of(try parse_call_number(word)) }

fn read_ranges(edit words: Words) -> List<(u32, u32)> {
  spec given = (old words).rest()
  spec count = given.find_where(word => word == "if") else given.size
  claim succeeds == (count > 0 and every word in given[..count] { range_of(word) is not none })
  claim if succeeds {
    result.size == count
      and words.rest() == given[count..]
      and every at, range in result { range_of(given[at]) == range }
  }

  var ranges = List<(u32, u32)>()
  loop {
    invariant ranges.size <= count and words.rest() == given[ranges.size..]
    invariant ranges.is_empty() or ranges.size < count
    invariant every at, range in ranges { range_of(given[at]) == range }

    range = parse_range(words.peek())
      else fail words.expected("a call number, a rising range such as 3-5, or any")
    ranges.push(range)
    words.advance()
    if words.is_done() or words.peek() == "if" { return ranges }
  }
}

fn parse_range(word: [u8]) -> (u32, u32)? {
  claim result == range_of(word)

  if word == "any" { return (0, max_number) }
  (before, after) = word.cut('-')
  first = try parse_call_number(before)
  last = try parse_call_number(after else before)
  if first <= last { (first, last) } else { none }
}

// Reads to the end of the line.
fn read_conditions(edit words: Words) -> List<Condition> {
  spec meant = conditions_of((old words).rest(), "if")
  claim if meant is some(conditions) { succeeds and result == conditions } else { fails }

  var conditions = List<Condition>()
  while words.eat(if conditions.is_empty() { "if" } else { "and" }) {
    spec later = conditions_of(words.rest(), if conditions.is_empty() { "if" } else { "and" })

    invariant if later is some(rest) { meant == conditions + rest } else { meant is none }

    conditions.push(read_condition(edit words))
  }

  if not words.is_done() { fail words.expected("\"and\" or the end of the line") }
  conditions
}

fn read_condition(edit words: Words) -> Condition {
  spec given = (old words).rest()
  claim succeeds == (condition_of(given) is not none)
  claim if succeeds {
    result == condition_of(given) and words.rest() == after_condition(given)
  }

  arg = parse_arg(words.peek()) else fail words.expected("one of arg0 to arg5")
  words.advance()
  mask = if words.eat("&") { words.number("a mask") } else { all_bits }
  is_equal = words.eat("==")
  if not is_equal and not words.eat("!=") { fail words.expected("== or !=") }
  value = words.number("a value")

  // With either of these the argument would make no difference, which can't be what was meant.
  if mask == 0 { fail LineError { message: "the mask has no bits" } }
  if value & mask != value {
    fail LineError { message: "the value has bits outside the mask" }
  }

  Condition { arg, mask, value, is_equal }
}

fn parse_arg(word: [u8]) -> ArgIndex? {
  claim result == arg_of(word)

  ['a', 'r', 'g', digit] = word else return none
  ArgIndex.of(try digit.to_digit(10))
}
