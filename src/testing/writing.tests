// Writes policies and calls as text, in any of the ways that a person might. It shares no code with
// the readers, so that tests can check them against it.
import random
import ../calls { Call, Verdict }
import ../rules { Condition, Policy, Rule }
import ./fixtures { default_rule, without_default }
import ./generators { random_policy, with_more_entries }

// A policy's file, and what it means. The rules have the numbers of their lines in that file.
pub data Written { lines: List<Text>, policy: Policy }

pub fn Written.text(self) -> Text { @lines.join("\n") }

// Rules that come from the same line are written on one. The default goes anywhere.
pub fn write_policy(edit rng: random.Rng, policy: Policy) -> Written {
  fallback = default_rule(policy)
  groups = without_default(policy).chunks_by(rule => rule.line)
  default_at = rng.between(0, groups.size)

  var lines = List<Text>(), rules = List<Rule>(), default_line = 0
  for at in 0..=groups.size {
    if at == default_at {
      add_line(edit rng, edit lines, ["default"] + verdict_words(edit rng, fallback.verdict))
      default_line = lines.size
    }

    group = groups.get(at) else break
    add_line(edit rng, edit lines, rule_words(edit rng, group))
    for rule in group { rules.push(Rule { ..rule, line: lines.size }) }
  }

  Written { lines, policy: Policy(rules, fallback.verdict, default_line) }
}

// Draws a policy whose lines have many entries, and writes it.
pub fn write_with_entries(edit rng: random.Rng, is_crowded: Bool) -> Written {
  drawn = random_policy(edit rng, is_crowded)
  policy = with_more_entries(edit rng, drawn)
  write_policy(edit rng, policy)
}

// Adds the words as the last line, perhaps after some lines that say nothing.
pub fn add_line(edit rng: random.Rng, edit lines: List<Text>, words: [Text]) {
  while rng.chance(0.15) { lines.push(pick(edit rng, ["", " \t", "# kill any", "#"])) }

  var line = pick(edit rng, ["", "", "  "])
  for at, word in words {
    if at > 0 { line.add(pick(edit rng, [" ", " ", "  ", "\t"])) }
    line.add(word)
  }

  lines.push(line + pick(edit rng, ["", "", " ", "\r", "# 7", " # and arg0 == 1 # é"]))
}

// Arguments at the end that are 0 may be left out.
pub fn call_words(edit rng: random.Rng, call: Call) -> List<Text> {
  var count = 6
  while count > 0 and call.args[count - 1] == 0 and rng.chance(0.8) { count -= 1 }
  [number_word(edit rng, call.number)] + call.args[..count].map(arg => number_word(edit rng, arg))
}

// The text of a sample that has up to 20 of these calls.
pub fn write_sample(edit rng: random.Rng, calls: [Call]) -> Text {
  var lines = List<Text>()
  for call in rng.sample(calls, rng.below(20)) {
    words = call_words(edit rng, call)
    add_line(edit rng, edit lines, words + ["x{rng.between(1, 999)}"])
  }

  lines.join("\n")
}

fn rule_words(edit rng: random.Rng, group: [Rule]) -> List<Text> {
  var words = verdict_words(edit rng, group[0].verdict)
  for rule in group { words.push(range_word(edit rng, rule.first, rule.last)) }
  for at, condition in group[0].conditions {
    words.push(if at == 0 { "if" } else { "and" })
    words.append(condition_words(edit rng, condition))
  }

  words
}

fn verdict_words(edit rng: random.Rng, verdict: Verdict) -> List<Text> {
  match verdict {
    :allow => ["allow"]
    :log => ["log"]
    :errno(code) => ["errno", number_word(edit rng, code)]
    :trap => ["trap"]
    :kill => ["kill"]
  }
}

fn range_word(edit rng: random.Rng, first: u32, last: u32) -> Text {
  if first == 0 and last == u32.max_value() and rng.chance(0.7) { return "any" }
  if first == last and rng.chance(0.8) { return number_word(edit rng, first) }
  "{number_word(edit rng, first)}-{number_word(edit rng, last)}"
}

fn condition_words(edit rng: random.Rng, condition: Condition) -> List<Text> {
  var words: List<Text> = ["arg{condition.arg}"]
  if condition.mask != u64.max_value() or rng.chance(0.2) {
    words.append(["&", number_word(edit rng, condition.mask)])
  }

  words.push(if condition.is_equal { "==" } else { "!=" })
  words.push(number_word(edit rng, condition.value))
  words
}

fn number_word(edit rng: random.Rng, number: u64) -> Text {
  match rng.below(7) {
    0 => "0x{number.hex(1)}"
    1 => "0x{number.hex(16).upper_ascii()}"
    2 => "0o{number.to_radix(8, 1)}"
    3 => "0b{number.to_radix(2, 1)}"
    else => "{number}"
  }
}

fn pick(edit rng: random.Rng, choices: [Str]) -> Text { choices[rng.below(choices.size)] }
