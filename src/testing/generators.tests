// Draws policies, edits and calls. All but wide policies and value lists stay in the small world.
import random
import ../calls { Args, Call, Verdict, max_number }
import ../rules { Condition, Policy, Rule }
import ./fixtures { default_rule, without_default }
import ./models { plain_loosens }
import ./small_world { rule_edges, spread }

pub fn random_conditions(edit rng: random.Rng, count: Size) -> List<Condition> {
  List.filled_by(count, _ => {
    // The full mask is the likeliest, so that rules often compare the same bits.
    mask = spread(min(rng.between(1, 11), 7))
    arg: u8 = if rng.chance(0.6) { 0 } else { 5 }
    Condition { arg, mask, value: spread(rng.below(8)) & mask, is_equal: rng.chance(0.75) }
  })
}

pub fn random_verdict(edit rng: random.Rng) -> Verdict {
  verdicts: List<Verdict> = [:allow, :allow, :allow, :log, :errno(1), :errno(2), :trap, :kill]
  verdicts[rng.below(verdicts.size)]
}

pub fn random_policy(edit rng: random.Rng, is_crowded: Bool = false) -> Policy {
  if is_crowded { random_crowded_policy(edit rng) } else { random_short_policy(edit rng) }
}

fn random_short_policy(edit rng: random.Rng) -> Policy {
  var rules = List<Rule>()
  line_count = rng.below(20)
  for line in 0..line_count {
    conditions = random_conditions(edit rng, if rng.chance(0.15) { 0 } else { rng.between(1, 3) })
    verdict = random_verdict(edit rng)
    for _ in 0..rng.between(1, 2) {
      a = rule_edges[rng.below(rule_edges.size)]
      b = if rng.chance(0.4) { a } else { rule_edges[rng.below(rule_edges.size)] }
      rules.push(Rule { line, first: min(a, b), last: max(a, b), conditions, verdict })
    }
  }

  Policy(rules, random_verdict(edit rng), line_count)
}

// Many rules whose ranges overlap, and which nearly all have conditions, so that they get sifted.
fn random_crowded_policy(edit rng: random.Rng) -> Policy {
  var rules = List<Rule>()
  for line in 0..60 {
    conditions = random_conditions(edit rng, if rng.chance(0.03) { 0 } else { rng.between(2, 3) })
    verdict = random_verdict(edit rng)
    for _ in 0..rng.between(1, 2) {
      a = rule_edges[rng.below(rule_edges.size)]
      b = rule_edges[rng.below(rule_edges.size)]
      first = if rng.chance(0.5) { 0 } else { min(a, b) }
      last = if rng.chance(0.5) { max_number } else { max(a, b) }
      rules.push(Rule { line, first, last, conditions, verdict })
    }
  }

  Policy(rules, random_verdict(edit rng), 60)
}

// Gives the lines more entries, which are mostly single numbers and often repeat or overlap.
pub fn with_more_entries(edit rng: random.Rng, policy: Policy) -> Policy {
  fallback = default_rule(policy)
  var rules = List<Rule>()
  for rule in without_default(policy) {
    rules.push(rule)
    while rng.chance(0.5) {
      a = rule_edges[rng.below(rule_edges.size)]
      b = if rng.chance(0.7) { a } else { rule_edges[rng.below(rule_edges.size)] }
      rules.push(Rule { ..rule, first: min(a, b), last: max(a, b) })
    }
  }

  Policy(rules, fallback.verdict, fallback.line)
}

// Makes a few of the edits that a person might, or now and then writes a whole new policy.
pub fn random_edit(edit rng: random.Rng, policy: Policy) -> Policy {
  if rng.chance(0.2) { return random_policy(edit rng) }

  var default_verdict = default_rule(policy).verdict
  var lines = List<List<Rule>>()
  for line in without_default(policy).chunks_by(rule => rule.line) { lines.push(line) }

  for _ in 0..rng.between(1, 4) {
    if lines.is_empty() { break }
    at = rng.below(lines.size)
    verdict = random_verdict(edit rng)
    conditions = random_conditions(edit rng, rng.between(0, 3))
    edge = rule_edges[rng.below(rule_edges.size)]
    var line = lines.remove(at)
    match rng.below(7) {
      0 => continue
      1 => default_verdict = verdict
      2 => for edit rule in line { rule.verdict = verdict }
      3 => for edit rule in line { rule.conditions = conditions }
      4 => line[0] = Rule {
        ..line[0],
        first: min(line[0].last, edge),
        last: max(line[0].last, edge),
      }
      5 => lines.insert(at, line.map(rule => Rule { ..rule, conditions, verdict }))
      else => {}
    }

    lines.insert(if rng.chance(0.5) { at } else { rng.between(0, lines.size) }, line)
  }

  var rules = List<Rule>()
  for line, entries in lines { rules.append(entries.map(rule => Rule { ..rule, line })) }
  Policy(rules, default_verdict, lines.size)
}

// Each is made from the one before, and is usually as strict, which unrelated policies seldom are.
pub fn random_revisions(edit rng: random.Rng, count: Size) -> List<Policy> {
  var policy = random_policy(edit rng), revisions = List<Policy>()
  for _ in 0..count {
    revisions.push(policy)
    for _ in 0..5 {
      edited = random_edit(edit rng, policy)
      if rng.chance(0.1) or not plain_loosens(policy, edited) {
        policy = edited
        break
      }
    }
  }

  revisions
}

// Numbers of every length, and often one at an end of the range.
fn random_bits(edit rng: random.Rng) -> u64 {
  [0, u64.max_value(), rng.next(), rng.next() >> rng.below(64)][rng.below(4)]
}

// A policy that uses the whole format: long lines, every argument, and numbers of any size.
pub fn random_wide_policy(edit rng: random.Rng) -> Policy {
  var rules = List<Rule>()
  line_count = rng.below(10)
  for line in 0..line_count {
    longest = if rng.chance(0.1) { 40 } else { 3 }
    conditions = List.filled_by(rng.between(0, longest), _ => {
      mask = max(random_bits(edit rng), 1)
      value = random_bits(edit rng) & mask
      Condition { arg: u8(rng.below(6)), mask, value, is_equal: rng.chance(0.5) }
    })

    code = [1, 4095, rng.between(1, 4095)][rng.below(3)]
    verdict: Verdict = if rng.chance(0.3) { :errno(u16(code)) } else { random_verdict(edit rng) }
    for _ in 0..rng.between(1, longest) {
      a = u32.wrap(random_bits(edit rng))
      b = if rng.chance(0.4) { a } else { u32.wrap(random_bits(edit rng)) }
      rules.push(Rule { line, first: min(a, b), last: max(a, b), conditions, verdict })
    }
  }

  Policy(rules, random_verdict(edit rng), line_count)
}

// For each rule, calls that meet its conditions or just miss one, on both sides of its range's
// ends.
pub fn calls_near_rules(edit rng: random.Rng, policy: Policy) -> List<Call> {
  var calls = List<Call>()
  for rule in policy.rules {
    var args: Args = [0; 6]
    for edit arg in args { arg = random_bits(edit rng) }
    for each in rule.conditions {
      if each.is_equal { args[each.arg] = (args[each.arg] & ~each.mask) | each.value }
    }

    for number in [rule.first -% 1, rule.first, rule.last, rule.last +% 1] {
      calls.push(Call { number, args })
    }

    for each in rng.sample(rule.conditions, 2) {
      for change in [0, 1, u64.max_value(), u64(1) << rng.below(64)] {
        var near = copy args
        near[each.arg] = each.value +% change
        calls.push(Call { number: rule.first, args: near })
      }
    }
  }

  calls
}

// Nearly every rule names a value of arg1, so that the list is worth dividing.
pub fn random_value_list(edit rng: random.Rng) -> Policy {
  rules = List.filled_by(rng.between(30, 150), line => {
    var conditions = List<Condition>()
    mask: u64 = if rng.chance(0.9) { 127 } else { u64(rng.between(1, 127)) }
    is_equal = rng.chance(0.98)
    for _ in 0..if is_equal { 1 } else { rng.between(1, 200) } {
      conditions.push(Condition { arg: 1, mask, value: rng.next() & mask, is_equal })
    }

    if rng.chance(0.3) {
      conditions.push(Condition {
        arg: 0,
        mask: 3,
        value: rng.next() & 3,
        is_equal: rng.chance(0.5),
      })
    }

    Rule { line, first: 0, last: max_number, conditions, verdict: random_verdict(edit rng) }
  })

  Policy(rules, random_verdict(edit rng), rules.size)
}

// Replaces some of the rules, or all of them, with those of another list.
pub fn edit_value_list(edit rng: random.Rng, policy: Policy) -> Policy {
  other = random_value_list(edit rng)
  share = [0.02, 0.3, 1.0][rng.below(3)]
  var rules = copy without_default(policy)
  for at in 0..min(rules.size, without_default(other).size) {
    if rng.chance(share) { rules[at] = other.rules[at] }
  }

  Policy(rules, random_verdict(edit rng), rules.size)
}
