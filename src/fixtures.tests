// Helpers that the tests of several modules share: a plain reading of the rules, and random
// policies over a world that's small enough to try every call in it.
import random
import ./calls { Args, Call, Verdict, max_number }
import ./changes { Change, Ruling }
import ./policy_file { PolicyReader }
import ./rules { Condition, Policy, Rule }

pub fn parse_policy(text: Str) -> Policy {
  var reader = PolicyReader()
  for index, line in text.lines() { reader.add_line(index + 1, line) }
  reader.finish() else panic("the policy has no default")
}

pub fn default_rule(policy: Policy) -> Rule { policy.rules[policy.rules.size - 1] }

pub fn without_default(policy: Policy) -> [Rule] { policy.rules[..policy.rules.size - 1] }

// The plain version, which shares no code with the program.
pub fn meets(conditions: [Condition], args: Args) -> Bool {
  for condition in conditions {
    bits = args[condition.arg] & condition.mask
    if condition.is_equal and bits != condition.value { return false }
    if not condition.is_equal and bits == condition.value { return false }
  }

  true
}

pub fn deciding_rule(policy: Policy, call: Call) -> Rule {
  for rule in policy.rules {
    if rule.first <= call.number <= rule.last and meets(rule.conditions, call.args) { return rule }
  }

  panic("the default matches every call")
}

// Reads each policy in order, and then looks for each kind of verdict in turn.
pub fn plain_verdict(policies: [Policy], call: Call) -> Verdict {
  verdicts = policies.map(policy => deciding_rule(policy, call).verdict)
  if verdicts.has(:kill) { return :kill }
  if verdicts.has(:trap) { return :trap }
  for verdict in verdicts {
    if verdict is :errno(_) { return verdict }
  }

  if verdicts.has(:log) { :log } else { :allow }
}

// Whether some call of the small world gets a milder verdict from the second policy.
pub fn plain_loosens(before: Policy, after: Policy) -> Bool {
  small_world_calls().any(call => {
    match (deciding_rule(before, call).verdict, deciding_rule(after, call).verdict) {
      (:kill, now) => now is not :kill
      (:trap, now) => now is not :kill | :trap
      (:errno(_), now) => now is :allow | :log
      (:log, now) => now is :allow
      (:allow, _) => false
    }
  })
}

pub fn plain_change(before: Policy, after: Policy, call: Call) -> Change? {
  was = deciding_rule(before, call)
  now = deciding_rule(after, call)
  if was.verdict == now.verdict { return none }
  Change {
    before: Ruling { line: was.line, verdict: was.verdict },
    after: Ruling { line: now.line, verdict: now.verdict },
  }
}

// Random conditions use only bits 0, 1 and 63, of the first and last arguments.
fn spread(three_bits: Int) -> u64 { u64(three_bits & 3) | (u64(three_bits >> 2) << 63) }

pub fn small_world_args() -> List<Args> {
  List.filled_by(64, n => [spread(n % 8), 0, 0, 0, 0, spread(n / 8)])
}

pub fn random_conditions(edit rng: random.Rng, count: Size) -> List<Condition> {
  List.filled_by(count, _ => {
    // The full mask is the likeliest, so that rules often compare the same bits.
    mask = spread(min(rng.between(1, 11), 7))
    arg: u8 = if rng.chance(0.6) { 0 } else { 5 }
    Condition { arg, mask, value: spread(rng.below(8)) & mask, is_equal: rng.chance(0.75) }
  })
}

// Rules start and end at these numbers, which include the edges of the bitmap and of a u32.
const rule_edges: List<u32> = [0, 1, 2, 3, 63, 64, 1023, 1024, max_number - 1, max_number]

// Those numbers, and both ends of each gap between them.
pub const small_world_numbers: List<u32> = rule_edges + [4, 62, 65, 1022, 1025, max_number - 2]

pub fn small_world_calls() -> List<Call> {
  small_world_numbers.flat_map(number => small_world_args().map(args => Call { number, args }))
}

pub fn random_verdict(edit rng: random.Rng) -> Verdict {
  verdicts: List<Verdict> = [:allow, :allow, :allow, :log, :errno(1), :errno(2), :trap, :kill]
  verdicts[rng.below(verdicts.size)]
}

pub fn random_policy(edit rng: random.Rng, is_crowded: Bool = false) -> Policy {
  if is_crowded { random_crowded_policy(edit rng) } else { random_short_policy(edit rng) }
}

fn random_short_policy(edit rng: random.Rng) -> Policy {
  var rules = List<Rule>()
  line_count = rng.below(20)
  for line in 0..line_count {
    conditions = random_conditions(edit rng, if rng.chance(0.15) { 0 } else { rng.between(1, 3) })
    verdict = random_verdict(edit rng)
    for _ in 0..rng.between(1, 2) {
      a = rule_edges[rng.below(rule_edges.size)]
      b = if rng.chance(0.4) { a } else { rule_edges[rng.below(rule_edges.size)] }
      rules.push(Rule { line, first: min(a, b), last: max(a, b), conditions, verdict })
    }
  }

  Policy(rules, random_verdict(edit rng), line_count)
}

// Many rules whose ranges overlap, and which nearly all have conditions, so that they get sifted.
fn random_crowded_policy(edit rng: random.Rng) -> Policy {
  var rules = List<Rule>()
  for line in 0..60 {
    conditions = random_conditions(edit rng, if rng.chance(0.03) { 0 } else { rng.between(2, 3) })
    verdict = random_verdict(edit rng)
    for _ in 0..rng.between(1, 2) {
      a = rule_edges[rng.below(rule_edges.size)]
      b = rule_edges[rng.below(rule_edges.size)]
      first = if rng.chance(0.5) { 0 } else { min(a, b) }
      last = if rng.chance(0.5) { max_number } else { max(a, b) }
      rules.push(Rule { line, first, last, conditions, verdict })
    }
  }

  Policy(rules, random_verdict(edit rng), 60)
}

// Gives the lines more entries, which are mostly single numbers and often repeat or overlap.
pub fn with_more_entries(edit rng: random.Rng, policy: Policy) -> Policy {
  fallback = default_rule(policy)
  var rules = List<Rule>()
  for rule in without_default(policy) {
    rules.push(rule)
    while rng.chance(0.5) {
      a = rule_edges[rng.below(rule_edges.size)]
      b = if rng.chance(0.7) { a } else { rule_edges[rng.below(rule_edges.size)] }
      rules.push(Rule { ..rule, first: min(a, b), last: max(a, b) })
    }
  }

  Policy(rules, fallback.verdict, fallback.line)
}

// Makes a few of the edits that a person might, or now and then writes a whole new policy.
pub fn random_edit(edit rng: random.Rng, policy: Policy) -> Policy {
  if rng.chance(0.2) { return random_policy(edit rng) }

  var default_verdict = default_rule(policy).verdict
  var lines = List<List<Rule>>()
  for line in without_default(policy).chunks_by(rule => rule.line) { lines.push(line) }

  for _ in 0..rng.between(1, 4) {
    if lines.is_empty() { break }
    at = rng.below(lines.size)
    verdict = random_verdict(edit rng)
    conditions = random_conditions(edit rng, rng.between(0, 3))
    edge = rule_edges[rng.below(rule_edges.size)]
    var line = lines.remove(at)
    match rng.below(7) {
      0 => continue
      1 => default_verdict = verdict
      2 => for edit rule in line { rule.verdict = verdict }
      3 => for edit rule in line { rule.conditions = conditions }
      4 => line[0] = Rule {
        ..line[0],
        first: min(line[0].last, edge),
        last: max(line[0].last, edge),
      }
      5 => lines.insert(at, line.map(rule => Rule { ..rule, conditions, verdict }))
      else => {}
    }

    lines.insert(if rng.chance(0.5) { at } else { rng.between(0, lines.size) }, line)
  }

  var rules = List<Rule>()
  for line, entries in lines { rules.append(entries.map(rule => Rule { ..rule, line })) }
  Policy(rules, default_verdict, lines.size)
}

// Each is made from the one before, and is usually as strict, which unrelated policies seldom are.
pub fn random_revisions(edit rng: random.Rng, count: Size) -> List<Policy> {
  var policy = random_policy(edit rng), revisions = List<Policy>()
  for _ in 0..count {
    revisions.push(policy)
    for _ in 0..5 {
      edited = random_edit(edit rng, policy)
      if rng.chance(0.1) or not plain_loosens(policy, edited) {
        policy = edited
        break
      }
    }
  }

  revisions
}

// The rules whose line decides no call of the small world that's in their range.
pub fn hidden_entries(policy: Policy) -> List<Rule> {
  decided = Set.of(small_world_calls().map(call => (deciding_rule(policy, call).line, call.number)))
  policy.rules.filter(rule => {
    not decided.any(((line, number)) => line == rule.line and rule.first <= number <= rule.last)
  })
}

// Numbers of every length, and often one at an end of the range.
fn random_bits(edit rng: random.Rng) -> u64 {
  [0, u64.max_value(), rng.next(), rng.next() >> rng.below(64)][rng.below(4)]
}

// A policy that uses the whole format: long lines, every argument, and numbers of any size.
pub fn random_wide_policy(edit rng: random.Rng) -> Policy {
  var rules = List<Rule>()
  line_count = rng.below(10)
  for line in 0..line_count {
    longest = if rng.chance(0.1) { 40 } else { 3 }
    conditions = List.filled_by(rng.between(0, longest), _ => {
      mask = max(random_bits(edit rng), 1)
      value = random_bits(edit rng) & mask
      Condition { arg: u8(rng.below(6)), mask, value, is_equal: rng.chance(0.5) }
    })

    code = [1, 4095, rng.between(1, 4095)][rng.below(3)]
    verdict: Verdict = if rng.chance(0.3) { :errno(u16(code)) } else { random_verdict(edit rng) }
    for _ in 0..rng.between(1, longest) {
      a = u32.wrap(random_bits(edit rng))
      b = if rng.chance(0.4) { a } else { u32.wrap(random_bits(edit rng)) }
      rules.push(Rule { line, first: min(a, b), last: max(a, b), conditions, verdict })
    }
  }

  Policy(rules, random_verdict(edit rng), line_count)
}

// For each rule, calls that meet its conditions or just miss one, on both sides of its range's
// ends.
pub fn calls_near_rules(edit rng: random.Rng, policy: Policy) -> List<Call> {
  var calls = List<Call>()
  for rule in policy.rules {
    var args: Args = [0; 6]
    for edit arg in args { arg = random_bits(edit rng) }
    for each in rule.conditions {
      if each.is_equal { args[each.arg] = (args[each.arg] & ~each.mask) | each.value }
    }

    for number in [rule.first -% 1, rule.first, rule.last, rule.last +% 1] {
      calls.push(Call { number, args })
    }

    for each in rng.sample(rule.conditions, 2) {
      for change in [0, 1, u64.max_value(), u64(1) << rng.below(64)] {
        var near = copy args
        near[each.arg] = each.value +% change
        calls.push(Call { number: rule.first, args: near })
      }
    }
  }

  calls
}

// Its `allow` line is unreachable, but that's hard to find out.
pub fn pigeonhole_policy(holes: Int) -> Text { pigeonhole_rules(holes) + "allow 1\ndefault trap\n" }

// Call 1 gets past these only if its arguments' bits put each pigeon in a hole of its own, with one
// hole too few. That's a well-known way to make a search take exponential time.
pub fn pigeonhole_rules(holes: Int) -> Text {
  var text = ""
  for pigeon in 0..=holes {
    text.add("kill 1 if arg{pigeon / 4} & {((u64(1) << holes) - 1) << (pigeon % 4 * 16)} == 0\n")
  }

  for hole in 0..holes {
    for a in 0..=holes {
      for b in 0..a {
        text.add("kill 1 if {is_in_hole(a, hole)} and {is_in_hole(b, hole)}\n")
      }
    }
  }

  text
}

fn is_in_hole(pigeon: Int, hole: Int) -> Text {
  bit = u64(1) << (pigeon % 4 * 16 + hole)
  "arg{pigeon / 4} & {bit} == {bit}"
}

// Long lists of values use only the low two bits of arg0 and the low seven of arg1.
pub fn value_list_args() -> List<Args> {
  List.filled_by(512, n => [u64(n / 128), u64(n % 128), 0, 0, 0, 0])
}

// Nearly every rule names a value of arg1, so that the list is worth dividing.
pub fn random_value_list(edit rng: random.Rng) -> Policy {
  rules = List.filled_by(rng.between(30, 150), line => {
    var conditions = List<Condition>()
    mask: u64 = if rng.chance(0.9) { 127 } else { u64(rng.between(1, 127)) }
    is_equal = rng.chance(0.98)
    for _ in 0..if is_equal { 1 } else { rng.between(1, 200) } {
      conditions.push(Condition { arg: 1, mask, value: rng.next() & mask, is_equal })
    }

    if rng.chance(0.3) {
      conditions.push(Condition {
        arg: 0,
        mask: 3,
        value: rng.next() & 3,
        is_equal: rng.chance(0.5),
      })
    }

    Rule { line, first: 0, last: max_number, conditions, verdict: random_verdict(edit rng) }
  })

  Policy(rules, random_verdict(edit rng), rules.size)
}

// Replaces some of the rules, or all of them, with those of another list.
pub fn edit_value_list(edit rng: random.Rng, policy: Policy) -> Policy {
  other = random_value_list(edit rng)
  share = [0.02, 0.3, 1.0][rng.below(3)]
  var rules = copy without_default(policy)
  for at in 0..min(rules.size, without_default(other).size) {
    if rng.chance(share) { rules[at] = other.rules[at] }
  }

  Policy(rules, random_verdict(edit rng), rules.size)
}
