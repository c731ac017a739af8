// Searches once for a whole span of call numbers, so that its pieces don't each have to.
//
// Without this, n rules with overlapping ranges would make n pieces, each of which compares every
// pair of its n rules.
import ./calls { Call }
import ./reach { Budget, reach_past }
import ./rules { Rule, first_match, is_caught }

// Sifting pays only if this many rules cut the span into pieces, and this many need a search.
const min_rules = 6

// Drops the rules that are hidden throughout the span. Adds to `unhidden` the lines that need no
// more searches, since they're reachable in every piece that no unconditional rule settles first.
pub fn sift(
  take rules: List<Rule>,
  first: u32,
  last: u32,
  edit unhidden: Set<Int>,
  edit budget: Budget,
) -> List<Rule> {
  claim every call: Call {
    if first <= call.number <= last { first_match(result, call) == first_match(old rules, call) }
  }

  partial = rules.count(rule => not rule.covers(first, last))
  if partial < min_rules { return rules }
  if rules.count(rule => needs_search(rule, first, last, unhidden)) < min_rules { return rules }

  // `anywhere` has the rules that could hide a later one in some piece, and `everywhere` in all.
  var kept = List<Rule>(), anywhere = List<Rule>(), everywhere = List<Rule>()
  for at, rule in rules {
    invariant every call: Call {
      if first <= call.number <= last {
        first_match(kept, call) == first_match(rules[..at], call)
          and if is_caught(everywhere, call.args) { first_match(kept, call) is not none }
      }
    }

    if needs_search(rule, first, last, unhidden) {
      if reach_past(anywhere, rule.conditions, edit budget) is :reachable {
        unhidden.add(rule.line)
      } else if reach_past(everywhere, rule.conditions, edit budget) is :unreachable {
        continue
      }
    }

    kept.push(rule)
    if not rule.conditions.is_empty() { anywhere.push(rule) }
    if rule.covers(first, last) { everywhere.push(rule) }
  }

  kept
}

// A piece has at most one rule with no conditions, so it can search for that itself.
fn needs_search(rule: Rule, first: u32, last: u32, unhidden: Set<Int>) -> Bool {
  rule.covers(first, last) and not rule.conditions.is_empty() and not unhidden.has(rule.line)
}
