// Helpers for policies that tests write by hand, or take apart.
import ../policy_file { PolicyReader }
import ../rules { Policy, Rule }

pub fn parse_policy(text: Str) -> Policy {
  var reader = PolicyReader()
  for index, line in text.lines() { reader.add_line(index + 1, line) }
  reader.finish() else panic("the policy has no default")
}

pub fn default_rule(policy: Policy) -> Rule { policy.rules[policy.rules.size - 1] }

pub fn without_default(policy: Policy) -> [Rule] { policy.rules[..policy.rules.size - 1] }

// Its `allow` line is unreachable, but that's hard to find out.
pub fn pigeonhole_policy(holes: Int) -> Text { pigeonhole_rules(holes) + "allow 1\ndefault trap\n" }

// Call 1 gets past these only if its arguments' bits put each pigeon in a hole of its own, with one
// hole too few. That's a well-known way to make a search take exponential time.
pub fn pigeonhole_rules(holes: Int) -> Text {
  var text = ""
  for pigeon in 0..=holes {
    text.add("kill 1 if arg{pigeon / 4} & {((u64(1) << holes) - 1) << (pigeon % 4 * 16)} == 0\n")
  }

  for hole in 0..holes {
    for a in 0..=holes {
      for b in 0..a {
        text.add("kill 1 if {is_in_hole(a, hole)} and {is_in_hole(b, hole)}\n")
      }
    }
  }

  text
}

fn is_in_hole(pigeon: Int, hole: Int) -> Text {
  bit = u64(1) << (pigeon % 4 * 16 + hole)
  "arg{pigeon / 4} & {bit} == {bit}"
}
