// Helpers that the tests of several modules share.
import ./policy_file { PolicyReader }
import ./rules { Policy }

pub fn parse_policy(text: Str) -> Policy {
  var reader = PolicyReader()
  for index, line in text.lines() { reader.add_line(index + 1, line) }
  reader.finish() else panic("the policy has no default")
}
