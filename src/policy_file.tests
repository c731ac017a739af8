import random
import ./testing/fixtures { parse_policy }
import ./testing/generators { random_wide_policy }
import ./testing/writing { write_policy }

test "each range on a line becomes a rule, and the default comes last" {
  policy = parse_policy("""
    default errno 38  # ENOSYS

    log 2 7-9 if arg1 & 0o3 != 0 and arg5 == 0x10
    kill any
    """)
  conditions: List<Condition> = [
    Condition { arg: 1, mask: 3, value: 0, is_equal: false },
    Condition { arg: 5, mask: all_bits, value: 16, is_equal: true },
  ]
  expect policy.rules == [
    Rule { line: 3, first: 2, last: 2, conditions, verdict: :log },
    Rule { line: 3, first: 7, last: 9, conditions, verdict: :log },
    Rule { line: 4, first: 0, last: max_number, conditions: [], verdict: :kill },
    Rule { line: 1, first: 0, last: max_number, conditions: [], verdict: :errno(38) },
  ]
}

test "any policy reads back, however it's written" (seed: u64) {
  var rng = random.new(seed)
  written = write_policy(edit rng, random_wide_policy(edit rng))
  expect parse_policy(written.text()).rules == written.policy.rules
}

test "every verdict reads back as it's shown" (verdict: Verdict) {
  expect parse_policy("default {verdict}").rules[0].verdict == verdict
}

fn complaint(text: Str) -> Text {
  _ = parse_policy(text) catch e { return e.message }
  "none"
}

test "a mistake is refused, and not guessed at" {
  a_call = "expected a call number, a rising range such as 3-5, or any, but found"
  expect complaint("permit 1") == `expected allow, log, errno, trap or kill, but found "permit"`
  expect complaint("errno 0 1") == `expected an errno from 1 to 4095, but found "0"`
  expect complaint("errno 4096 1") == `expected an errno from 1 to 4095, but found "4096"`
  expect complaint("errno 1") == "{a_call} the end of the line"
  expect complaint("allow if arg0 == 1") == "{a_call} \"if\""
  expect complaint("allow 5-3") == "{a_call} \"5-3\""
  expect complaint("allow 5-") == "{a_call} \"5-\""
  expect complaint("allow 4294967296") == "{a_call} \"4294967296\""
  expect complaint("allow 1 if") == "expected one of arg0 to arg5, but found the end of the line"
  expect complaint("allow 1 if arg6 == 1") == `expected one of arg0 to arg5, but found "arg6"`
  expect complaint("allow 1 if arg0 < 1") == `expected == or !=, but found "<"`
  expect complaint("allow 1 if arg0 == 0644") == `expected a value, but found "0644"`
  expect complaint("allow 1 if arg0 & 0 == 0") == "the mask has no bits"
  expect complaint("allow 1 if arg0 & 1 != 2") == "the value has bits outside the mask"
  expect complaint("allow 1 if arg0 == 1 or arg0 == 2")
    == `expected "and" or the end of the line, but found "or"`
  expect complaint("default kill 1") == `expected the end of the line, but found "1"`
  expect complaint("default kill\ndefault allow") == "there's already a default, on line 1"
}

expect PolicyReader().finish() is none
