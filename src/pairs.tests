import random
import ./calls { Call }
import ./changes { Ruling }
import ./reach { default_effort }
import ./rules { Policy }
import ./testing/fixtures { parse_policy, pigeonhole_policy }
import ./testing/generators { edit_value_list, random_edit, random_policy, random_value_list }
import ./testing/models { plain_change }
import ./testing/small_world { small_world_args, small_world_numbers, value_list_args }

fn findings_for(before: Policy, after: Policy, number: u32, effort: Size) -> Findings {
  var finder = Finder(:every_change, effort)
  sides = Sides {
    before: before.rules.filter(rule => rule.covers(number, number)),
    after: after.rules.filter(rule => rule.covers(number, number)),
  }

  finder.find_changes(sides)
}

// The arguments are tried in order, so each change keeps its first.
fn expect_findings(before: Policy, after: Policy, number: u32, all_args: [Args]) {
  var examples = Map<Change, Args>()
  for args in all_args {
    change = plain_change(before, after, Call { number, args }) else continue
    if not examples.has(change) { examples[change] = args }
  }

  expect findings_for(before, after, number, default_effort)
    == Findings { examples, is_settled: true }
}

test "the changes for a number are those that trying all arguments finds" (seed: u64) {
  var rng = random.new(seed)
  before = random_policy(edit rng)
  after = random_edit(edit rng, before)
  in_order = small_world_args().sorted_by(args => (args[0], args[5]))
  for number in small_world_numbers { expect_findings(before, after, number, in_order) }
}

test "dividing a long list of values loses no change and no least example" (seed: u64) {
  var rng = random.new(seed)
  before = random_value_list(edit rng)
  expect_findings(before, edit_value_list(edit rng, before), 1, value_list_args())
}

test "what was found before the search gave up is kept" {
  hard = pigeonhole_policy(4)
  before = parse_policy("errno 1 1 if arg5 == 9\n{hard}")
  after = parse_policy("errno 2 1 if arg5 == 9\n{hard.replace("allow", "log")}")
  change = Change {
    before: Ruling { line: 1, verdict: :errno(1) },
    after: Ruling { line: 1, verdict: :errno(2) },
  }

  examples = Map<Change, Args>.of_pairs([(change, [0, 0, 0, 0, 0, 9])])
  expect findings_for(before, after, 1, 100) == Findings { examples, is_settled: false }
  expect findings_for(before, after, 1, default_effort) == Findings { examples, is_settled: true }
}
