import random
import ./calls { Call }
import ./testing/generators { edit_value_list, random_value_list }
import ./testing/models { plain_change }
import ./testing/small_world { value_list_args }

test "dividing a long list of values miscounts no call" (seed: u64) {
  var rng = random.new(seed), changed = Map<Change, i128>()
  before = random_value_list(edit rng)
  after = edit_value_list(edit rng, before)
  all_args = value_list_args()
  sample = List.filled_by(1000, _ => {
    Seen { call: Call { number: 1, args: all_args[rng.below(all_args.size)] }, count: 3 }
  })

  for seen in sample {
    if plain_change(before, after, seen.call) is some(change) {
      changed.get_or_insert(change, 0) += 3
    }
  }

  expect Impact(before, after, sample) == Impact { calls: 3000, changed }
}
