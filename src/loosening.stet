// Looks for one call that gets a milder verdict from a new policy than from the old.
import ./calls { Call }
import ./changes { change_of, is_lockdown, is_looser }
import ./comparison { Comparison }
import ./reach { default_effort }
import ./rules { Policy, first_match }
import ./sides { plainly_tightens }

pub type Loosening = found(Call) | absent | gave_up

pub fn find_loosening(before: Policy, after: Policy, effort: Size = default_effort) -> Loosening {
  claim if result is :found(call) {
    is_looser(change_of(first_match(before.rules, call), first_match(after.rules, call)))
  }

  claim every call: Call {
    if result is :absent {
      not is_looser(change_of(first_match(before.rules, call), first_match(after.rules, call)))
    }
  }

  claim if is_lockdown(before.rules, after.rules) { result is :absent }

  if plainly_tightens(before.rules, after.rules) { return :absent }
  comparison = Comparison(before, after, effort, :one_looser_call)
  if comparison.changes.values().first() is some(extent) { return :found(extent.example) }
  if comparison.unsettled.is_empty() { :absent } else { :gave_up }
}
