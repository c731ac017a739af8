// Counts of calls, refusals and comparisons. One line of a sample can stand for 2^63 - 1 calls, so
// the totals are wide.
import ./graph { Decision }
import ./sample { Count }

pub data Tally { calls: i128 = 0, refused: i128 = 0, comparisons: i128 = 0 }

pub fn Tally.record(edit self, decision: Decision, count: Count = 1) {
  @calls += count
  if decision.verdict.is_refusal() { @refused += count }
  @comparisons += i128(count) * decision.comparisons
}

pub fn Tally.add(edit self, other: Tally) {
  @calls += other.calls
  @refused += other.refused
  @comparisons += other.comparisons
}

// Comparisons per call, to two places, or a dash if there were no calls.
pub fn Tally.average(self) -> Text {
  hundredths = @comparisons.mul_div(100, @calls, :half_even) else return "-"
  "{hundredths / 100}.{Int(hundredths % 100).zero_pad(2)}"
}

pub fn Tally.summary(self) -> Text {
  "calls: {@calls}, refused: {@refused}, comparisons per call: {@average()}\n"
}
