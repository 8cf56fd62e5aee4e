// How long testers wait for a seed after wrong keys.

// The claims and `doubled_delay` write out 3 on purpose, so that a mistake here fails a proof.
const first_delayed_failure = 3

pub type PositiveDuration = Duration where it > 0s, "must be more than 0"

pub data Policy { first_delay: PositiveDuration, ceiling: PositiveDuration }

// The wait as the spec words it, for claims.
pub spec fn doubled_delay(policy: Policy, failures: Int) -> Duration {
  claim 0s <= result <= policy.ceiling

  if failures < 3 { return 0s }
  if failures == 3 { return min(policy.first_delay, policy.ceiling) }
  min(doubled_delay(policy, failures - 1) * 2, policy.ceiling)
}

// Returns how long no seed is granted after the wrong key that brings the count to `failures`.
pub fn Policy.delay(self, failures: Size) -> Duration {
  claim result == doubled_delay(self, failures)
  claim result <= @ceiling
  claim (result > 0s) == (failures >= 3)

  if failures < first_delayed_failure { return 0s }

  var delay: Duration = min(@first_delay, @ceiling), counted = first_delayed_failure
  while counted < failures and delay < @ceiling {
    delay = min(delay * 2, @ceiling)
    counted += 1
  }

  // If the loop stopped early at the ceiling, the rest of the failures can't lower the delay.
  proof more_failures_wait_no_less(self, counted, failures)
  delay
}

proof fn more_failures_wait_no_less(policy: Policy, fewer: Int, more: Int) {
  require fewer <= more
  claim doubled_delay(policy, fewer) <= doubled_delay(policy, more)
  decreases more - fewer

  if fewer < more { more_failures_wait_no_less(policy, fewer, more - 1) }
}

pub proof fn delay_never_decreases(policy: Policy, fewer: Size, more: Size) {
  require fewer <= more
  claim policy.delay(fewer) <= policy.delay(more)

  more_failures_wait_no_less(policy, fewer, more)
}
