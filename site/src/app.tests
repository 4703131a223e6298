// The whole page, used at random. Each subject has a file of its own, and steps/ has what they
// share.
import test_tabs
import ./rules/lease { lease_on }
import ./steps/player { open_weekday }
import ./steps/tenant { morning_of }

with test_tabs

test "random clicks and keys don't break the page" {
  set_time_limit(120s)
  open_weekday("Monday").run_random_steps(40)
}

test "random clicks and keys don't break a lease" {
  set_time_limit(120s)
  morning_of(lease_on(9, 73_000)).run_random_steps(40)
}
