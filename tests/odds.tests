// Works out the chances in NOTES.md the long way, by weighing each story of what happened.
import flaky { Policy, Streak, Tally }

// The chance that a test which isn't broken fails this many times in a row. Each failure adds to
// its record, and so makes the next one likelier.
fn chance_by_luck(background: Tally, failures: Int) -> F64 {
  var chance = 1.0
  for i in 0..failures {
    failed = background.failures + i
    chance *= (F64(failed) + 0.05 * 5.0) / F64(background.passes + failed + 5)
  }

  chance
}

// How likely it was that a test would have this streak and not be broken on the revision. Either it
// was all luck, or the test was broken nearby and has been fixed, at odds of one to four.
pub fn weight_of_luck(background: Tally, streak: Streak, policy: Policy) -> F64 {
  never_broken =
    (1.0 - policy.breakage_rate) * chance_by_luck(background, streak.here + streak.nearby)
  if streak.nearby == 0 { return never_broken }
  never_broken + policy.breakage_rate / 4.0 * chance_by_luck(background, streak.here)
}

pub fn chance_broken(background: Tally, streak: Streak, policy: Policy) -> F64 {
  policy.breakage_rate / (policy.breakage_rate + weight_of_luck(background, streak, policy))
}
