// Estimates how often a test fails when nothing is broken, and so what a streak of failures means.
//
// A test is either broken, and always fails, or else it fails at its background rate. That rate is
// never known exactly, so it's kept as a beta distribution. A test with a short history then needs
// a longer streak to be called broken than a test with a long clean one.
import ./policy { Policy }
import ./results { Tally }

// A test with no history is taken to fail 5% of the time. That guess weighs as much as five runs.
const assumed_failures = 0.25
const assumed_passes = 4.75

// One revision in five is taken to fix a test that was broken on the one before.
const odds_of_fix = 0.25

// A past streak is left out of the background rate if it's this likely to have been a breakage. If
// it took as much as a verdict, each short one that counted would make the next look like luck.
const past_confidence = 0.9

// A test's failures on one revision, and on those around it as far as one where it passed.
pub data Streak { here: Size = 0, nearby: Size = 0 }

pub fn Streak.total(self) -> Size { @here + @nearby }

// The estimated chance that one run fails, if the test isn't broken.
pub fn failure_rate(background: Tally) -> F64 { chance_of_streak(background, 1) }

// The chance that a test which isn't broken fails this many times in a row.
fn chance_of_streak(background: Tally, streak: Size) -> F64 {
  failures = F64(background.failures) + assumed_failures
  runs = failures + F64(background.passes) + assumed_passes
  (ln_rising_product(failures, streak) - ln_rising_product(runs, streak)).exp()
}

// The logarithm of x * (x + 1) * ..., with this many factors.
fn ln_rising_product(x: F64, factors: Size) -> F64 { (x + F64(factors)).ln_gamma() - x.ln_gamma() }

// The chance that a test is broken on a revision where it has this streak and no pass.
pub fn chance_broken(background: Tally, streak: Streak, policy: Policy) -> F64 {
  broken = policy.breakage_rate
  by_luck = (1.0 - broken) * chance_of_streak(background, streak.total())

  // It may have been broken nearby, and be merely unlucky here. If that were left out, a flake
  // straight after a fix would be called broken, and never be rerun.
  fixed = if streak.nearby > 0 {
    broken * odds_of_fix * chance_of_streak(background, streak.here)
  } else {
    0.0
  }

  broken / (broken + by_luck + fixed)
}

// One failure is never enough, since every flaky test once had a clean record.
pub fn is_breakage(background: Tally, streak: Streak, policy: Policy) -> Bool {
  streak.total() >= 2 and chance_broken(background, streak, policy) >= policy.confidence
}

// Adds up a test's results on these consecutive revisions, apart from where it was likely broken.
// Otherwise a week of breakage would make a solid test look unreliable, and excuse its next one.
pub fn background_of(revisions: [Tally], policy: Policy) -> Tally {
  var background = Tally {}, streaks = List<Size>(), streak: Size = 0
  for tally in revisions {
    if tally.passes == 0 {
      streak += tally.failures
    } else {
      background.passes += tally.passes
      background.failures += tally.failures
      streaks.push(streak)
      streak = 0
    }
  }

  streaks.push(streak)
  for_past = Policy { ..policy, confidence: min(policy.confidence, past_confidence) }

  // The shortest are judged first, so that two long breakages can't make each other look normal.
  for length in streaks.sorted() {
    if is_breakage(background, Streak { here: length }, for_past) { break }
    background.failures += length
  }

  background
}
