// The thresholds that a team may want to change.

// Certainty is ruled out, since no number of failures could reach it or overturn it.
pub type Chance = F64 where 0.001 <= it <= 0.999
pub type Worth = F64 where 0.0 < it <= 1.0
pub type Positive = Int where it >= 1
pub type Majority = Int where 50 < it <= 100

pub data Policy {
  // How sure we have to be to call a test broken.
  confidence: Chance = 0.99,
  // The chance that a given test is broken on a given revision, before its results are seen.
  breakage_rate: Chance = 0.05,
  // How many of a test's latest revisions its background failure rate is taken from.
  window: Positive = 100,

  // A machine "failed nearly everything" if it failed this percentage of at least this many tests.
  outage_percent: Majority = 90,
  outage_tests: Positive = 5,
  // A job that mostly worked "went bad partway" if it failed this many different tests after its
  // last pass, or `outage_tests` if that's more.
  cut_tests: Positive = 10,

  // What it's worth to settle a test that only a bad machine ran, if a test with a failure that
  // counts is worth 1. It's low so that a lost shard doesn't take the budget from real failures.
  unrun_worth: Worth = 0.1,

  // A test should enter quarantine once it has both passed and failed on this many revisions.
  flips_to_enter: Positive = 2,
  // It should leave once it has passed this many times in a row.
  passes_to_leave: Positive = 50,
}

pub fn is_nearly_all(part: Size, whole: Size, policy: Policy) -> Bool {
  part * 100 >= whole * policy.outage_percent
}
