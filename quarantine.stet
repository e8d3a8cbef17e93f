// Decides which tests should enter or leave quarantine.
import ./policy { Policy }
import ./results { Run, Tally, tally_by_revision }

pub type Advice = stay_out | enter | stay_in | leave

// How a test has behaved lately.
pub data Conduct {
  // Its passes since its last failure.
  clean_runs: Size,
  // The revisions on which it has both passed and failed, since it last had enough clean runs to
  // leave quarantine. If older ones counted, they'd send it straight back.
  flips: Size,
}

// Takes one test's runs, oldest first.
pub fn conduct_of(runs: [Run], policy: Policy) -> Conduct {
  claim results.ends_with_passes(runs, result.clean_runs)
  claim every all: List<Text> {
    if results.lists_each_flip(all, runs) { result.flips <= all.size }
  }

  var clean_runs: Size = 0, recent_start: Size = 0
  for i, run in runs {
    clean_runs = if run.outcome is :passed { clean_runs + 1 } else { 0 }
    if clean_runs >= policy.passes_to_leave { recent_start = i }
  }

  recent = tally_by_revision(runs[recent_start..])
  flipped = results.flipped_revisions(recent)

  prove every all: List<Text> {
    if results.lists_each_flip(all, runs) { flipped.size <= all.size }
  } by {
    pigeonhole(flipped, revision => revision, all)
  }

  Conduct { clean_runs, flips: flipped.size }
}

pub fn advise(
  is_quarantined: Bool,
  on_revision: Tally,
  conduct: Conduct,
  policy: Policy,
) -> Advice {
  // Without a pass on this revision the test may be really broken, and quarantine would hide that.
  has_passed = on_revision.passes > 0
  if not is_quarantined {
    return if has_passed and conduct.flips >= policy.flips_to_enter { :enter } else { :stay_out }
  }

  has_only_failed = not has_passed and on_revision.failures > 0
  if conduct.clean_runs >= policy.passes_to_leave and not has_only_failed {
    :leave
  } else {
    :stay_in
  }
}
