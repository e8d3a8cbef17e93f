// Decides which tests should enter or leave quarantine.
import ./policy { Policy }
import ./results { Run, Tally }

pub type Advice = stay_out | enter | stay_in | leave

// How a test has behaved lately.
pub data Conduct {
  // Its passes since its last failure.
  clean_runs: Size,
  // Its flaky revisions on which it has failed since it last had enough clean runs to leave
  // quarantine. If older ones counted, they'd send it straight back.
  flips: Size,
}

// Takes one test's runs, oldest first, and the revisions on which they both passed and failed.
pub fn conduct_of(runs: [Run], flaky_revisions: [Text], policy: Policy) -> Conduct {
  claim results.ends_with_passes(runs, result.clean_runs)
  claim result.flips <= flaky_revisions.size

  var clean_runs: Size = 0, recent_start: Size = 0
  for i, run in runs {
    clean_runs = if run.outcome is :passed { clean_runs + 1 } else { 0 }
    if clean_runs >= policy.passes_to_leave { recent_start = i }
  }

  // A flip is as recent as its failure. Its pass may be from long before.
  failed_lately =
    Set.of(runs[recent_start..].filter(run => run.outcome is :failed).map(run => run.revision))
  Conduct { clean_runs, flips: flaky_revisions.count(revision => failed_lately.has(revision)) }
}

// `has_suspected_failure` says whether the test failed on the revision in a suspected outage.
pub fn advise(
  is_quarantined: Bool,
  is_known_flaky: Bool,
  on_revision: Tally,
  has_suspected_failure: Bool,
  conduct: Conduct,
  policy: Policy,
) -> Advice {
  has_passed = on_revision.passes > 0
  has_only_failed = not has_passed and on_revision.failures > 0
  if is_known_flaky {
    if is_quarantined { return :stay_in }

    // A flaky test can really break too, and quarantine would hide that. A suspected outage may yet
    // turn out to be such a breakage.
    may_be_broken = has_only_failed or (has_suspected_failure and not has_passed)
    return if may_be_broken { :stay_out } else { :enter }
  }

  // Without a pass on this revision the test may be really broken, and quarantine would hide that.
  if not is_quarantined {
    return if has_passed and conduct.flips >= policy.flips_to_enter { :enter } else { :stay_out }
  }

  if conduct.clean_runs >= policy.passes_to_leave and not has_only_failed {
    :leave
  } else {
    :stay_in
  }
}
