// Decides which tests should enter or leave quarantine.
import ./policy { Policy }
import ./results { InOutages, Run, Tally }
import ./rules/run_rules

pub type Advice = stay_out | enter | stay_in | leave

// How a test has behaved lately.
pub data Conduct {
  // Its passes since its last failure.
  clean_runs: Size,
  // Its flaky revisions on which it has failed since it last had enough clean runs to leave
  // quarantine. If older ones counted, they'd send it straight back.
  flips: Size,
}

// Takes one test's runs, oldest first, and the revisions on which they both passed and failed.
pub fn conduct_of(runs: [Run], flaky_revisions: [Text], policy: Policy) -> Conduct {
  claim run_rules.ends_with_passes(runs, result.clean_runs)
  claim result.flips <= flaky_revisions.size

  var clean_runs: Size = 0, recent_start: Size = 0
  for i, run in runs {
    clean_runs = if run.outcome is :passed { clean_runs + 1 } else { 0 }
    if clean_runs >= policy.passes_to_leave { recent_start = i }
  }

  // A flip is as recent as its failure. Its pass may be from long before.
  failed_lately =
    Set.of(runs[recent_start..].filter(run => run.outcome is :failed).map(run => run.revision))
  Conduct { clean_runs, flips: flaky_revisions.count(revision => failed_lately.has(revision)) }
}

// What the caller says of a test.
pub data Status { is_quarantined: Bool, is_known_flaky: Bool }

// `on_revision` and `in_outages` are what the test did on the revision that's being triaged.
pub fn advise(
  status: Status,
  on_revision: Tally,
  in_outages: InOutages,
  conduct: Conduct,
  policy: Policy,
) -> Advice {
  has_passed = on_revision.passes > 0
  if status.is_quarantined {
    has_only_failed = not has_passed and on_revision.failures > 0
    is_mended = conduct.clean_runs >= policy.passes_to_leave and not has_only_failed
    return if is_mended and not status.is_known_flaky { :leave } else { :stay_in }
  }

  belongs = status.is_known_flaky or (has_passed and conduct.flips >= policy.flips_to_enter)
  if belongs and not is_held_back(on_revision, in_outages) { :enter } else { :stay_out }
}

// A flaky test can really break too, and quarantine would hide that. A suspected outage may yet
// turn out to be such a breakage.
fn is_held_back(on_revision: Tally, in_outages: InOutages) -> Bool {
  on_revision.passes == 0 and (on_revision.failures > 0 or in_outages.has_suspected_failure)
}
