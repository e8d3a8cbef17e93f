// The terms and lemmas that tie `judge_all` to the rules about findings.
part of findings

// Whether this is just what the test did on the revision in outages.
spec fn sums_up(
  in_outages: InOutages,
  history: [TestResult],
  outages: [Outage],
  name: Str,
  revision: Str,
) -> Bool {
  in_outages.results == discounted_count(history, outages, name, revision)
    and in_outages.has_pass == passed_in_outage(history, outages, name, revision)
    and in_outages.has_suspected_failure == has_suspected_failure(history, outages, name, revision)
}

// What `is_fair` says, in terms of the test's own runs.
spec fn fits_runs(finding: Finding, runs: [Run], revision: Str) -> Bool {
  passed = has_run(runs, revision, :passed)
  failed = has_run(runs, revision, :failed)
  verdict_fits = match finding.verdict {
    :flaky => passed and failed
    :passing => passed and not failed
    :broken => failed and not passed
    :undecided => (failed or finding.discounted > 0) and not passed
    :not_run => not passed and not failed and finding.discounted == 0
  }

  has_flaked = passed and finding.evidence.flaky_revisions.size > 0
  verdict_fits
    and (finding.advice is not :enter or has_flaked or finding.is_known_flaky)
    and (finding.advice is not :enter | :leave or passed or not failed)
    and every other in finding.evidence.flaky_revisions { flipped_on(runs, other) }
}

proof fn counted_runs_match(
  history: [TestResult],
  outages: [Outage],
  name: Str,
  revision: Str,
  outcome: Outcome,
) {
  claim has_run(counted_runs(history, outages, name), revision, outcome)
    == had(history, outages, name, revision, outcome)

  if history.size > 0 {
    counted_runs_match(history[..history.size - 1], outages, name, revision, outcome)
  }
}

proof fn each_run_is_counted_or_discounted(
  history: [TestResult],
  outages: [Outage],
  name: Str,
  revision: Str,
) {
  claim ran(history, name, revision)
    == (had(history, outages, name, revision, :passed)
      or had(history, outages, name, revision, :failed)
      or discounted_count(history, outages, name, revision) > 0)

  if history.size > 0 {
    each_run_is_counted_or_discounted(history[..history.size - 1], outages, name, revision)
  }
}

proof fn fair_to_history(
  finding: Finding,
  history: [TestResult],
  outages: [Outage],
  revision: Str,
) {
  require fits_runs(finding, counted_runs(history, outages, finding.test), revision)
  require finding.discounted == discounted_count(history, outages, finding.test, revision)
  claim is_fair(finding, history, outages, revision)

  name = finding.test

  // The runs have a pass just when the history has one that's in no outage.
  counted_runs_match(history, outages, name, revision, :passed)
  counted_runs_match(history, outages, name, revision, :failed)  // The same goes for a failure.

  // A test that ran and has neither must have had its results discounted.
  each_run_is_counted_or_discounted(history, outages, name, revision)

  // The first step holds on other revisions too.
  prove every other in finding.evidence.flaky_revisions {
    flipped(history, outages, name, other)
  } by {
    counted_runs_match(history, outages, name, other, :passed)  // The flip's pass is in no outage.
    counted_runs_match(history, outages, name, other, :failed)  // Nor is its failure.
  }
}

// Compares a report with the one that the same call gives with no list of known flaky tests. That
// their reruns are the same too is only tested.
pub proof fn list_only_changes_its_advice(
  history: [TestResult],
  revision: Str,
  budget: Budget,
  quarantined: [Text],
  policy: Policy,
  known_flaky: [Text],
) {
  claim if triage(history, revision, budget, quarantined, policy, known_flaky) returns report
      and triage(history, revision, budget, quarantined, policy) returns plain {
    report.outages == plain.outages and report.machines_to_avoid == plain.machines_to_avoid
  }

  claim if triage(history, revision, budget, quarantined, policy, known_flaky) returns report
      and triage(history, revision, budget, quarantined, policy) returns plain {
    every finding in report.findings {
      every other in plain.findings {
        if other.test == finding.test {
          if known_flaky.has(finding.test) {
            identical(finding, Finding { ..other, advice: finding.advice, is_known_flaky: true })
          } else {
            identical(finding, other)
          }
        }
      }
    }
  }
}
