// The rules about findings that `triage` claims, and then the words that they use. None of this is
// compiled.
import ../flaky { Finding, Outage, Policy, Report, Rerun }
import ../quarantine
import ../results { Outcome, Run, TestResult }
import ../verdicts
import ./outage_rules { is_in_outage, is_in_suspected_outage }
import ./run_rules {
  ends_with_passes, has_run, is_tally_of, lists_each_flip, only_failed_elsewhere,
}

// Whether a test is only called flaky, here or on any revision that its evidence lists, where it
// has both a pass and a failure that count.
pub spec fn flaky_needs_both_outcomes(report: Report, history: [TestResult]) -> Bool {
  Report { findings, outages, revision, .. } = report
  every finding in findings {
    (finding.verdict is not :flaky or flipped(history, outages, finding.test, revision))
      and every other in finding.evidence.flaky_revisions {
        flipped(history, outages, finding.test, other)
      }
  }
}

// Whether a run in an outage leaves no trace in a test's evidence or conduct. It's only counted as
// discounted, and noted if it's a pass.
pub spec fn outages_leave_no_trace(report: Report, history: [TestResult], policy: Policy) -> Bool {
  Report { findings, outages, revision, .. } = report
  every finding in findings {
    rests_only_on(finding, counted_runs(history, outages, finding.test), revision, policy)
      and has_right_discounts(finding, history, outages, revision)
  }
}

// Whether every test in the history has exactly one finding, and no other name has one.
pub spec fn each_test_has_one_finding(findings: [Finding], history: [TestResult]) -> Bool {
  findings.all_distinct(finding => finding.test)
    and (every run in history {
      any finding in findings { finding.test == run.test }
    })
    and every finding in findings {
      any run in history { run.test == finding.test }
    }
}

// Whether each finding's tally and streak are those of the results that count.
pub spec fn no_failure_is_dropped(report: Report, history: [TestResult]) -> Bool {
  every finding in report.findings {
    has_right_counts(finding, counted_runs(history, report.outages, finding.test), report.revision)
  }
}

// Whether the history bears each verdict out.
pub spec fn verdicts_fit_the_results(report: Report, history: [TestResult]) -> Bool {
  every finding in report.findings {
    verdict_fits(finding, history, report.outages, report.revision)
  }
}

// Whether a test that has only failed is called broken just when the policy is sure.
pub spec fn broken_means_sure(report: Report, history: [TestResult], policy: Policy) -> Bool {
  every finding in report.findings {
    runs = counted_runs(history, report.outages, finding.test)
    is_broken_only_when_sure(finding, runs, report.revision, policy)
  }
}

// Whether no test is called broken that passed on the revision, on any machine.
pub spec fn broken_tests_never_passed(report: Report, history: [TestResult]) -> Bool {
  every finding in report.findings {
    finding.verdict is not :broken or not ever_passed(history, finding.test, report.revision)
  }
}

// Whether no test that may be really broken is sent to quarantine, listed or not.
pub spec fn held_back_tests_never_enter(report: Report, history: [TestResult]) -> Bool {
  every finding in report.findings {
    finding.advice is not :enter
      or not is_held_back(history, report.outages, finding.test, report.revision)
  }
}

pub spec fn listed_tests_never_leave(findings: [Finding], known_flaky: [Text]) -> Bool {
  every finding in findings {
    finding.advice is not :leave or not known_flaky.has(finding.test)
  }
}

pub spec fn listed_tests_are_marked(findings: [Finding], known_flaky: [Text]) -> Bool {
  every finding in findings { finding.is_known_flaky == known_flaky.has(finding.test) }
}

// Whether each finding's clean runs and flips are borne out by the results that count.
pub spec fn conduct_is_borne_out(report: Report, history: [TestResult]) -> Bool {
  every finding in report.findings {
    conduct_fits(finding, counted_runs(history, report.outages, finding.test))
  }
}

pub spec fn advice_is_exact(
  report: Report,
  history: [TestResult],
  quarantined: [Text],
  policy: Policy,
) -> Bool {
  Report { findings, outages, revision, .. } = report
  every finding in findings {
    runs = counted_runs(history, outages, finding.test)
    is_well_advised(
      finding,
      runs,
      revision,
      has_suspected_failure(history, outages, finding.test, revision),
      quarantined.has(finding.test),
      policy,
    )
  }
}

pub spec fn reruns_are_undecided(reruns: [Rerun], findings: [Finding]) -> Bool {
  every rerun in reruns {
    any finding in findings { finding.test == rerun.test and finding.verdict is :undecided }
  }
}

pub spec fn ran(history: [TestResult], name: Str, revision: Str) -> Bool {
  any run in history { run.test == name and run.revision == revision }
}

pub spec fn ever_passed(history: [TestResult], name: Str, revision: Str) -> Bool {
  any run in history {
    run.test == name and run.revision == revision and run.outcome is :passed
  }
}

// Whether the test had this outcome on this revision, in a run that's in no outage.
pub spec fn had(
  history: [TestResult],
  outages: [Outage],
  name: Str,
  revision: Str,
  outcome: Outcome,
) -> Bool {
  any at, run in history {
    run.test == name
      and run.revision == revision
      and run.outcome == outcome
      and not is_in_outage(outages, at)
  }
}

// Whether the test has no pass that counts on this revision, and a failure there that counts or is
// in a suspected outage.
pub spec fn is_held_back(
  history: [TestResult],
  outages: [Outage],
  name: Str,
  revision: Str,
) -> Bool {
  (had(history, outages, name, revision, :failed)
      or has_suspected_failure(history, outages, name, revision))
    and not had(history, outages, name, revision, :passed)
}

pub spec fn passed_in_outage(
  history: [TestResult],
  outages: [Outage],
  name: Str,
  revision: Str,
) -> Bool {
  any at, run in history {
    run.test == name
      and run.revision == revision
      and run.outcome is :passed
      and is_in_outage(outages, at)
  }
}

pub spec fn has_suspected_failure(
  history: [TestResult],
  outages: [Outage],
  name: Str,
  revision: Str,
) -> Bool {
  any at, run in history {
    run.test == name
      and run.revision == revision
      and run.outcome is :failed
      and is_in_suspected_outage(outages, at)
  }
}

pub spec fn flipped(history: [TestResult], outages: [Outage], name: Str, revision: Str) -> Bool {
  had(history, outages, name, revision, :passed) and had(history, outages, name, revision, :failed)
}

pub spec fn verdict_fits(
  finding: Finding,
  history: [TestResult],
  outages: [Outage],
  revision: Str,
) -> Bool {
  opaque

  name = finding.test
  passed = had(history, outages, name, revision, :passed)
  failed = had(history, outages, name, revision, :failed)
  match finding.verdict {
    :flaky => passed and failed
    :passing => passed and not failed
    :broken => failed and not passed
    :undecided => ran(history, name, revision) and not passed
    :not_run => not ran(history, name, revision)
  }
}

// The test's results that are in no outage, oldest first.
pub spec fn counted_runs(history: [TestResult], outages: [Outage], name: Str) -> [Run] {
  claim result.size <= history.size

  last = history.last() else return []
  at = history.size - 1
  earlier = counted_runs(history[..at], outages, name)
  if last.test != name or is_in_outage(outages, at) { return earlier }
  earlier + [Run { revision: last.revision, outcome: last.outcome }]
}

// How many of the test's results on the revision are in an outage.
pub spec fn discounted_count(
  history: [TestResult],
  outages: [Outage],
  name: Str,
  revision: Str,
) -> Int {
  claim 0 <= result <= history.size

  last = history.last() else return 0
  at = history.size - 1
  discounted_count(history[..at], outages, name, revision)
    + Int(last.test == name and last.revision == revision and is_in_outage(outages, at))
}

pub spec fn has_right_discounts(
  finding: Finding,
  history: [TestResult],
  outages: [Outage],
  revision: Str,
) -> Bool {
  finding.discounted == discounted_count(history, outages, finding.test, revision)
    and finding.has_discounted_pass == passed_in_outage(history, outages, finding.test, revision)
}

// Whether the evidence and the conduct are what these runs give by themselves. This calls the code,
// since it says what they depend on, and not what they are.
pub spec fn rests_only_on(finding: Finding, runs: [Run], revision: Str, policy: Policy) -> Bool {
  flaky_revisions = finding.evidence.flaky_revisions
  verdicts.gather(runs, revision, policy) returns _
    and identical(finding.evidence, verdicts.gather(runs, revision, policy))
    and quarantine.conduct_of(runs, flaky_revisions, policy) returns _
    and finding.conduct == quarantine.conduct_of(runs, flaky_revisions, policy)
}

// Whether the tally and the streak are those of a test with these runs.
pub spec fn has_right_counts(finding: Finding, runs: [Run], revision: Str) -> Bool {
  opaque

  tally = finding.evidence.on_revision
  streak = finding.evidence.streak
  is_tally_of(tally, runs, revision)
    and streak.here == (if tally.passes == 0 { tally.failures } else { 0 })
    and streak.here + streak.nearby <= runs.count(run => run.outcome is :failed)
}

// Whether the line between broken and undecided is where the policy puts it, for a test with these
// runs.
pub spec fn is_broken_only_when_sure(
  finding: Finding,
  runs: [Run],
  revision: Str,
  policy: Policy,
) -> Bool {
  opaque

  evidence = finding.evidence
  tally = evidence.on_revision
  is_sure = evidence.streak.here + evidence.streak.nearby >= 2
    and evidence.chance_broken >= policy.confidence
  (finding.verdict is :broken)
      == (tally.passes == 0 and tally.failures > 0 and is_sure and not finding.has_discounted_pass)
    // A failure on a revision where the test also passed is a flake, and can't be the second one.
    and (finding.verdict is not :broken
      or tally.failures >= 2
      or only_failed_elsewhere(runs, revision))
}

// Whether the clean runs and the flaky revisions are those of a test with these runs, and it has no
// more flips than those.
pub spec fn conduct_fits(finding: Finding, runs: [Run]) -> Bool {
  opaque

  flaky_revisions = finding.evidence.flaky_revisions
  ends_with_passes(runs, finding.conduct.clean_runs)
    and lists_each_flip(flaky_revisions, runs)
    and finding.conduct.flips <= flaky_revisions.size
}

// Whether the advice is what the policy asks for, for a test with these runs.
pub spec fn is_well_advised(
  finding: Finding,
  runs: [Run],
  revision: Str,
  has_suspected_failure: Bool,
  is_quarantined: Bool,
  policy: Policy,
) -> Bool {
  opaque

  conduct = finding.conduct
  passed = has_run(runs, revision, :passed)
  only_failed = has_run(runs, revision, :failed) and not passed
  should_enter = (passed and conduct.flips >= policy.flips_to_enter)
    or (finding.is_known_flaky and not only_failed and (passed or not has_suspected_failure))
  should_leave =
    conduct.clean_runs >= policy.passes_to_leave and not only_failed and not finding.is_known_flaky
  match finding.advice {
    :enter => not is_quarantined and should_enter
    :stay_out => not is_quarantined and not should_enter
    :leave => is_quarantined and should_leave
    :stay_in => is_quarantined and not should_leave
  }
}
