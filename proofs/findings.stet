// The terms and lemmas that tie `judge_all` to the rules about findings.
part of findings

// Whether this is just what the test did on the revision in outages.
spec fn sums_up(
  in_outages: InOutages,
  history: [TestResult],
  outages: [Outage],
  name: Str,
  revision: Str,
) -> Bool {
  in_outages.results == discounted_count(history, outages, name, revision)
    and in_outages.has_pass == passed_in_outage(history, outages, name, revision)
    and in_outages.has_suspected_failure == has_suspected_failure(history, outages, name, revision)
}

// What `verdict_fits` says, in terms of the test's own runs.
spec fn verdict_fits_runs(finding: Finding, runs: [Run], revision: Str) -> Bool {
  passed = has_run(runs, revision, :passed)
  failed = has_run(runs, revision, :failed)
  match finding.verdict {
    :flaky => passed and failed
    :passing => passed and not failed
    :broken => failed and not passed
    :undecided => (failed or finding.discounted > 0) and not passed
    :not_run => not passed and not failed and finding.discounted == 0
  }
}

// All that the rules say of a finding, in terms of its test's record.
spec fn follows_from(
  finding: Finding,
  runs: [Run],
  in_outages: InOutages,
  revision: Str,
  is_quarantined: Bool,
  policy: Policy,
) -> Bool {
  finding.discounted == in_outages.results
    and finding.has_discounted_pass == in_outages.has_pass
    and verdict_fits_runs(finding, runs, revision)
    and finding_rules.rests_only_on(finding, runs, revision, policy)
    and finding_rules.has_right_counts(finding, runs, revision)
    and finding_rules.is_broken_only_when_sure(finding, runs, revision, policy)
    and finding_rules.conduct_fits(finding, runs)
    and finding_rules.is_well_advised(
      finding, runs, revision, in_outages.has_suspected_failure, is_quarantined, policy,
    )
}

// The same, for the record that the history gives it.
pub spec fn is_judged(
  finding: Finding,
  history: [TestResult],
  outages: [Outage],
  revision: Str,
  is_quarantined: Bool,
  policy: Policy,
) -> Bool {
  runs = counted_runs(history, outages, finding.test)
  in_outages = InOutages {
    results: finding.discounted,
    has_pass: finding.has_discounted_pass,
    has_suspected_failure: has_suspected_failure(history, outages, finding.test, revision),
  }

  finding_rules.has_right_discounts(finding, history, outages, revision)
    and follows_from(finding, runs, in_outages, revision, is_quarantined, policy)
}

// What the rules that speak of the history itself say of one finding.
spec fn is_true_to(
  finding: Finding,
  history: [TestResult],
  outages: [Outage],
  revision: Str,
) -> Bool {
  name = finding.test
  finding_rules.verdict_fits(finding, history, outages, revision)
    and (finding.verdict is not :flaky or flipped(history, outages, name, revision))
    and (finding.verdict is not :broken or not finding_rules.ever_passed(history, name, revision))
    and (finding.advice is not :enter
      or not finding_rules.is_held_back(history, outages, name, revision))
    and every other in finding.evidence.flaky_revisions { flipped(history, outages, name, other) }
}

proof fn counted_runs_match(
  history: [TestResult],
  outages: [Outage],
  name: Str,
  revision: Str,
  outcome: Outcome,
) {
  claim has_run(counted_runs(history, outages, name), revision, outcome)
    == had(history, outages, name, revision, outcome)

  if history.size > 0 {
    counted_runs_match(history[..history.size - 1], outages, name, revision, outcome)
  }
}

proof fn each_run_is_counted_or_discounted(
  history: [TestResult],
  outages: [Outage],
  name: Str,
  revision: Str,
) {
  claim ran(history, name, revision)
    == (had(history, outages, name, revision, :passed)
      or had(history, outages, name, revision, :failed)
      or discounted_count(history, outages, name, revision) > 0)

  if history.size > 0 {
    each_run_is_counted_or_discounted(history[..history.size - 1], outages, name, revision)
  }
}

// What a finding says of its test's runs is true of the history.
proof fn true_to_history(
  finding: Finding,
  history: [TestResult],
  outages: [Outage],
  revision: Str,
  is_quarantined: Bool,
  policy: Policy,
) {
  spec name = finding.test

  require is_judged(finding, history, outages, revision, is_quarantined, policy)

  claim is_true_to(finding, history, outages, revision)

  // The runs have a pass just when the history has one that's in no outage.
  counted_runs_match(history, outages, name, revision, :passed)
  counted_runs_match(history, outages, name, revision, :failed)  // The same goes for a failure.

  // A test that ran and has neither must have had its results discounted.
  each_run_is_counted_or_discounted(history, outages, name, revision)

  // The first step holds on other revisions too.
  prove every other in finding.evidence.flaky_revisions {
    flipped(history, outages, name, other)
  } by {
    counted_runs_match(history, outages, name, other, :passed)  // The flip's pass is in no outage.
    counted_runs_match(history, outages, name, other, :failed)  // Nor is its failure.
  }
}

pub proof fn report_is_true_to_history(
  report: Report,
  history: [TestResult],
  quarantined: [Text],
  policy: Policy,
) {
  spec outages = report.outages
  spec revision = report.revision

  require every finding in report.findings {
    is_judged(finding, history, outages, revision, quarantined.has(finding.test), policy)
  }

  claim finding_rules.flaky_needs_both_outcomes(report, history)
  claim finding_rules.verdicts_fit_the_results(report, history)
  claim finding_rules.broken_tests_never_passed(report, history)
  claim finding_rules.held_back_tests_never_enter(report, history)

  prove every finding in report.findings { is_true_to(finding, history, outages, revision) } by {
    true_to_history(finding, history, outages, revision, quarantined.has(finding.test), policy)
  }
}

// Rule 11 of NOTES.md. This compares a report with the one that the same call gives with no list of
// known flaky tests. That their reruns are the same too is only tested.
pub proof fn list_only_changes_its_advice(
  history: [TestResult],
  revision: Str,
  budget: Budget,
  quarantined: [Text],
  policy: Policy,
  known_flaky: [Text],
) {
  claim if triage(history, revision, budget, quarantined, policy, known_flaky) returns report
      and triage(history, revision, budget, quarantined, policy) returns plain {
    report.outages == plain.outages and report.machines_to_avoid == plain.machines_to_avoid
  }

  claim if triage(history, revision, budget, quarantined, policy, known_flaky) returns report
      and triage(history, revision, budget, quarantined, policy) returns plain {
    every finding in report.findings {
      every other in plain.findings {
        if other.test == finding.test {
          if known_flaky.has(finding.test) {
            identical(finding, Finding { ..other, advice: finding.advice, is_known_flaky: true })
          } else {
            identical(finding, other)
          }
        }
      }
    }
  }
}
