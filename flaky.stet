// Reads pass and fail histories to tell intermittent tests from broken ones and bad machines, and
// spends a rerun budget where it will settle the most. Start at `triage`.

pub module

import ./budget as budgets
import ./cases
import ./downtime
import ./findings { judge_all, report_is_true_to_history }
import ./machines
import ./policy as policies
import ./proofs/cuts
import ./quarantine
import ./rates
import ./reruns as rerun_gains
import ./results
import ./rules/finding_rules {
  advice_is_exact, broken_means_sure, broken_tests_never_passed, conduct_is_borne_out,
  each_test_has_one_finding, flaky_needs_both_outcomes, held_back_tests_never_enter,
  listed_tests_are_marked, listed_tests_never_leave, no_failure_is_dropped, outages_leave_no_trace,
  reruns_are_undecided, verdicts_fit_the_results,
}
import ./rules/outage_rules {
  all_went_down, bad_parts_are_outages, bad_rounds_are_outages, contradictions_stand,
  down_time_is_discounted, good_parts_count, no_suspect_is_refuted, outages_are_real,
  relapses_have_causes, vouched_rounds_count,
}
import ./verdicts
import ./wording

pub type Outcome = results.Outcome
pub type TestResult = results.TestResult
pub type Tally = results.Tally
pub type Policy = policies.Policy
pub type Chance = policies.Chance
pub type Majority = policies.Majority
pub type Positive = policies.Positive
pub type Worth = policies.Worth
pub type Verdict = verdicts.Verdict
pub type Evidence = verdicts.Evidence
pub type Streak = rates.Streak
pub type Outage = machines.Outage
pub type Blame = downtime.Blame
pub type Comparison = cases.Comparison
pub type Advice = quarantine.Advice
pub type Conduct = quarantine.Conduct

pub data Finding {
  test: Text,
  verdict: Verdict,
  advice: Advice,
  // These two come only from the results that count, which are those in no outage.
  evidence: Evidence,
  conduct: Conduct,
  // How many of the test's results on the revision are in an outage.
  discounted: Size,
  // Whether one of those is a pass. It doesn't count, but the test isn't called broken against it.
  has_discounted_pass: Bool = false,
  // Whether the caller listed the test as known flaky. That only affects its advice.
  is_known_flaky: Bool = false,
}

// How many reruns may be requested in all. One rerun is one run of one test.
pub type Budget = Int where it >= 0

// A request to run a test on the report's revision up to this many times. Stop if it passes.
pub data Rerun { test: Text, times: Positive }

pub data Report {
  revision: Text,
  // One for each test in the history, by urgency and then by name.
  findings: List<Finding>,
  // The reruns that would settle the most undecided tests, by name.
  reruns: List<Rerun>,
  // The runs that are attributed to bad machines, on any revision, oldest first.
  outages: List<Outage>,
  // The machines that haven't been seen to work since their last outage, by name.
  machines_to_avoid: List<Text>,
}

// The history has no result for the revision. An empty report would look like a green build.
pub data UnknownRevision { revision: Text }

UnknownRevision is Shown {
  fn text(self) -> Text { "the history has no results for revision {@revision}" }
}

// Judges each test on one revision. The history is oldest first, and includes that revision's
// results. `quarantined` names the tests that are in quarantine now. `known_flaky` names those that
// should be there even if they haven't flaked, though none is sent while it may be broken.
pub fn triage(
  history: [TestResult],
  revision: Str,
  budget: Budget,
  quarantined: [Text] = [],
  policy: Policy = Policy {},
  known_flaky: [Text] = [],
) -> Report fails UnknownRevision {
  claim fails == not history.any(run => run.revision == revision)
  claim if succeeds { result.revision == revision }

  // These follow the rules in NOTES.md, and their names are defined in rules/. Rules 1 to 3:
  claim if succeeds { flaky_needs_both_outcomes(result, history) }
  claim if succeeds { outages_leave_no_trace(result, history, policy) }
  claim if succeeds { result.reruns.sum(rerun => rerun.times) <= budget }

  // Rule 4: what isn't settled is undecided.
  claim if succeeds { each_test_has_one_finding(result.findings, history) }
  claim if succeeds { no_failure_is_dropped(result, history) }
  claim if succeeds { verdicts_fit_the_results(result, history) }
  claim if succeeds { broken_means_sure(result, history, policy) }
  claim if succeeds { broken_tests_never_passed(result, history) }

  // Rule 5: quarantine never hides a real breakage.
  claim if succeeds { held_back_tests_never_enter(result, history) }

  // Rules 6 to 8, on contradictions and cuts. Rule 9 is a lemma, in proofs/cuts.stet.
  claim if succeeds { contradictions_stand(history, result.outages, policy) }
  claim if succeeds { bad_parts_are_outages(history, result.outages, policy) }
  claim if succeeds { good_parts_count(history, result.outages, policy) }

  // Rule 10, on the list. Rule 11 compares two calls, so it's a lemma, in proofs/findings.stet.
  claim if succeeds { listed_tests_never_leave(result.findings, known_flaky) }

  // Rules 12 and 13, on machines that are down and rounds that are suspected.
  claim if succeeds { down_time_is_discounted(history, result.outages, policy) }
  claim if succeeds { no_suspect_is_refuted(result.outages, policy) }

  // The rest say which rounds are outages, and what the advice and the reruns are.
  claim if succeeds { outages_are_real(history, result.outages, policy) }
  claim if succeeds { bad_rounds_are_outages(history, result.outages, policy) }
  claim if succeeds { vouched_rounds_count(history, result.outages, policy) }
  claim if succeeds { relapses_have_causes(result.outages, policy) }
  claim if succeeds { all_went_down(result.machines_to_avoid, result.outages) }
  claim if succeeds { listed_tests_are_marked(result.findings, known_flaky) }
  claim if succeeds { conduct_is_borne_out(result, history) }
  claim if succeeds { advice_is_exact(result, history, quarantined, policy) }
  claim if succeeds { reruns_are_undecided(result.reruns, result.findings) }

  if not history.any(run => run.revision == revision) { fail UnknownRevision { revision } }

  diagnosis = machines.diagnose(history, policy)
  proof cuts.cuts_are_respected(history, diagnosis.outages, policy)
  findings = judge_all(
    history,
    diagnosis.outages,
    revision,
    Set.of(quarantined),
    Set.of(known_flaky),
    policy,
  )
  reruns = plan_reruns(findings, budget, policy)
  report = Report {
    revision,
    findings,
    reruns,
    outages: diagnosis.outages,
    machines_to_avoid: diagnosis.still_down,
  }

  proof report_is_true_to_history(report, history, quarantined, policy)
  report
}

// Returns none if the history doesn't mention the test.
pub fn Report.finding(self, name: Str) -> read Finding? {
  claim (result is none) == every finding in @findings { finding.test != name }
  claim if result is some(found) {
    found.test == name and any finding in @findings { identical(finding, found) }
  }

  @findings.first_where(finding => finding.test == name)
}

// Returns the names of the tests that have this verdict.
pub fn Report.tests(self, verdict: Verdict) -> List<Text> {
  claim every name: Text {
    result.has(name)
      == any finding in @findings { finding.test == name and finding.verdict == verdict }
  }

  @findings.filter(finding => finding.verdict == verdict).map(finding => finding.test)
}

// Returns the names of the tests that have this advice, such as `:enter` or `:leave`.
pub fn Report.advised_to(self, advice: Advice) -> List<Text> {
  claim every name: Text {
    result.has(name)
      == any finding in @findings { finding.test == name and finding.advice == advice }
  }

  @findings.filter(finding => finding.advice == advice).map(finding => finding.test)
}

// Returns a table for people, with a line for each thing that needs attention.
pub fn Report.summary(self) -> Text { wording.summarize(self) }

// Returns the evidence as one line of text.
pub fn Finding.explanation(self) -> Text { wording.explain_finding(self) }

fn plan_reruns(findings: [Finding], budget: Budget, policy: Policy) -> List<Rerun> {
  claim result.sum(rerun => rerun.times) <= budget
  claim reruns_are_undecided(result, findings)

  // No number of failures settles a test that a discounted pass keeps from being broken, so it
  // could use up every budget.
  undecided = findings.filter(finding => {
    finding.verdict is :undecided and not verdicts.looks_broken(finding.evidence, policy)
  })

  gains = undecided.map(finding => rerun_gains.gains_of(finding.evidence, budget, policy))
  var reruns = List<Rerun>()
  for i, times in budgets.allocate(gains, budget) {
    if times > 0 { reruns.push(Rerun { test: undecided[i].test, times }) }
  }

  reruns
}
