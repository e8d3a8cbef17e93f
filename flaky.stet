// Reads pass and fail histories to tell intermittent tests from broken ones and bad machines, and
// spends a rerun budget where it will settle the most. Start at `triage`.

pub module

import ./policy as policies
import ./results
import ./verdicts

pub type Positive = policies.Positive

pub type Chance = policies.Chance

pub type Outcome = results.Outcome
pub type TestResult = results.TestResult
pub type Tally = results.Tally
pub type Policy = policies.Policy
pub type Verdict = verdicts.Verdict
pub type Evidence = verdicts.Evidence

pub data Finding { test: Text, verdict: Verdict, evidence: Evidence }

pub data Report {
  revision: Text,
  // One for each test in the history, by urgency and then by name.
  findings: List<Finding>,
}

// The history has no result for the revision. An empty report would look like a green build.
pub data UnknownRevision { revision: Text }

UnknownRevision is Shown {
  fn text(self) -> Text { "the history has no results for revision {@revision}" }
}

// Judges each test on one revision. The history is oldest first, and includes that revision's
// results.
pub fn triage(history: [TestResult], revision: Str, policy: Policy = Policy {}) -> Report
    fails UnknownRevision {
  if not history.any(run => run.revision == revision) { fail UnknownRevision { revision } }

  var findings = List<Finding>()
  for name, positions in positions_by_test(history) {
    evidence = verdicts.gather(history, positions, revision, policy)
    findings.push(Finding { test: name, verdict: evidence.verdict(policy), evidence })
  }

  findings.sort_by(finding => (Int(finding.verdict), finding.test[..]))
  Report { revision, findings }
}

// Returns none if the history doesn't mention the test.
pub fn Report.finding(self, name: Str) -> read Finding? {
  @findings.first_where(finding => finding.test == name)
}

// Returns the names of the tests that have this verdict.
pub fn Report.tests(self, verdict: Verdict) -> List<Text> {
  @findings.filter(finding => finding.verdict == verdict).map(finding => finding.test)
}

fn positions_by_test(history: [TestResult]) -> Map<Text, List<Size>> {
  var groups = Map<Text, List<Size>>()
  for at, run in history { groups.get_or_insert(run.test, []).push(at) }
  groups
}
