// Reads pass and fail histories to tell intermittent tests from broken ones and bad machines, and
// spends a rerun budget where it will settle the most. Start at `triage`.

pub module

import ./budget as budgets
import ./cases
import ./downtime
import ./findings { judge_all }
import ./machines
import ./policy as policies
import ./proofs/cuts
import ./quarantine
import ./rates
import ./reruns as rerun_gains
import ./results
import ./rules/finding_rules
import ./rules/outage_rules
import ./rules/round_rules
import ./verdicts
import ./wording

pub type Outcome = results.Outcome
pub type TestResult = results.TestResult
pub type Tally = results.Tally
pub type Policy = policies.Policy
pub type Chance = policies.Chance
pub type Majority = policies.Majority
pub type Positive = policies.Positive
pub type Worth = policies.Worth
pub type Verdict = verdicts.Verdict
pub type Evidence = verdicts.Evidence
pub type Streak = rates.Streak
pub type Outage = machines.Outage
pub type Blame = downtime.Blame
pub type Comparison = cases.Comparison
pub type Advice = quarantine.Advice
pub type Conduct = quarantine.Conduct

pub data Finding {
  test: Text,
  verdict: Verdict,
  advice: Advice,
  // These two come only from the results that count, which are those in no outage.
  evidence: Evidence,
  conduct: Conduct,
  // How many of the test's results on the revision are in an outage.
  discounted: Size,
  // Whether one of those is a pass. It doesn't count, but the test isn't called broken against it.
  has_discounted_pass: Bool = false,
  // Whether the caller listed the test as known flaky. That only affects its advice.
  is_known_flaky: Bool = false,
}

// How many reruns may be requested in all. One rerun is one run of one test.
pub type Budget = Int where it >= 0

// A request to run a test on the report's revision up to this many times. Stop if it passes.
pub data Rerun { test: Text, times: Positive }

pub data Report {
  revision: Text,
  // One for each test in the history, by urgency and then by name.
  findings: List<Finding>,
  // The reruns that would settle the most undecided tests, by name.
  reruns: List<Rerun>,
  // The runs that are attributed to bad machines, on any revision, oldest first.
  outages: List<Outage>,
  // The machines that haven't been seen to work since their last outage, by name.
  machines_to_avoid: List<Text>,
}

// The history has no result for the revision. An empty report would look like a green build.
pub data UnknownRevision { revision: Text }

UnknownRevision is Shown {
  fn text(self) -> Text { "the history has no results for revision {@revision}" }
}

// Judges each test on one revision. The history is oldest first, and includes that revision's
// results. `quarantined` names the tests that are in quarantine now. `known_flaky` names those that
// should be there even if they haven't flaked, though none is sent while it may be broken.
pub fn triage(
  history: [TestResult],
  revision: Str,
  budget: Budget,
  quarantined: [Text] = [],
  policy: Policy = Policy {},
  known_flaky: [Text] = [],
) -> Report fails UnknownRevision {
  claim fails == not history.any(run => run.revision == revision)
  claim if succeeds {
    every finding in result.findings {
      finding_rules.is_fair(finding, history, result.outages, revision)
    }
  }

  // A test that passed on the revision, on any machine, isn't called broken there.
  claim if succeeds {
    every finding in result.findings {
      finding.verdict is not :broken
        or not finding_rules.ever_passed(history, finding.test, revision)
    }
  }

  // A run in an outage leaves no trace in a test's evidence or conduct. It's only counted as
  // discounted, and noted if it's a pass.
  claim if succeeds {
    every finding in result.findings {
      runs = finding_rules.counted_runs(history, result.outages, finding.test)
      identical(finding.evidence, verdicts.gather(runs, revision, policy))
        and finding.conduct == quarantine.conduct_of(runs, finding.evidence.flaky_revisions, policy)
        and finding.discounted
          == finding_rules.discounted_count(history, result.outages, finding.test, revision)
        and finding.has_discounted_pass
          == finding_rules.passed_in_outage(history, result.outages, finding.test, revision)
    }
  }

  claim if succeeds {
    every finding in result.findings {
      runs = finding_rules.counted_runs(history, result.outages, finding.test)
      has_suspected_failure =
        finding_rules.has_suspected_failure(history, result.outages, finding.test, revision)
      finding_rules.is_broken_only_when_sure(finding, runs, revision, policy)
        and finding_rules.is_well_advised(
          finding,
          runs,
          revision,
          has_suspected_failure,
          quarantined.has(finding.test),
          policy,
        )
    }
  }

  claim if succeeds {
    every finding in result.findings { finding.is_known_flaky == known_flaky.has(finding.test) }
  }

  // A listed test is never advised to leave quarantine.
  claim if succeeds {
    every finding in result.findings {
      finding.advice is not :leave or not known_flaky.has(finding.test)
    }
  }

  // Listed or not, a test that may be really broken is never sent there.
  claim if succeeds {
    every finding in result.findings {
      finding.advice is not :enter
        or not finding_rules.is_held_back(history, result.outages, finding.test, revision)
    }
  }

  claim if succeeds {
    every run in history {
      any finding in result.findings { finding.test == run.test }
    }
  }

  claim if succeeds { result.findings.all_distinct(finding => finding.test) }
  claim if succeeds {
    every finding in result.findings {
      any run in history { run.test == finding.test }
    }
  }

  claim if succeeds { result.reruns.sum(rerun => rerun.times) <= budget }
  claim if succeeds {
    every rerun in result.reruns {
      any finding in result.findings {
        finding.test == rerun.test and finding.verdict is :undecided
      }
    }
  }

  // Only a round that failed nearly everything is attributed to its machine.
  claim if succeeds {
    every outage in result.outages { outage_rules.is_real(outage, history, policy) }
  }

  // Each large one is, unless its failures were reproduced.
  claim if succeeds {
    every at in 0..history.size {
      if outage_rules.is_bad(history, round_rules.round_of(history, at, policy), policy) {
        finding_rules.is_in_outage(result.outages, at)
      }
    }
  }

  // Only working rounds can clear a round that one of them has contradicted. Unless they do, its
  // failures don't stand in for those that it takes to clear another.
  claim if succeeds {
    every at in 0..history.size {
      round = round_rules.round_of(history, at, policy)
      if outage_rules.is_discredited(history, round, policy)
          or outage_rules.lacks_backing(history, round, policy) {
        finding_rules.is_in_outage(result.outages, at)
      }
    }
  }

  // The first round after a cut is an outage, unless its failures were reproduced.
  claim if succeeds {
    every at in 0..history.size {
      if round_rules.is_first_after_cut(history, at, policy) {
        finding_rules.is_in_outage(result.outages, at)
          or outage_rules.is_excused(history, round_rules.round_of(history, at, policy), policy)
      }
    }
  }

  // A cut never costs a job its good part.
  claim if succeeds {
    every at in 0..history.size {
      if round_rules.is_in_good_part(history, at, policy) {
        not finding_rules.is_in_outage(result.outages, at)
      }
    }
  }

  // A real breakage isn't hidden by blaming a machine that was in good standing.
  claim if succeeds {
    every outage in result.outages {
      outage.blame is :not_recovered
        or not outage_rules.is_vouched_for(history, outage.positions, policy)
    }
  }

  // No round is left suspected when its comparison would confirm it.
  claim if succeeds {
    every outage in result.outages {
      outage.blame is not :suspected or not outage_rules.has_grounds_to_confirm(outage, policy)
    }
  }

  // A failing round never counts if it had a failure while its machine was known to be bad.
  claim if succeeds {
    outage_rules.down_time_is_discounted(history, result.outages, policy)
  }

  claim if succeeds { outage_rules.relapses_have_causes(result.outages, policy) }
  claim if succeeds {
    every machine in result.machines_to_avoid { outage_rules.went_down(machine, result.outages) }
  }

  if not history.any(run => run.revision == revision) { fail UnknownRevision { revision } }

  diagnosis = machines.diagnose(history, policy)
  proof cuts.cuts_are_respected(history, diagnosis.outages, policy)
  findings = judge_all(
    history,
    diagnosis.outages,
    revision,
    Set.of(quarantined),
    Set.of(known_flaky),
    policy,
  )
  reruns = plan_reruns(findings, budget, policy)
  Report {
    revision,
    findings,
    reruns,
    outages: diagnosis.outages,
    machines_to_avoid: diagnosis.still_down,
  }
}

// Returns none if the history doesn't mention the test.
pub fn Report.finding(self, name: Str) -> read Finding? {
  claim (result is none) == every finding in @findings { finding.test != name }
  claim if result is some(found) {
    found.test == name and any finding in @findings { identical(finding, found) }
  }

  @findings.first_where(finding => finding.test == name)
}

// Returns the names of the tests that have this verdict.
pub fn Report.tests(self, verdict: Verdict) -> List<Text> {
  claim every name: Text {
    result.has(name)
      == any finding in @findings { finding.test == name and finding.verdict == verdict }
  }

  @findings.filter(finding => finding.verdict == verdict).map(finding => finding.test)
}

// Returns the names of the tests that have this advice, such as `:enter` or `:leave`.
pub fn Report.advised_to(self, advice: Advice) -> List<Text> {
  claim every name: Text {
    result.has(name)
      == any finding in @findings { finding.test == name and finding.advice == advice }
  }

  @findings.filter(finding => finding.advice == advice).map(finding => finding.test)
}

// Returns a table for people, with a line for each thing that needs attention.
pub fn Report.summary(self) -> Text { wording.summarize(self) }

// Returns the evidence as one line of text.
pub fn Finding.explanation(self) -> Text { wording.explain_finding(self) }

fn plan_reruns(findings: [Finding], budget: Budget, policy: Policy) -> List<Rerun> {
  claim result.sum(rerun => rerun.times) <= budget
  claim every rerun in result {
    any finding in findings { finding.test == rerun.test and finding.verdict is :undecided }
  }

  // No number of failures settles a test that a discounted pass keeps from being broken, so it
  // could use up every budget.
  undecided = findings.filter(finding => {
    finding.verdict is :undecided and not verdicts.looks_broken(finding.evidence, policy)
  })

  gains = undecided.map(finding => rerun_gains.gains_of(finding.evidence, budget, policy))
  var reruns = List<Rerun>()
  for i, times in budgets.allocate(gains, budget) {
    if times > 0 { reruns.push(Rerun { test: undecided[i].test, times }) }
  }

  reruns
}
