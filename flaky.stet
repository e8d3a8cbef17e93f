// Reads pass and fail histories to tell intermittent tests from broken ones and bad machines, and
// spends a rerun budget where it will settle the most. Start at `triage`.

pub module

import ./budget as budgets
import ./cases
import ./downtime
import ./machines
import ./outage_rules
import ./policy as policies
import ./quarantine { Status }
import ./rates
import ./reruns as rerun_gains
import ./results { InOutages, Run }
import ./rounds
import ./rules
import ./verdicts
import ./wording

pub type Outcome = results.Outcome
pub type TestResult = results.TestResult
pub type Tally = results.Tally
pub type Policy = policies.Policy
pub type Chance = policies.Chance
pub type Majority = policies.Majority
pub type Positive = policies.Positive
pub type Worth = policies.Worth
pub type Verdict = verdicts.Verdict
pub type Evidence = verdicts.Evidence
pub type Streak = rates.Streak
pub type Outage = machines.Outage
pub type Blame = downtime.Blame
pub type Comparison = cases.Comparison
pub type Advice = quarantine.Advice
pub type Conduct = quarantine.Conduct

pub data Finding {
  test: Text,
  verdict: Verdict,
  advice: Advice,
  // These two come only from the results that count, which are those in no outage.
  evidence: Evidence,
  conduct: Conduct,
  // How many of the test's results on the revision are in an outage.
  discounted: Size,
  // Whether one of those is a pass. It doesn't count, but the test isn't called broken against it.
  has_discounted_pass: Bool = false,
  // Whether the caller listed the test as known flaky. That only affects its advice.
  is_known_flaky: Bool = false,
}

// How many reruns may be requested in all. One rerun is one run of one test.
pub type Budget = Int where it >= 0

// A request to run a test on the report's revision up to this many times. Stop if it passes.
pub data Rerun { test: Text, times: Positive }

pub data Report {
  revision: Text,
  // One for each test in the history, by urgency and then by name.
  findings: List<Finding>,
  // The reruns that would settle the most undecided tests, by name.
  reruns: List<Rerun>,
  // The runs that are attributed to bad machines, on any revision, oldest first.
  outages: List<Outage>,
  // The machines that haven't been seen to work since their last outage, by name.
  machines_to_avoid: List<Text>,
}

// The history has no result for the revision. An empty report would look like a green build.
pub data UnknownRevision { revision: Text }

UnknownRevision is Shown {
  fn text(self) -> Text { "the history has no results for revision {@revision}" }
}

// Judges each test on one revision. The history is oldest first, and includes that revision's
// results. `quarantined` names the tests that are in quarantine now. `known_flaky` names those that
// should be there even if they haven't flaked, though none is sent while it may be broken.
pub fn triage(
  history: [TestResult],
  revision: Str,
  budget: Budget,
  quarantined: [Text] = [],
  policy: Policy = Policy {},
  known_flaky: [Text] = [],
) -> Report fails UnknownRevision {
  claim fails == not history.any(run => run.revision == revision)
  claim if succeeds {
    every finding in result.findings { rules.is_fair(finding, history, result.outages, revision) }
  }

  // A test that passed on the revision, on any machine, isn't called broken there.
  claim if succeeds {
    every finding in result.findings {
      finding.verdict is not :broken or not rules.ever_passed(history, finding.test, revision)
    }
  }

  // A run in an outage leaves no trace in a test's evidence or conduct. It's only counted as
  // discounted, and noted if it's a pass.
  claim if succeeds {
    every finding in result.findings {
      runs = rules.counted_runs(history, result.outages, finding.test)
      identical(finding.evidence, verdicts.gather(runs, revision, policy))
        and finding.conduct == quarantine.conduct_of(runs, finding.evidence.flaky_revisions, policy)
        and finding.discounted
          == rules.discounted_count(history, result.outages, finding.test, revision)
        and finding.has_discounted_pass
          == rules.passed_in_outage(history, result.outages, finding.test, revision)
    }
  }

  claim if succeeds {
    every finding in result.findings {
      runs = rules.counted_runs(history, result.outages, finding.test)
      has_suspected_failure =
        rules.has_suspected_failure(history, result.outages, finding.test, revision)
      rules.is_broken_only_when_sure(finding, runs, revision, policy)
        and rules.is_well_advised(
          finding,
          runs,
          revision,
          has_suspected_failure,
          quarantined.has(finding.test),
          policy,
        )
    }
  }

  claim if succeeds {
    every finding in result.findings { finding.is_known_flaky == known_flaky.has(finding.test) }
  }

  // A listed test is never advised to leave quarantine.
  claim if succeeds {
    every finding in result.findings {
      finding.advice is not :leave or not known_flaky.has(finding.test)
    }
  }

  // Listed or not, a test that may be really broken is never sent there.
  claim if succeeds {
    every finding in result.findings {
      finding.advice is not :enter
        or not rules.is_held_back(history, result.outages, finding.test, revision)
    }
  }

  claim if succeeds {
    every run in history {
      any finding in result.findings { finding.test == run.test }
    }
  }

  claim if succeeds { result.findings.all_distinct(finding => finding.test) }
  claim if succeeds {
    every finding in result.findings {
      any run in history { run.test == finding.test }
    }
  }

  claim if succeeds { result.reruns.sum(rerun => rerun.times) <= budget }
  claim if succeeds {
    every rerun in result.reruns {
      any finding in result.findings {
        finding.test == rerun.test and finding.verdict is :undecided
      }
    }
  }

  // Only a round that failed nearly everything is attributed to its machine.
  claim if succeeds {
    every outage in result.outages { outage_rules.is_real(outage, history, policy) }
  }

  // Each large one is, unless its failures were reproduced.
  claim if succeeds {
    every at in 0..history.size {
      if outage_rules.is_bad(history, rounds.round_of(history, at, policy), policy) {
        rules.is_in_outage(result.outages, at)
      }
    }
  }

  // Only working rounds can clear a round that one of them has contradicted. Unless they do, its
  // failures don't stand in for those that it takes to clear another.
  claim if succeeds {
    every at in 0..history.size {
      round = rounds.round_of(history, at, policy)
      if outage_rules.is_discredited(history, round, policy)
          or outage_rules.lacks_backing(history, round, policy) {
        rules.is_in_outage(result.outages, at)
      }
    }
  }

  // The first round after a cut is an outage, unless its failures were reproduced.
  claim if succeeds {
    every at in 0..history.size {
      if rounds.is_first_after_cut(history, at, policy) {
        rules.is_in_outage(result.outages, at)
          or outage_rules.is_excused(history, rounds.round_of(history, at, policy), policy)
      }
    }
  }

  // A cut never costs a job its good part.
  claim if succeeds {
    every at in 0..history.size {
      if rounds.is_in_good_part(history, at, policy) { not rules.is_in_outage(result.outages, at) }
    }
  }

  // A real breakage isn't hidden by blaming a machine that was in good standing.
  claim if succeeds {
    every outage in result.outages {
      outage.blame is :not_recovered
        or not outage_rules.is_vouched_for(history, outage.positions, policy)
    }
  }

  // No round is left suspected when its comparison would confirm it.
  claim if succeeds {
    every outage in result.outages {
      outage.blame is not :suspected or not outage_rules.has_grounds_to_confirm(outage, policy)
    }
  }

  // A failing round never counts if it had a failure while its machine was known to be bad.
  claim if succeeds {
    outage_rules.down_time_is_discounted(history, result.outages, policy)
  }

  claim if succeeds { outage_rules.relapses_have_causes(result.outages, policy) }
  claim if succeeds {
    every machine in result.machines_to_avoid { outage_rules.went_down(machine, result.outages) }
  }

  if not history.any(run => run.revision == revision) { fail UnknownRevision { revision } }

  diagnosis = machines.diagnose(history, policy)
  proof rules.cuts_are_respected(history, diagnosis.outages, policy)
  findings = judge_all(
    history,
    diagnosis.outages,
    revision,
    Set.of(quarantined),
    Set.of(known_flaky),
    policy,
  )
  reruns = plan_reruns(findings, budget, policy)
  Report {
    revision,
    findings,
    reruns,
    outages: diagnosis.outages,
    machines_to_avoid: diagnosis.still_down,
  }
}

// Returns none if the history doesn't mention the test.
pub fn Report.finding(self, name: Str) -> read Finding? {
  claim (result is none) == every finding in @findings { finding.test != name }
  claim if result is some(found) {
    found.test == name and any finding in @findings { identical(finding, found) }
  }

  @findings.first_where(finding => finding.test == name)
}

// Returns the names of the tests that have this verdict.
pub fn Report.tests(self, verdict: Verdict) -> List<Text> {
  claim every name: Text {
    result.has(name)
      == any finding in @findings { finding.test == name and finding.verdict == verdict }
  }

  @findings.filter(finding => finding.verdict == verdict).map(finding => finding.test)
}

// Returns the names of the tests that have this advice, such as `:enter` or `:leave`.
pub fn Report.advised_to(self, advice: Advice) -> List<Text> {
  claim every name: Text {
    result.has(name)
      == any finding in @findings { finding.test == name and finding.advice == advice }
  }

  @findings.filter(finding => finding.advice == advice).map(finding => finding.test)
}

// Returns a table for people, with a line for each thing that needs attention.
pub fn Report.summary(self) -> Text { wording.summarize(self) }

// Returns the evidence as one line of text.
pub fn Finding.explanation(self) -> Text { wording.explain_finding(self) }

fn judge_all(
  history: [TestResult],
  outages: [Outage],
  revision: Str,
  quarantined: Set<Text>,
  known_flaky: Set<Text>,
  policy: Policy,
) -> List<Finding> {
  claim every finding in result { rules.is_fair(finding, history, outages, revision) }
  claim every finding in result {
    finding.verdict is not :broken or not rules.ever_passed(history, finding.test, revision)
  }

  claim every finding in result {
    runs = rules.counted_runs(history, outages, finding.test)
    identical(finding.evidence, verdicts.gather(runs, revision, policy))
      and finding.conduct == quarantine.conduct_of(runs, finding.evidence.flaky_revisions, policy)
      and finding.discounted == rules.discounted_count(history, outages, finding.test, revision)
      and finding.has_discounted_pass
        == rules.passed_in_outage(history, outages, finding.test, revision)
  }

  claim every finding in result {
    runs = rules.counted_runs(history, outages, finding.test)
    has_suspected_failure = rules.has_suspected_failure(history, outages, finding.test, revision)
    rules.is_broken_only_when_sure(finding, runs, revision, policy)
      and rules.is_well_advised(
        finding,
        runs,
        revision,
        has_suspected_failure,
        quarantined.has(finding.test),
        policy,
      )
  }

  claim every finding in result { finding.is_known_flaky == known_flaky.has(finding.test) }
  claim every run in history {
    any finding in result { finding.test == run.test }
  }

  claim result.all_distinct(finding => finding.test)
  claim every finding in result {
    any run in history { run.test == finding.test }
  }

  var findings = List<Finding>()
  for name, record in records_by_test(history, outages, revision) {
    invariant every finding in findings { rules.is_fair(finding, history, outages, revision) }

    status = Status { is_quarantined: quarantined.has(name), is_known_flaky: known_flaky.has(name) }
    finding = judge(name, record, revision, status, policy)
    proof rules.fair_to_history(finding, history, outages, revision)
    findings.push(finding)
  }

  findings.sort_by(finding => (Int(finding.verdict), finding.test[..]))
  findings
}

fn judge(name: Str, record: Record, revision: Str, status: Status, policy: Policy) -> Finding {
  claim result.test == name and result.discounted == record.in_outages.results
  claim result.has_discounted_pass == record.in_outages.has_pass
  claim result.is_known_flaky == status.is_known_flaky
  claim rules.fits_runs(result, record.runs, revision)
  claim rules.is_broken_only_when_sure(result, record.runs, revision, policy)
  claim rules.is_well_advised(
    result, record.runs, revision, record.in_outages.has_suspected_failure, status.is_quarantined,
    policy,
  )
  claim identical(result.evidence, verdicts.gather(record.runs, revision, policy))
  claim result.conduct
    == quarantine.conduct_of(record.runs, result.evidence.flaky_revisions, policy)

  Record { runs, in_outages } = record
  evidence = verdicts.gather(runs, revision, policy)
  conduct = quarantine.conduct_of(runs, evidence.flaky_revisions, policy)
  Finding {
    test: name,
    verdict: verdicts.verdict_of(evidence, in_outages, policy),
    advice: quarantine.advise(status, evidence.on_revision, in_outages, conduct, policy),
    evidence,
    conduct,
    discounted: in_outages.results,
    has_discounted_pass: in_outages.has_pass,
    is_known_flaky: status.is_known_flaky,
  }
}

fn plan_reruns(findings: [Finding], budget: Budget, policy: Policy) -> List<Rerun> {
  claim result.sum(rerun => rerun.times) <= budget
  claim every rerun in result {
    any finding in findings { finding.test == rerun.test and finding.verdict is :undecided }
  }

  // No number of failures settles a test that a discounted pass keeps from being broken, so it
  // could use up every budget.
  undecided = findings.filter(finding => {
    finding.verdict is :undecided and not verdicts.looks_broken(finding.evidence, policy)
  })

  gains = undecided.map(finding => rerun_gains.gains_of(finding.evidence, budget, policy))
  var reruns = List<Rerun>()
  for i, times in budgets.allocate(gains, budget) {
    if times > 0 { reruns.push(Rerun { test: undecided[i].test, times }) }
  }

  reruns
}

// Says for each position in a history of this size whether it's in an outage.
fn mark_outages(size: Size, outages: [Outage]) -> List<Bool> {
  claim result.size == size
  claim every at in 0..size { result[at] == rules.is_in_outage(outages, at) }

  var is_discounted = List.filled(size, false)
  for outage in outages {
    for at in outage.positions { is_discounted[at] = true }
  }

  is_discounted
}

// One test's results that count, and what it did on the revision in outages.
data Record { runs: List<Run> = [], in_outages: InOutages = InOutages {} }

fn records_by_test(history: [TestResult], outages: [Outage], revision: Str) -> Map<Text, Record> {
  claim every name, record in result {
    record.runs == rules.counted_runs(history, outages, name)
      and rules.sums_up(record.in_outages, history, outages, name, revision)
  }

  claim every run in history { result.has(run.test) }
  claim every name, _ in result {
    any run in history { run.test == name }
  }

  is_discounted = mark_outages(history.size, outages)
  is_suspected = mark_outages(history.size, outages.filter(outage => outage.blame is :suspected))
  var records = Map<Text, Record>()
  for at, run in history {
    invariant every name: Text {
      (records.get(name) else Record {}).runs == rules.counted_runs(history[..at], outages, name)
    }

    invariant every name: Text {
      in_outages = (records.get(name) else Record {}).in_outages
      rules.sums_up(in_outages, history[..at], outages, name, revision)
    }

    edit record = records.get_or_insert(run.test, Record {})
    if not is_discounted[at] {
      record.runs.push(Run { revision: run.revision, outcome: run.outcome })
    } else if run.revision == revision {
      record.in_outages.add(run.outcome, is_suspected[at])
    }
  }

  records
}
