// Gives each test its finding, from its results that count and what it did in outages.
part proofs/findings

import ./flaky { Budget, Finding, Report, triage }
import ./machines { Outage }
import ./policy { Policy }
import ./quarantine { Status }
import ./results { InOutages, Outcome, Run, TestResult }
import ./rules/finding_rules {
  counted_runs, discounted_count, flipped, had, has_suspected_failure, passed_in_outage, ran,
}
import ./rules/outage_rules { is_in_outage }
import ./rules/run_rules { flipped_on, has_run }
import ./verdicts

pub fn judge_all(
  history: [TestResult],
  outages: [Outage],
  revision: Str,
  quarantined: Set<Text>,
  known_flaky: Set<Text>,
  policy: Policy,
) -> List<Finding> {
  claim finding_rules.each_test_has_one_finding(result, history)
  claim every finding in result {
    is_judged(finding, history, outages, revision, quarantined.has(finding.test), policy)
      and finding.is_known_flaky == known_flaky.has(finding.test)
  }

  var findings = List<Finding>()
  for name, record in records_by_test(history, outages, revision) {
    status = Status { is_quarantined: quarantined.has(name), is_known_flaky: known_flaky.has(name) }
    findings.push(judge(name, record, revision, status, policy))
  }

  findings.sort_by(finding => (Int(finding.verdict), finding.test[..]))
  findings
}

fn judge(name: Str, record: Record, revision: Str, status: Status, policy: Policy) -> Finding {
  claim result.test == name and result.is_known_flaky == status.is_known_flaky
  claim follows_from(
    result, record.runs, record.in_outages, revision, status.is_quarantined, policy,
  )

  Record { runs, in_outages } = record
  evidence = verdicts.gather(runs, revision, policy)
  conduct = quarantine.conduct_of(runs, evidence.flaky_revisions, policy)
  Finding {
    test: name,
    verdict: verdicts.verdict_of(evidence, in_outages, policy),
    advice: quarantine.advise(status, evidence.on_revision, in_outages, conduct, policy),
    evidence,
    conduct,
    discounted: in_outages.results,
    has_discounted_pass: in_outages.has_pass,
    is_known_flaky: status.is_known_flaky,
  }
}

// One test's results that count, and what it did on the revision in outages.
data Record { runs: List<Run> = [], in_outages: InOutages = InOutages {} }

fn records_by_test(history: [TestResult], outages: [Outage], revision: Str) -> Map<Text, Record> {
  claim every name, record in result {
    record.runs == counted_runs(history, outages, name)
      and sums_up(record.in_outages, history, outages, name, revision)
  }

  claim every run in history { result.has(run.test) }
  claim every name, _ in result {
    any run in history { run.test == name }
  }

  is_discounted = mark_outages(history.size, outages)
  is_suspected = mark_outages(history.size, outages.filter(outage => outage.blame is :suspected))
  var records = Map<Text, Record>()
  for at, run in history {
    invariant every name: Text {
      (records.get(name) else Record {}).runs == counted_runs(history[..at], outages, name)
    }

    invariant every name: Text {
      in_outages = (records.get(name) else Record {}).in_outages
      sums_up(in_outages, history[..at], outages, name, revision)
    }

    edit record = records.get_or_insert(run.test, Record {})
    if not is_discounted[at] {
      record.runs.push(Run { revision: run.revision, outcome: run.outcome })
    } else if run.revision == revision {
      record.in_outages.add(run.outcome, is_suspected[at])
    }
  }

  records
}

// Says for each position in a history of this size whether it's in an outage.
fn mark_outages(size: Size, outages: [Outage]) -> List<Bool> {
  claim result.size == size
  claim every at in 0..size { result[at] == is_in_outage(outages, at) }

  var is_discounted = List.filled(size, false)
  for outage in outages {
    for at in outage.positions { is_discounted[at] = true }
  }

  is_discounted
}
