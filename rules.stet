// The words in which the package's rules are claimed. None of this is compiled.
import ./flaky { Finding, Outage }
import ./results { Outcome, Tally, TestResult, is_tally_of }

// Whether the result at this position in the history is attributed to a bad machine.
pub spec fn is_in_outage(outages: [Outage], at: Int) -> Bool {
  any outage in outages { outage.positions.has(at) }
}

pub spec fn ran(history: [TestResult], name: Str, revision: Str) -> Bool {
  any run in history { run.test == name and run.revision == revision }
}

// Whether the test had this outcome on this revision, in a run that's in no outage.
spec fn had(
  history: [TestResult],
  outages: [Outage],
  name: Str,
  revision: Str,
  outcome: Outcome,
) -> Bool {
  any at, run in history {
    run.test == name
      and run.revision == revision
      and run.outcome == outcome
      and not is_in_outage(outages, at)
  }
}

spec fn flipped(history: [TestResult], outages: [Outage], name: Str, revision: Str) -> Bool {
  had(history, outages, name, revision, :passed) and had(history, outages, name, revision, :failed)
}

// Whether the history bears a finding out.
pub spec fn is_fair(
  finding: Finding,
  history: [TestResult],
  outages: [Outage],
  revision: Str,
) -> Bool {
  name = finding.test
  passed = had(history, outages, name, revision, :passed)
  failed = had(history, outages, name, revision, :failed)
  verdict_fits = match finding.verdict {
    :flaky => passed and failed
    :passing => passed and not failed
    :broken => failed and not passed
    :undecided => ran(history, name, revision) and not passed
    :not_run => not ran(history, name, revision)
  }

  verdict_fits
    and (finding.advice is not :enter or passed)
    and every other in finding.evidence.flaky_revisions { flipped(history, outages, name, other) }
}

// Whether these are the positions of just those results of the test that are in no outage.
spec fn are_counted(
  history: [TestResult],
  outages: [Outage],
  name: Str,
  positions: [Size],
) -> Bool {
  (every at in positions {
    at < history.size and history[at].test == name and not is_in_outage(outages, at)
  })
    and every at, run in history {
      run.test != name or is_in_outage(outages, at) or positions.has(at)
    }
}

pub proof fn tally_matches(
  history: [TestResult],
  outages: [Outage],
  name: Str,
  counted: [Size],
  revision: Str,
  tally: Tally,
) {
  require are_counted(history, outages, name, counted)
  require is_tally_of(tally, history, counted, revision)
  claim (tally.passes > 0) == had(history, outages, name, revision, :passed)
  claim (tally.failures > 0) == had(history, outages, name, revision, :failed)
}
