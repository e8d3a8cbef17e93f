// The words in which the rules about findings are claimed. None of this is compiled.
import ../flaky { Finding, Outage, Policy }
import ../results { Outcome, Run, TestResult }
import ./run_rules {
  ends_with_passes, has_run, is_tally_of, lists_each_flip, only_failed_elsewhere,
}

// Whether the result at this position in the history is attributed to a bad machine.
pub spec fn is_in_outage(outages: [Outage], at: Int) -> Bool {
  any outage in outages { outage.positions.has(at) }
}

pub spec fn ran(history: [TestResult], name: Str, revision: Str) -> Bool {
  any run in history { run.test == name and run.revision == revision }
}

pub spec fn ever_passed(history: [TestResult], name: Str, revision: Str) -> Bool {
  any run in history {
    run.test == name and run.revision == revision and run.outcome is :passed
  }
}

// Whether the test had this outcome on this revision, in a run that's in no outage.
pub spec fn had(
  history: [TestResult],
  outages: [Outage],
  name: Str,
  revision: Str,
  outcome: Outcome,
) -> Bool {
  any at, run in history {
    run.test == name
      and run.revision == revision
      and run.outcome == outcome
      and not is_in_outage(outages, at)
  }
}

// Whether the test has no pass that counts on this revision, and a failure there that counts or is
// in a suspected outage.
pub spec fn is_held_back(
  history: [TestResult],
  outages: [Outage],
  name: Str,
  revision: Str,
) -> Bool {
  (had(history, outages, name, revision, :failed)
      or has_suspected_failure(history, outages, name, revision))
    and not had(history, outages, name, revision, :passed)
}

pub spec fn passed_in_outage(
  history: [TestResult],
  outages: [Outage],
  name: Str,
  revision: Str,
) -> Bool {
  any at, run in history {
    run.test == name
      and run.revision == revision
      and run.outcome is :passed
      and is_in_outage(outages, at)
  }
}

// Whether the result at this position is in an outage that may yet be the revision's fault.
pub spec fn is_in_suspected_outage(outages: [Outage], at: Int) -> Bool {
  any outage in outages { outage.blame is :suspected and outage.positions.has(at) }
}

pub spec fn has_suspected_failure(
  history: [TestResult],
  outages: [Outage],
  name: Str,
  revision: Str,
) -> Bool {
  any at, run in history {
    run.test == name
      and run.revision == revision
      and run.outcome is :failed
      and is_in_suspected_outage(outages, at)
  }
}

pub spec fn flipped(history: [TestResult], outages: [Outage], name: Str, revision: Str) -> Bool {
  had(history, outages, name, revision, :passed) and had(history, outages, name, revision, :failed)
}

// Whether the history bears a finding out.
pub spec fn is_fair(
  finding: Finding,
  history: [TestResult],
  outages: [Outage],
  revision: Str,
) -> Bool {
  opaque

  name = finding.test
  passed = had(history, outages, name, revision, :passed)
  failed = had(history, outages, name, revision, :failed)
  verdict_fits = match finding.verdict {
    :flaky => passed and failed
    :passing => passed and not failed
    :broken => failed and not passed
    :undecided => ran(history, name, revision) and not passed
    :not_run => not ran(history, name, revision)
  }

  has_flaked = passed and finding.evidence.flaky_revisions.size > 0
  verdict_fits
    and (finding.advice is not :enter or has_flaked or finding.is_known_flaky)
    and (finding.advice is not :enter | :leave or passed or not failed)
    and every other in finding.evidence.flaky_revisions { flipped(history, outages, name, other) }
}

// The test's results that are in no outage, oldest first.
pub spec fn counted_runs(history: [TestResult], outages: [Outage], name: Str) -> [Run] {
  claim result.size <= history.size

  last = history.last() else return []
  at = history.size - 1
  earlier = counted_runs(history[..at], outages, name)
  if last.test != name or is_in_outage(outages, at) { return earlier }
  earlier + [Run { revision: last.revision, outcome: last.outcome }]
}

// How many of the test's results on the revision are in an outage.
pub spec fn discounted_count(
  history: [TestResult],
  outages: [Outage],
  name: Str,
  revision: Str,
) -> Int {
  claim 0 <= result <= history.size

  last = history.last() else return 0
  at = history.size - 1
  discounted_count(history[..at], outages, name, revision)
    + Int(last.test == name and last.revision == revision and is_in_outage(outages, at))
}

// Whether the line between broken and undecided is where the policy puts it, for a test with these
// runs.
pub spec fn is_broken_only_when_sure(
  finding: Finding,
  runs: [Run],
  revision: Str,
  policy: Policy,
) -> Bool {
  opaque

  evidence = finding.evidence
  tally = evidence.on_revision
  is_sure = evidence.streak.here + evidence.streak.nearby >= 2
    and evidence.chance_broken >= policy.confidence
  is_tally_of(tally, runs, revision)
    and evidence.streak.here == (if tally.passes == 0 { tally.failures } else { 0 })
    and evidence.streak.here + evidence.streak.nearby <= runs.count(run => run.outcome is :failed)
    and (finding.verdict is :broken)
      == (tally.passes == 0 and tally.failures > 0 and is_sure and not finding.has_discounted_pass)
    // A failure on a revision where the test also passed is a flake, and can't be the second one.
    and (finding.verdict is not :broken
      or tally.failures >= 2
      or only_failed_elsewhere(runs, revision))
}

// Whether the advice is what the policy asks for, and rests on what a test with these runs did.
pub spec fn is_well_advised(
  finding: Finding,
  runs: [Run],
  revision: Str,
  has_suspected_failure: Bool,
  is_quarantined: Bool,
  policy: Policy,
) -> Bool {
  opaque

  conduct = finding.conduct
  flaky_revisions = finding.evidence.flaky_revisions
  passed = has_run(runs, revision, :passed)
  only_failed = has_run(runs, revision, :failed) and not passed
  should_enter = (passed and conduct.flips >= policy.flips_to_enter)
    or (finding.is_known_flaky and not only_failed and (passed or not has_suspected_failure))
  should_leave =
    conduct.clean_runs >= policy.passes_to_leave and not only_failed and not finding.is_known_flaky
  advice_fits = match finding.advice {
    :enter => not is_quarantined and should_enter
    :stay_out => not is_quarantined and not should_enter
    :leave => is_quarantined and should_leave
    :stay_in => is_quarantined and not should_leave
  }

  advice_fits
    and ends_with_passes(runs, conduct.clean_runs)
    and lists_each_flip(flaky_revisions, runs)
    and conduct.flips <= flaky_revisions.size
}
