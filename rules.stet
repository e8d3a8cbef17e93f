// The words in which the package's rules are claimed. None of this is compiled.
import ./flaky { Budget, Finding, Outage, Policy, triage }
import ./outage_rules
import ./results {
  InOutages, Outcome, Run, TestResult, flipped_on, has_run, is_tally_of, only_failed_elsewhere,
}
import ./rounds

// Whether the result at this position in the history is attributed to a bad machine.
pub spec fn is_in_outage(outages: [Outage], at: Int) -> Bool {
  any outage in outages { outage.positions.has(at) }
}

pub spec fn ran(history: [TestResult], name: Str, revision: Str) -> Bool {
  any run in history { run.test == name and run.revision == revision }
}

pub spec fn ever_passed(history: [TestResult], name: Str, revision: Str) -> Bool {
  any run in history {
    run.test == name and run.revision == revision and run.outcome is :passed
  }
}

// Whether the test had this outcome on this revision, in a run that's in no outage.
spec fn had(
  history: [TestResult],
  outages: [Outage],
  name: Str,
  revision: Str,
  outcome: Outcome,
) -> Bool {
  any at, run in history {
    run.test == name
      and run.revision == revision
      and run.outcome == outcome
      and not is_in_outage(outages, at)
  }
}

// Whether the test has no pass that counts on this revision, and a failure there that counts or is
// in a suspected outage.
pub spec fn is_held_back(
  history: [TestResult],
  outages: [Outage],
  name: Str,
  revision: Str,
) -> Bool {
  (had(history, outages, name, revision, :failed)
      or has_suspected_failure(history, outages, name, revision))
    and not had(history, outages, name, revision, :passed)
}

pub spec fn passed_in_outage(
  history: [TestResult],
  outages: [Outage],
  name: Str,
  revision: Str,
) -> Bool {
  any at, run in history {
    run.test == name
      and run.revision == revision
      and run.outcome is :passed
      and is_in_outage(outages, at)
  }
}

// Whether the result at this position is in an outage that may yet be the revision's fault.
pub spec fn is_in_suspected_outage(outages: [Outage], at: Int) -> Bool {
  any outage in outages { outage.blame is :suspected and outage.positions.has(at) }
}

pub spec fn has_suspected_failure(
  history: [TestResult],
  outages: [Outage],
  name: Str,
  revision: Str,
) -> Bool {
  any at, run in history {
    run.test == name
      and run.revision == revision
      and run.outcome is :failed
      and is_in_suspected_outage(outages, at)
  }
}

spec fn flipped(history: [TestResult], outages: [Outage], name: Str, revision: Str) -> Bool {
  had(history, outages, name, revision, :passed) and had(history, outages, name, revision, :failed)
}

// Whether the history bears a finding out.
pub spec fn is_fair(
  finding: Finding,
  history: [TestResult],
  outages: [Outage],
  revision: Str,
) -> Bool {
  opaque

  name = finding.test
  passed = had(history, outages, name, revision, :passed)
  failed = had(history, outages, name, revision, :failed)
  verdict_fits = match finding.verdict {
    :flaky => passed and failed
    :passing => passed and not failed
    :broken => failed and not passed
    :undecided => ran(history, name, revision) and not passed
    :not_run => not ran(history, name, revision)
  }

  has_flaked = passed and finding.evidence.flaky_revisions.size > 0
  verdict_fits
    and (finding.advice is not :enter or has_flaked or finding.is_known_flaky)
    and (finding.advice is not :enter | :leave or passed or not failed)
    and every other in finding.evidence.flaky_revisions { flipped(history, outages, name, other) }
}

// The test's results that are in no outage, oldest first.
pub spec fn counted_runs(history: [TestResult], outages: [Outage], name: Str) -> [Run] {
  claim result.size <= history.size

  last = history.last() else return []
  at = history.size - 1
  earlier = counted_runs(history[..at], outages, name)
  if last.test != name or is_in_outage(outages, at) { return earlier }
  earlier + [Run { revision: last.revision, outcome: last.outcome }]
}

// How many of the test's results on the revision are in an outage.
pub spec fn discounted_count(
  history: [TestResult],
  outages: [Outage],
  name: Str,
  revision: Str,
) -> Int {
  claim 0 <= result <= history.size

  last = history.last() else return 0
  at = history.size - 1
  discounted_count(history[..at], outages, name, revision)
    + Int(last.test == name and last.revision == revision and is_in_outage(outages, at))
}

// Whether this is just what the test did on the revision in outages.
pub spec fn sums_up(
  in_outages: InOutages,
  history: [TestResult],
  outages: [Outage],
  name: Str,
  revision: Str,
) -> Bool {
  in_outages.results == discounted_count(history, outages, name, revision)
    and in_outages.has_pass == passed_in_outage(history, outages, name, revision)
    and in_outages.has_suspected_failure == has_suspected_failure(history, outages, name, revision)
}

// Whether the line between broken and undecided is where the policy puts it, for a test with these
// runs.
pub spec fn is_broken_only_when_sure(
  finding: Finding,
  runs: [Run],
  revision: Str,
  policy: Policy,
) -> Bool {
  opaque

  evidence = finding.evidence
  tally = evidence.on_revision
  is_sure = evidence.streak.here + evidence.streak.nearby >= 2
    and evidence.chance_broken >= policy.confidence
  is_tally_of(tally, runs, revision)
    and evidence.streak.here == (if tally.passes == 0 { tally.failures } else { 0 })
    and evidence.streak.here + evidence.streak.nearby <= runs.count(run => run.outcome is :failed)
    and (finding.verdict is :broken)
      == (tally.passes == 0 and tally.failures > 0 and is_sure and not finding.has_discounted_pass)
    // A failure on a revision where the test also passed is a flake, and can't be the second one.
    and (finding.verdict is not :broken
      or tally.failures >= 2
      or only_failed_elsewhere(runs, revision))
}

// Whether the advice is what the policy asks for, and rests on what a test with these runs did.
pub spec fn is_well_advised(
  finding: Finding,
  runs: [Run],
  revision: Str,
  has_suspected_failure: Bool,
  is_quarantined: Bool,
  policy: Policy,
) -> Bool {
  opaque

  conduct = finding.conduct
  flaky_revisions = finding.evidence.flaky_revisions
  passed = has_run(runs, revision, :passed)
  only_failed = has_run(runs, revision, :failed) and not passed
  should_enter = (passed and conduct.flips >= policy.flips_to_enter)
    or (finding.is_known_flaky and not only_failed and (passed or not has_suspected_failure))
  should_leave =
    conduct.clean_runs >= policy.passes_to_leave and not only_failed and not finding.is_known_flaky
  advice_fits = match finding.advice {
    :enter => not is_quarantined and should_enter
    :stay_out => not is_quarantined and not should_enter
    :leave => is_quarantined and should_leave
    :stay_in => is_quarantined and not should_leave
  }

  advice_fits
    and results.ends_with_passes(runs, conduct.clean_runs)
    and results.lists_each_flip(flaky_revisions, runs)
    and conduct.flips <= flaky_revisions.size
}

// What `is_fair` says, in terms of the test's own runs.
pub spec fn fits_runs(finding: Finding, runs: [Run], revision: Str) -> Bool {
  passed = has_run(runs, revision, :passed)
  failed = has_run(runs, revision, :failed)
  verdict_fits = match finding.verdict {
    :flaky => passed and failed
    :passing => passed and not failed
    :broken => failed and not passed
    :undecided => (failed or finding.discounted > 0) and not passed
    :not_run => not passed and not failed and finding.discounted == 0
  }

  has_flaked = passed and finding.evidence.flaky_revisions.size > 0
  verdict_fits
    and (finding.advice is not :enter or has_flaked or finding.is_known_flaky)
    and (finding.advice is not :enter | :leave or passed or not failed)
    and every other in finding.evidence.flaky_revisions { flipped_on(runs, other) }
}

proof fn counted_runs_match(
  history: [TestResult],
  outages: [Outage],
  name: Str,
  revision: Str,
  outcome: Outcome,
) {
  claim has_run(counted_runs(history, outages, name), revision, outcome)
    == had(history, outages, name, revision, outcome)

  if history.size > 0 {
    counted_runs_match(history[..history.size - 1], outages, name, revision, outcome)
  }
}

proof fn each_run_is_counted_or_discounted(
  history: [TestResult],
  outages: [Outage],
  name: Str,
  revision: Str,
) {
  claim ran(history, name, revision)
    == (had(history, outages, name, revision, :passed)
      or had(history, outages, name, revision, :failed)
      or discounted_count(history, outages, name, revision) > 0)

  if history.size > 0 {
    each_run_is_counted_or_discounted(history[..history.size - 1], outages, name, revision)
  }
}

pub proof fn fair_to_history(
  finding: Finding,
  history: [TestResult],
  outages: [Outage],
  revision: Str,
) {
  require fits_runs(finding, counted_runs(history, outages, finding.test), revision)
  require finding.discounted == discounted_count(history, outages, finding.test, revision)
  claim is_fair(finding, history, outages, revision)

  name = finding.test

  // The runs have a pass just when the history has one that's in no outage.
  counted_runs_match(history, outages, name, revision, :passed)
  counted_runs_match(history, outages, name, revision, :failed)  // The same goes for a failure.

  // A test that ran and has neither must have had its results discounted.
  each_run_is_counted_or_discounted(history, outages, name, revision)

  // The first step holds on other revisions too.
  prove every other in finding.evidence.flaky_revisions {
    flipped(history, outages, name, other)
  } by {
    counted_runs_match(history, outages, name, other, :passed)  // The flip's pass is in no outage.
    counted_runs_match(history, outages, name, other, :failed)  // Nor is its failure.
  }
}

// The two rules about cuts follow from those about rounds.
pub proof fn cuts_are_respected(history: [TestResult], outages: [Outage], policy: Policy) {
  require every outage in outages { outage_rules.is_real(outage, history, policy) }
  require every at in 0..history.size {
    if outage_rules.is_bad(history, rounds.round_of(history, at, policy), policy) {
      is_in_outage(outages, at)
    }
  }

  claim every at in 0..history.size {
    if rounds.is_first_after_cut(history, at, policy) {
      is_in_outage(outages, at)
        or outage_rules.is_excused(history, rounds.round_of(history, at, policy), policy)
    }
  } by {
    rounds.bad_part_fails(history, at, policy)
  }

  claim every at in 0..history.size {
    if rounds.is_in_good_part(history, at, policy) { not is_in_outage(outages, at) }
  } by {
    rounds.good_part_works(history, at, policy)
  }
}

// Compares a report with the one that the same call gives with no list of known flaky tests. That
// their reruns are the same too is only tested.
pub proof fn list_only_changes_its_advice(
  history: [TestResult],
  revision: Str,
  budget: Budget,
  quarantined: [Text],
  policy: Policy,
  known_flaky: [Text],
) {
  claim if triage(history, revision, budget, quarantined, policy, known_flaky) returns report
      and triage(history, revision, budget, quarantined, policy) returns plain {
    report.outages == plain.outages and report.machines_to_avoid == plain.machines_to_avoid
  }

  claim if triage(history, revision, budget, quarantined, policy, known_flaky) returns report
      and triage(history, revision, budget, quarantined, policy) returns plain {
    every finding in report.findings {
      every other in plain.findings {
        if other.test == finding.test {
          if known_flaky.has(finding.test) {
            identical(finding, Finding { ..other, advice: finding.advice, is_known_flaky: true })
          } else {
            identical(finding, other)
          }
        }
      }
    }
  }
}
