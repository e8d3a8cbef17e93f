// Rules about outages that hold of every history, tried on generated ones. A test of one written
// history belongs with its topic, and a comparison with the plain model in plain_machines.tests.
import flaky { Policy, TestResult, triage }
import random { Rng }
import ./helpers { results_on, results_that_count }
import ./worlds { worlds }

type Machine = m | n | o
type Revision = r0 | r1 | r2
type Letter = pass | failure | skip

// Random letters would seldom all be failures.
type Results = all_fail | all_pass | mixed([Letter; 5])
type Jobs = List<(Machine, Revision, Results)> where it.size <= 12

fn history_of(jobs: Jobs) -> List<TestResult> {
  jobs.flat_map(((machine, revision, results)) => {
    letters = match results {
      :all_fail => "FFFFF"
      :all_pass => "PPPPP"
      :mixed(letters) => letters.map(letter => ["P", "F", "-"][Int(letter)]).join("")
    }

    results_on(machine.name, revision.name, letters)
  })
}

test "each test is judged as if the runs in outages had never happened" (
  jobs: Jobs,
  revision: Revision,
) {
  // This result makes sure that the revision is known in both histories.
  anchor = TestResult {
    test: "anchor",
    revision: revision.name,
    machine: "spare",
    outcome: :passed,
  }

  history = history_of(jobs) + [anchor]
  policy = Policy { confidence: 0.9, flips_to_enter: 1, passes_to_leave: 2 }
  report = triage(history, revision.name, 5, ["t0", "t1"], policy)

  without = results_that_count(history, report)
  plain = triage(without, revision.name, 5, ["t0", "t1"], Policy { ..policy, outage_tests: 999 })
  for finding in report.findings {
    if plain.finding(finding.test) is some(expected) {
      expect finding.evidence == expected.evidence and finding.conduct == expected.conduct
      expect finding.advice == expected.advice
      was_lost = expected.verdict is :not_run and finding.discounted > 0
      has_passed = history.any(
        run => run.test == finding.test and run.revision == revision.name and run.outcome is :passed
      )
      was_spared = expected.verdict is :broken and has_passed
      expect finding.verdict == if was_lost or was_spared { :undecided } else { expected.verdict }
    } else {
      expect finding.verdict is :undecided | :not_run and finding.advice is :stay_in | :stay_out
      expect finding.evidence.background.failures == 0 and finding.evidence.streak.total() == 0
    }
  }
}

test "one machine that fails everything gets no healthy test blamed" (
  jobs: List<(Machine, Revision)>,
) {
  healthy = ["r0", "r1", "r2"].flat_map(revision => results_on("spare", revision, "P"))
  history = healthy + jobs.flat_map(((machine, revision)) => {
    results_on(machine.name, revision.name, if machine is :m { "FFFFF" } else { "PPPPP" })
  })

  report = triage(history, each("r0", "r1", "r2"), 5, policy: Policy { flips_to_enter: 1 })
  expect report.outages.all(outage => outage.machine == "m")
  expect report.outages.size == jobs.count(((machine, _)) => machine is :m)
  expect report.tests(:broken) == [] and report.tests(:flaky) == []
  expect report.advised_to(:enter) == []
}

test "a machine is avoided unless it has done enough that counts since its outage" (seed: Int) {
  for world in worlds(seed, 10) {
    report = world.report()
    history = world.history
    for outage in report.outages {
      if outage.positions.size < world.policy.outage_tests { continue }
      last_failure = outage.positions.last_where(at => history[at].outcome is :failed)
        else panic("an outage has a failure")
      var counted_since = 0
      for at in last_failure..history.size {
        is_counted = not report.outages.any(other => other.positions.has(at))
        if is_counted and history[at].machine == outage.machine { counted_since += 1 }
      }

      expect report.machines_to_avoid.has(outage.machine)
        or counted_since >= world.policy.outage_tests
    }
  }
}

// Each machine fails most of what it runs, so the rounds have little but each other to go by.
fn failing_jobs(edit rng: Rng) -> List<TestResult> {
  List.filled_by(rng.between(2, 6), n => n).flat_map(_ => {
    letters = List.filled_by(8, _ => ["F", "F", "F", "F", "-", "-", "P"][rng.below(7)])
    results_on("m{rng.below(4)}", "r{rng.below(2)}", letters.join(""))
  })
}

test "a round is only cleared by failures that aren't blamed on a known bad machine" (seed: Int) {
  var rng = random.new(seed)
  for _ in 0..10 {
    history = results_on("spare", "head", "P") + failing_jobs(edit rng)
    report = triage(history, "head", 0, policy: Policy { outage_percent: 75, outage_tests: 4 })
    known_bad = report.outages
      .filter(outage => outage.blame is not :suspected)
      .flat_map(outage => outage.positions)
    all = List.filled_by(history.size, at => Size(at))

    // A machine's first attempts on a revision are one round.
    firsts = all.filter(at => not history[..at].any(run => {
      TestResult { ..run, outcome: history[at].outcome } == history[at]
    }))

    for _, round in firsts.group_by(at => (copy history[at].machine, copy history[at].revision)) {
      failed = round.filter(at => history[at].outcome is :failed)
      is_outage = report.outages.any(outage => outage.positions == round)
      if is_outage or round.size < 4 or failed.size * 4 < round.size * 3 { continue }

      repeated = failed.count(at => all.any(other => {
        other != at
          and not known_bad.has(other)
          and TestResult { ..history[other], machine: history[at].machine } == history[at]
      }))

      expect repeated >= 3
    }
  }
}

test "a round that's only suspected was compared with every run elsewhere that counts" (seed: Int) {
  for world in worlds(seed, 10) {
    report = world.report()
    history = world.history
    counted = results_that_count(history, report)
    for outage in report.outages.filter(outage => outage.blame is :suspected) {
      others =
        counted.filter(run => run.revision == outage.revision and run.machine != outage.machine)
      failed = outage.positions.map(at => history[at]).filter(run => run.outcome is :failed)
      expect outage.elsewhere.compared
        >= failed.count(run => others.any(other => other.test == run.test))
    }
  }
}

// A made-up CI in which we know what's wrong. Only the machine "bad" and the broken tests ever
// fail.
data Ci { names: List<Text>, broken: List<Text>, history: List<TestResult> = [] }

fn Ci.run(edit self, names: [Text], revision: Str, machine: Str) {
  for name in names {
    outcome: flaky.Outcome = if machine == "bad" or @broken.has(name) { :failed } else { :passed }
    @history.push(TestResult { test: name, revision, machine, outcome })
  }
}

// The broken tests are first seen to fail on r0. Then the bad machine runs the whole suite on each
// of these revisions, perhaps twice.
fn after_outages(edit rng: Rng, revisions: [Str]) -> Ci {
  names = List.filled_by(rng.between(5, 40), i => "t{i}")

  // If nine in ten were broken, a machine that failed them all would have done nothing unusual.
  var ci = Ci { names, broken: rng.sample(names, rng.between(0, names.size * 8 / 10)) }
  ci.run(names, "r0", "good")
  for revision in revisions {
    for _ in 0..rng.between(1, 2) { ci.run(names, revision, "bad") }
  }

  ci
}

test "whichever tests are rerun, a bad machine's failures never count" (seed: Int) {
  var rng = random.new(seed)
  var ci = after_outages(edit rng, if rng.chance(0.5) { ["head"] } else { ["r1", "head"] })
  for _ in 0..4 {
    // The reruns are those that were asked for, or any that the team cares to make.
    asked = triage(ci.history, "head", rng.between(0, 12)).reruns.map(rerun => rerun.test)
    pool = if rng.chance(0.5) { ci.broken } else { ci.names }
    reruns = if rng.chance(0.5) { asked } else { rng.sample(pool, rng.between(0, pool.size)) }
    ci.run(reruns, "head", "good")

    report = triage(ci.history, "head", budget: 0)
    expect report.machines_to_avoid.has("bad")
    for finding in report.findings {
      expect ci.broken.has(finding.test) or finding.evidence.on_revision.failures == 0
    }
  }
}
