// Makes up a CI in which we know what's wrong, and checks that nothing else gets the blame.
import flaky { TestResult, triage }
import random { Rng }

// Only the machine "bad" and the broken tests ever fail.
data Ci { names: List<Text>, broken: List<Text>, history: List<TestResult> = [] }

fn Ci.run(edit self, names: [Text], revision: Str, machine: Str) {
  for name in names {
    outcome: flaky.Outcome = if machine == "bad" or @broken.has(name) { :failed } else { :passed }
    @history.push(TestResult { test: name, revision, machine, outcome })
  }
}

// The broken tests are first seen to fail on r0. Then the bad machine runs the whole suite on each
// of these revisions, perhaps twice.
fn after_outages(edit rng: Rng, revisions: [Str]) -> Ci {
  names = List.filled_by(rng.between(5, 40), i => "t{i}")

  // If nine in ten were broken, a machine that failed them all would have done nothing unusual.
  var ci = Ci { names, broken: rng.sample(names, rng.between(0, names.size * 8 / 10)) }
  ci.run(names, "r0", "good")
  for revision in revisions {
    for _ in 0..rng.between(1, 2) { ci.run(names, revision, "bad") }
  }

  ci
}

test "whichever tests are rerun, a bad machine's failures never count" (seed: Int) {
  var rng = random.new(seed)
  var ci = after_outages(edit rng, if rng.chance(0.5) { ["head"] } else { ["r1", "head"] })
  for _ in 0..4 {
    // The reruns are those that were asked for, or any that the team cares to make.
    asked = triage(ci.history, "head", rng.between(0, 12)).reruns.map(rerun => rerun.test)
    pool = if rng.chance(0.5) { ci.broken } else { ci.names }
    reruns = if rng.chance(0.5) { asked } else { rng.sample(pool, rng.between(0, pool.size)) }
    ci.run(reruns, "head", "good")

    report = triage(ci.history, "head", budget: 0)
    expect report.machines_to_avoid.has("bad")
    for finding in report.findings {
      expect ci.broken.has(finding.test) or finding.evidence.on_revision.failures == 0
    }
  }
}
