// Runs the package as a team would, against a made-up CI in which we know what's really wrong.
import flaky { Report, TestResult, triage }
import random

const machines: List<Text> = ["m0", "m1", "m2", "m3", "m4", "m5"]
const test_count = 120
const revision_count = 120

// The first tests are the flaky ones, and these are their failure rates. The rest are solid.
const flake_rates: List<F64> = [0.6, 0.4, 0.3, 0.2, 0.2, 0.1, 0.1, 0.05, 0.02, 0.01]

type Ci {
  rng: random.Rng,
  history: List<TestResult> = [],
  revision: Text = "",
  broken: Set<Int> = Set(),
  bad_machine: Text? = none,
}

fn Ci.run(edit self, number: Int, machine: Str) -> Bool {
  has_failed =
    @bad_machine == machine or @broken.has(number) or @rng.chance(flake_rates.get(number) else 0.0)
  outcome: flaky.Outcome = if has_failed { :failed } else { :passed }
  @history.push(TestResult { test: "{number}", revision: @revision, machine, outcome })
  not has_failed
}

// Builds a new revision in three shards. Now and then a test breaks, or a shard's machine does.
fn Ci.build(edit self, revision: Text) {
  @revision = revision
  if @rng.chance(0.5) { @broken.clear() }
  if @rng.chance(0.4) { @broken.add(@rng.below(test_count)) }
  shards = @rng.sample(machines, 3)
  @bad_machine = if @rng.chance(0.1) { shards[0] } else { none }
  for number in 0..test_count { _ = @run(number, shards[number % 3]) }
}

fn Ci.rerun(edit self, report: Report) {
  machine = machines.first_where(name => not report.machines_to_avoid.has(name))
    else panic("every machine is down")
  for rerun in report.reruns {
    for _ in 0..rerun.times {
      if @run(number_of(rerun.test), machine) { break }
    }
  }
}

fn number_of(name: Str) -> Int { name.to_int() else panic("tests are named by number") }

data Score { outages: Int = 0, breakages: Int = 0, caught: Int = 0, false_alarms: Int = 0 }

// Triages each revision, makes the reruns, triages it again and follows the quarantine advice.
fn play_season(seed: Int, edit score: Score) {
  var ci = Ci { rng: random.new(seed) }, quarantined = List<Text>()
  for n in 0..revision_count {
    ci.build("r{n}")
    ci.rerun(triage(ci.history, ci.revision, budget: 20, quarantined: quarantined))
    report = triage(ci.history, ci.revision, budget: 0, quarantined: quarantined)
    quarantined = report.advised_to(:enter) + report.advised_to(:stay_in)

    // Just the bad machines are blamed, and a solid test is never called flaky or quarantined.
    blamed = report.outages.filter(outage => outage.revision == ci.revision)
    expect blamed.size <= 1 and blamed.first()?.machine == ci.bad_machine
    expect (report.tests(:flaky) + quarantined).all(name => number_of(name) < flake_rates.size)

    called_broken = report.tests(:broken).map(name => number_of(name))
    score.outages += blamed.size
    score.breakages += ci.broken.size
    score.caught += called_broken.count(number => ci.broken.has(number))
    score.false_alarms += called_broken.count(number => not ci.broken.has(number))
  }

  expect ["0", "1", "2", "3", "4"].all(name => quarantined.has(name))
}

test "over several seasons, the verdicts match what was really wrong" {
  set_time_limit(120s)

  // A season has only a false alarm or so, which is too few to measure a rate by.
  var score = Score {}
  for seed in 1..=8 { play_season(seed, edit score) }
  expect score.outages >= 50 and score.breakages >= 500
  expect score.caught * 100 >= score.breakages * 90
  expect score.false_alarms * 100 <= score.caught * 2
}
