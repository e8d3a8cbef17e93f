// Compares the findings with a slow, plain reading of README.md and NOTES.md, which shares no code
// with the package.
import flaky { Advice, Conduct, Finding, Policy, Streak, Tally, TestResult, Verdict }
import ./helpers { results_that_count }
import ./odds { chance_broken }
import ./worlds { World, worlds }

fn tally_of(runs: [TestResult]) -> Tally {
  Tally {
    passes: runs.count(run => run.outcome is :passed),
    failures: runs.count(run => run.outcome is :failed),
  }
}

fn on(revisions: [Text], runs: [TestResult]) -> List<TestResult> {
  runs.filter(run => revisions.has(run.revision))
}

fn has_pass(revision: Text, runs: [TestResult]) -> Bool {
  tally_of(on([revision], runs)).passes > 0
}

fn revisions_of(runs: [TestResult]) -> List<Text> { Set.of(runs.map(run => run.revision)).keys() }

fn flaky_revisions(runs: [TestResult]) -> List<Text> {
  revisions_of(runs).filter(revision => {
    has_pass(revision, runs) and tally_of(on([revision], runs)).failures > 0
  })
}

fn is_breakage(background: Tally, streak: Streak, policy: Policy) -> Bool {
  streak.here + streak.nearby >= 2
    and chance_broken(background, streak, policy) >= policy.confidence
}

// The stretches of neighbouring revisions that have no pass.
fn stretches(revisions: [Text], runs: [TestResult]) -> List<List<Text>> {
  revisions.split_where(revision => has_pass(revision, runs)).map(stretch => copy stretch)
}

fn is_left_out(background: Tally, failures: Size, policy: Policy) -> Bool {
  chance = chance_broken(background, Streak { here: failures }, policy)
  failures >= 2 and (chance >= 0.9 or chance >= policy.confidence)
}

fn background_of(revisions: [Text], runs: [TestResult], policy: Policy) -> Tally {
  var background = tally_of(on(revisions.filter(revision => has_pass(revision, runs)), runs))
  var lengths = stretches(revisions, runs).map(stretch => on(stretch, runs).size)
  while lengths.min() is some(shortest) and not is_left_out(background, shortest, policy) {
    background.failures += shortest
    lengths.remove(lengths.find(shortest) else panic("the shortest is in the list"))
  }

  background
}

fn conduct_of(runs: [TestResult], policy: Policy) -> Conduct {
  clean_runs_at = List.filled_by(runs.size + 1, end => {
    runs[..end].reversed().find_where(run => run.outcome is :failed) else end
  })

  // Failures are forgotten up to the pass that last made enough of them.
  wiped_at = clean_runs_at.find_last_where(count => count >= policy.passes_to_leave) else 0
  since = runs[min(wiped_at, runs.size)..]
  Conduct {
    clean_runs: clean_runs_at[runs.size],
    flips: flaky_revisions(runs).count(revision => tally_of(on([revision], since)).failures > 0),
  }
}

table verdict_of(has_run: Bool, has_passed: Bool, has_failed: Bool, is_sure: Bool) -> Verdict {
  false | _     | _     | _    => :not_run
  _     | true  | true  | _    => :flaky
  _     | true  | false | _    => :passing
  _     | false | true  | true => :broken
  _     | _     | _     | _    => :undecided
}

// `in_suspected` is the test's tally on the revision in suspected outages.
fn advice_of(
  name: Text,
  world: World,
  here: Tally,
  in_suspected: Tally,
  conduct: Conduct,
) -> Advice {
  if world.quarantined.has(name) {
    if world.known_flaky.has(name) { return :stay_in }
    if here.failures > 0 and here.passes == 0 { return :stay_in }
    if conduct.clean_runs < world.policy.passes_to_leave { :stay_in } else { :leave }
  } else if world.known_flaky.has(name) {
    if here.failures + in_suspected.failures > 0 and here.passes == 0 { :stay_out } else { :enter }
  } else {
    if here.passes == 0 or conduct.flips < world.policy.flips_to_enter { :stay_out } else { :enter }
  }
}

// `runs` are the test's results that count, and `suspected` are all those in suspected outages.
fn check_finding(finding: Finding, runs: [TestResult], suspected: [TestResult], world: World) {
  World { revision, policy, .. } = world
  here = tally_of(on([revision], runs))
  var revisions = revisions_of(runs)
  revisions.push_unique(revision)
  in_streak = stretches(revisions, runs).first_where(stretch => stretch.has(revision)) else []
  streak = Streak {
    here: on(in_streak, runs).count(run => run.revision == revision),
    nearby: on(in_streak, runs).count(run => run.revision != revision),
  }

  earlier = revisions.filter(other => not in_streak.has(other))
  background = background_of(earlier.last_items(policy.window), runs, policy)
  chance = if here.passes > 0 { 0.0 } else { chance_broken(background, streak, policy) }
  evidence = finding.evidence
  expect evidence.on_revision == here and evidence.flaky_revisions == flaky_revisions(runs)
  expect evidence.streak == streak and evidence.background == background
  expect (evidence.chance_broken - chance).abs() < 1e-9

  all_here = on([revision], world.history).count(run => run.test == finding.test)
  passes_here =
    on([revision], world.history).count(run => run.test == finding.test and run.outcome is :passed)
  is_sure = is_breakage(background, streak, policy) and passes_here == 0
  expect finding.has_discounted_pass == (passes_here > here.passes)
  expect finding.explanation().contains("passed on a machine whose results were discounted")
    == (passes_here > 0 and here.passes == 0)
  expect finding.discounted == all_here - here.passes - here.failures
  expect finding.verdict == verdict_of(all_here > 0, here.passes > 0, here.failures > 0, is_sure)

  conduct = conduct_of(runs, policy)
  expect finding.conduct == conduct
  expect finding.is_known_flaky == world.known_flaky.has(finding.test)
  in_suspected = tally_of(on([revision], suspected).filter(run => run.test == finding.test))
  expect finding.advice == advice_of(finding.test, world, here, in_suspected, conduct)
}

test "each test has one finding, which matches a plain model" (seed: Int) {
  for world in worlds(seed, 10).flat_map(world => [world, world.with_list(seed)]) {
    report = world.report()
    counted = results_that_count(world.history, report)
    suspected = report.outages
      .filter(outage => outage.blame is :suspected)
      .flat_map(outage => outage.positions.map(at => world.history[at]))
    for finding in report.findings {
      check_finding(finding, counted.filter(run => run.test == finding.test), suspected, world)
    }

    names = Set.of(world.history.map(run => run.test)).keys().sorted()
    by_urgency = [Verdict.broken, :undecided, :flaky, :passing, :not_run].flat_map(verdict => {
      names.filter(name => report.finding(name)?.verdict == verdict)
    })

    expect report.findings.map(finding => finding.test) == by_urgency
    expect report.findings.size == names.size and report.revision == world.revision
  }
}
