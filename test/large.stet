// Triages large histories of several awkward shapes, and prints how long each took.
import flaky { Report, TestResult }

fn run_of(name: Int, revision: Int, machine: Int, has_passed: Bool) -> TestResult {
  TestResult {
    test: "suite/module/test_{name}",
    revision: "r{revision}",
    machine: "m{machine}",
    outcome: if has_passed { :passed } else { :failed },
  }
}

fn timed(title: Str, history: [TestResult], budget: Size, known_flaky: [Text] = []) -> Report {
  start = Clock.monotonic()
  report =
    flaky.triage(history, history[history.size - 1].revision, budget, known_flaky: known_flaky)
  Console.print("{title}: {history.size.with_commas()} results in {Clock.monotonic() - start}")
  report
}

fn verify(holds: Bool, what: Str) {
  if not holds { panic("expected {what}") }
}

fn main() {
  // 10,000 tests on 100 revisions and 20 machines, of which m0 is bad on every tenth revision.
  var history = List.filled_by(1_000_000, i => {
    name = i % 10_000
    revision = i / 10_000
    is_unlucky = name % 20 == 1 and (name / 20 + revision) % 10 == 0
    is_on_bad_machine = name % 20 == 0 and revision % 10 == 9
    run_of(name, revision, name % 20, not is_unlucky and not is_on_bad_machine)
  })

  var report = timed("a large project", history, 200)
  verify(report.outages.size == 10 and report.tests(:undecided).size == 550, "ten outages")

  // The list has a million names, with each test's 100 times. The 550 undecided ones stay out,
  // of which 500 failed in a suspected outage.
  report = timed("the same with every test listed", history, 200, history.map(run => run.test))
  verify(report.advised_to(:enter).size == 9_450, "all but 550 tests to enter quarantine")
  verify(report.summary().count("listed as known flaky") == 9_450, "a line for each")

  for i, edit run in history { run.job = "build-{i / 10_000}/shard-{i % 20}" }
  report = timed("the same in named jobs", history, 200)
  verify(report.outages.size == 10 and report.tests(:undecided).size == 550, "the same outages")

  for i, edit run in history { run.job = "job-{i}" }
  report = timed("the same with a job for each result", history, 200)
  verify(report.outages.is_empty(), "every job to be too small for an outage")

  // On each of 100 revisions, each of 20 machines dies at test 200 of its 500.
  history = List.filled_by(1_000_000, i => {
    name = i % 10_000
    TestResult { ..run_of(name, i / 10_000, name / 500, name % 500 < 200), job: "job-{i / 500}" }
  })

  report = timed("every job goes bad partway", history, 200)
  verify(report.outages.count(outage => outage.is_after_cut) == 2_000, "2,000 cuts")
  verify(report.tests(:passing).size == 4_000, "the good parts to count")

  history = List.filled_by(100_000, name => run_of(name, 0, name % 10, name % 100 >= 80))
  report = timed("most tests in doubt", history, 100_000)
  verify(report.reruns.sum(rerun => rerun.times) == 100_000, "the whole budget to be spent")

  history = List.filled_by(250_000, i => run_of(i % 250, 0, i / 250, false))
  report = timed("a revision that fails on 1,000 machines", history, 200)
  verify(report.outages.is_empty() and report.tests(:broken).size == 250, "250 broken tests")

  // On each of 50 revisions m0 and m1 fail 5,000 tests, m2 passes one of them and 9,999 others, and
  // so every outage is contradicted.
  history = List.filled_by(1_000_000, i => {
    revision = i / 20_000
    n = i % 20_000
    if n < 10_000 {
      run_of(n % 5_000, revision, n / 5_000, false)
    } else {
      run_of(n - 5_001, revision, 2, true)
    }
  })

  report = timed("two bad machines against one pass", history, 200)
  verify(report.outages.size == 100 and report.tests(:undecided).size == 4_999, "100 outages")

  // On each of 100 revisions m0 fails 1,000 tests, of which m1 fails 200 and m2 the rest. Once m1
  // is confirmed by m2's passes, so is m0.
  history = List.filled_by(100, revision => revision).flat_map(revision => {
    m = revision * 3
    List.filled_by(1_000, n => run_of(n, revision, m, false))
      + List.filled_by(400, n => run_of(800 + n, revision, m + 1, false))
      + List.filled_by(8_600, n => run_of(n, revision, m + 2, 800 <= n < 1_200))
  })

  report = timed("one confirmation leads to another", history, 200)
  verify(report.outages.count(outage => outage.blame is :confirmed) == 200, "200 confirmed")
  verify(report.tests(:undecided).size == 8_600, "every failure to be discounted")

  // Each of 20 machines runs its 500 tests on 100 revisions by turns. Only r0 also runs elsewhere.
  history = List.filled_by(1_000_000, i => run_of(i / 100, 99 - i % 100, i / 50_000, false))
    + List.filled_by(10_000, name => run_of(name, 0, 20, true))
  report = timed("every round spans an outage", history, 200)
  verify(report.outages.count(outage => outage.blame is :not_recovered) == 1_980, "1,980 relapses")

  history = List.filled_by(200_000, i => run_of(0, i / 199_999, 0, i == 0))
  report = timed("one test that almost never passes", history, 10_000_000)
  verify(report.reruns.size == 1, "one test to be rerun")
}
