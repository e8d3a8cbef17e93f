// Each job that's named has rounds of its own.
import flaky { triage }
import ./helpers { blames, fifty_fail, named, report_of, results_on }

test "a good job doesn't hide a bad one of other tests, and shows that the machine recovered" {
  good: Str = each("a/i", "a")
  report = report_of([
    "a/j x {fifty_fail}",
    "{good} x {"-".repeat(50)}{"P".repeat(50)}",
    "g/k x {"P".repeat(50)}",
  ])

  expect blames(report) == ["a confirmed"]
  expect report.outages[0].job == "j" and report.outages[0].positions.size == 50
  expect not report.outages[0].is_after_cut
  expect report.tests(:passing).size == 100 and report.machines_to_avoid == []
}

test "job names are compared exactly" {
  other: Str = each("J", "j ", " ")
  history =
    named("j", results_on("a", "x", "-----PPPPP")) + named(other, results_on("a", "x", "FFFFF"))
  expect triage(history, "x", 0).outages.map(outage => outage.job) == [other]
}

test "the same name on another machine or revision is another job" {
  other: Str = each("b/j x", "a/j w")
  expect blames(report_of(["{other} -----PPPPP", "a/j x FFFFF"])) == ["a suspected"]
}

test "other results may come between a job's own" {
  report = report_of(["a/j x FFF", "a/k x -----PP", "a/j x ---FF"])
  expect report.outages.map(outage => outage.positions) == [[5_000, 5_001, 5_002, 5_005, 5_006]]
}

test "a machine's failing jobs never clear each other" {
  report = report_of(["a/j x {fifty_fail}", "a/k x {fifty_fail}", "a x {fifty_fail}"])
  expect blames(report) == ["a suspected", "a suspected", "a suspected"]
  expect report.tests(:undecided).size == 50
}

// README.md gives the next two as limits.
test "a contradiction doesn't carry over to a machine's other jobs" {
  rest = "-" + "F".repeat(49)
  report =
    report_of(["a/j x {fifty_fail}", "b/j x {fifty_fail}", "g x P", "a/k x {rest}", "b/k x {rest}"])
  expect blames(report) == ["a suspected", "b suspected"] and report.tests(:broken).size == 49
}

test "jobs that are too small for an outage only show a bad machine if they're left unnamed" {
  expect blames(report_of(["a/j x FFF", "a/k x ---FFF"])) == []
  expect blames(report_of(["a x FFF", "a x ---FFF"])) == ["a suspected"]
}
