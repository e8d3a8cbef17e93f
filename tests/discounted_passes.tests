// A pass in an outage doesn't count, but it does show that the revision can pass the test.
import flaky { Policy, Report, Rerun, Tally, triage }
import ./helpers { after_solid_past, blames, finding_of, report_of }

const t9_fails = "---------F"

// Machine a is bad, and passes only t9. Then g fails t9 once.
fn report_after(jobs: [Text], revision: Str = "x") -> Report {
  first: List<Text> = ["a x FFFFFFFFFP", "g x PPPPPPPPPF"]
  triage(after_solid_past(first + jobs), revision, budget: 20)
}

test "a test that passed on a bad machine isn't broken, however often it fails" {
  more = each(1, 2, 30)
  report = report_after(List.filled(more, "g x {t9_fails}"))
  finding = finding_of(report, "t9")
  expect blames(report) == ["a confirmed"] and finding.verdict == :undecided
  expect finding.evidence.on_revision == Tally { failures: more + 1 } and finding.discounted == 1
  expect finding.explanation().contains("passed on a machine whose results were discounted")
  expect report.reruns.is_empty() and finding.advice == :stay_out
}

test "it's rerun until its failures would have made it broken" {
  report = report_after([])
  expect report.tests(:undecided) == ["t9"] and report.reruns == [Rerun { test: "t9", times: 1 }]
}

test "after that it leaves the budget to the others" {
  history = after_solid_past([
    "a x FFFFFFFFFP",
    "g x PPPPPPPPPF",
    "g x {t9_fails}",
    "g x {"-".repeat(95)}F",
  ])
  expect triage(history, "x", budget: 1).reruns == [Rerun { test: "t95", times: 1 }]
}

test "it's rerun if it has yet to fail here, however it did on the revision before" {
  report = report_of(List.filled(9, "g w {t9_fails}") + ["a x FFFFFFFFFP"])
  expect finding_of(report, "t9").verdict == :undecided
  expect report.reruns.any(rerun => rerun.test == "t9")
}

test "a pass that counts makes it flaky" {
  finding = finding_of(report_after(["g x {t9_fails}", "g x ---------P"]), "t9")
  expect finding.verdict == :flaky
  expect finding.evidence.on_revision == Tally { passes: 1, failures: 2 }
  expect not finding.explanation().contains("passed on a machine")
}

test "the pass says nothing about another revision" {
  jobs: List<Text> = ["g x {t9_fails}", "g y {t9_fails}", "g y {t9_fails}"]
  expect finding_of(report_after(jobs, "y"), "t9").verdict == :broken
  expect finding_of(report_after(jobs, "x"), "t9").verdict == :undecided
}

test "a discounted failure doesn't keep a test from being broken" {
  report = report_of(["a x FFFFFFFFFF", "g x PPPPPPPPPF", "g x {t9_fails}"])
  expect report.tests(:broken) == ["t9"]
  expect not finding_of(report, "t9").explanation().contains("passed on a machine")
}

test "a caller can work the verdict out from the evidence, with the pass or without it" {
  evidence = finding_of(report_after(["g x {t9_fails}"]), "t9").evidence
  expect evidence.verdict(1, Policy {}, has_discounted_pass: true) == :undecided
  expect evidence.verdict(1, Policy {}) == :broken

  unrun = finding_of(report_after([]), "t50").evidence
  expect unrun.verdict(0, Policy {}) == :not_run and unrun.verdict(1, Policy {}) == :undecided
}
