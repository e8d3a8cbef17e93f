// Which rounds look like an outage, and what the report then holds. Whether other runs confirm or
// clear one is in rulings.tests, and how long its machine stays down is in recovery.tests.
import flaky { Comparison, Policy, Tally }
import ./helpers { blames, finding_of, report_without_past }

test "failures on a bad machine don't make tests flaky" {
  report = report_without_past(["bad head FFFFFFFFFP", "good head PPPPPPPP-F"])
  expect blames(report) == ["bad confirmed"] and report.machines_to_avoid == ["bad"]
  expect report.outages[0].positions == [0, 1, 2, 3, 4, 5, 6, 7, 8, 9]
  expect report.outages[0].failures == 9
  expect report.outages[0].elsewhere == Comparison { compared: 8, reproduced: 0 }
  expect report.tests(:passing).size == 8 and report.tests(:undecided) == ["t8", "t9"]

  // The bad machine's one pass doesn't make a test flaky either.
  finding = finding_of(report, "t9")
  expect finding.evidence.on_revision == Tally { failures: 1 } and finding.discounted == 1
}

test "an old outage isn't in a background rate or a streak" {
  report = report_without_past(["good r1 PPPPP", "bad r2 FFFFF", "good head F"])
  finding = finding_of(report, "t0")
  expect finding.evidence.background == Tally { passes: 1 } and finding.evidence.streak.total() == 1
  expect finding.discounted == 0 and report.tests(:not_run).size == 4
}

test "nearly everything is nine in ten, of at least five tests" {
  expect blames(report_without_past(["m head FFFFFFFFPP"])) == []
  expect blames(report_without_past(["m head FFFF"])) == []
  expect blames(report_without_past(["m head FFFFF"])) == ["m suspected"]
  expect blames(report_without_past(["m head FFFFP"], Policy { outage_percent: 80 }))
    == ["m suspected"]
  expect blames(report_without_past(["m head FF", "n head PP"], Policy { outage_tests: 2 }))
    == ["m confirmed"]
}

test "a healthy job doesn't hide a bad one on the same machine and revision" {
  broke = report_without_past(["m head PPPPP", "m head FFFFF"])
  mended = report_without_past(["m head FFFFF", "m head PPPPP"])
  for report in [broke, mended] {
    expect blames(report) == ["m confirmed"] and report.tests(:passing).size == 5
  }

  expect broke.machines_to_avoid == ["m"] and mended.machines_to_avoid == []
}

test "the machines to avoid are in order of name, and outages in order of time" {
  report = report_without_past(["c r1 FFFFF", "a r2 FFFFF", "b head FFFFF"])
  expect report.machines_to_avoid == ["a", "b", "c"]
  expect blames(report) == ["c suspected", "a suspected", "b suspected"]
}
