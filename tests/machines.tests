import flaky { Comparison, Policy, Tally, triage }
import ./helpers { blames, finding_of, report_without_past, results_on }

test "failures on a bad machine don't make tests flaky" {
  report = report_without_past(["bad head FFFFFFFFFP", "good head PPPPPPPP-F"])
  expect blames(report) == ["bad confirmed"] and report.machines_to_avoid == ["bad"]
  expect report.outages[0].positions == [0, 1, 2, 3, 4, 5, 6, 7, 8, 9]
  expect report.outages[0].failures == 9
  expect report.outages[0].elsewhere == Comparison { compared: 8, reproduced: 0 }
  expect report.tests(:passing).size == 8 and report.tests(:undecided) == ["t8", "t9"]

  // The bad machine's one pass doesn't make a test flaky either.
  finding = finding_of(report, "t9")
  expect finding.evidence.on_revision == Tally { failures: 1 } and finding.discounted == 1
}

test "an old outage isn't in a background rate or a streak" {
  report = report_without_past(["good r1 PPPPP", "bad r2 FFFFF", "good head F"])
  finding = finding_of(report, "t0")
  expect finding.evidence.background == Tally { passes: 1 } and finding.evidence.streak.total() == 1
  expect finding.discounted == 0 and report.tests(:not_run).size == 4
}

test "nearly everything is nine in ten, of at least five tests" {
  expect blames(report_without_past(["m head FFFFFFFFPP"])) == []
  expect blames(report_without_past(["m head FFFF"])) == []
  expect blames(report_without_past(["m head FFFFF"])) == ["m suspected"]
  expect blames(report_without_past(["m head FFFFP"], Policy { outage_percent: 80 }))
    == ["m suspected"]
  expect blames(report_without_past(["m head FF", "n head PP"], Policy { outage_tests: 2 }))
    == ["m confirmed"]
}

test "three reruns elsewhere tell a bad machine from a bad revision" {
  expect blames(report_without_past(["m head FFFFFF", each("n head PP", "n head FF")]))
    == ["m suspected"]
  expect blames(report_without_past(["m head FFFFFF", "n head PPP"])) == ["m confirmed"]
  expect blames(report_without_past(["m head FFFFFF", "n head FFF"])) == []
}

test "a revision that breaks everything isn't blamed on the machines" {
  report = report_without_past(["m head FFFFFF", "n head FFFFFF"], Policy { confidence: 0.8 })
  expect report.outages.is_empty() and report.tests(:broken).size == 6
}

test "a retry of just the broken tests isn't an outage" {
  report = report_without_past(["m head FFFFFPPPPP", each("m head FFFFF", "n head FFFFF")])
  expect report.outages.is_empty() and finding_of(report, "t0").evidence.streak.total() == 2
}

test "a machine can't clear itself by failing again" {
  report = report_without_past(["m head FFFFFF", "m head FFFFFF", "m head FFF"], Policy {
    confidence: 0.5,
  })

  expect blames(report) == ["m suspected", "m suspected", "m not_recovered"]
  expect report.tests(:undecided).size == 6
}

test "two bad machines can't vouch for each other against a working one" {
  failures = "F".repeat(50)
  report = report_without_past(["m head {failures}", "n head {failures}", "good head PPP"])
  expect blames(report) == ["m confirmed", "n confirmed"]
}

test "a machine that's known to be bad can't clear another" {
  report = report_without_past(["m r1 FFFFF", "good r1 PPPPP", "n head FFFFF", "m head FFFFF"])
  expect blames(report) == ["m confirmed", "n suspected", "m not_recovered"]
}

test "a bad machine isn't cleared because some of the tests are broken too" {
  expect blames(report_without_past(["bad head FFFFFFFFFF", "good head FFFFFFPPPP"]))
    == ["bad confirmed"]
}

test "a healthy job doesn't hide a bad one on the same machine and revision" {
  broke = report_without_past(["m head PPPPP", "m head FFFFF"])
  mended = report_without_past(["m head FFFFF", "m head PPPPP"])
  for report in [broke, mended] {
    expect blames(report) == ["m confirmed"] and report.tests(:passing).size == 5
  }

  expect broke.machines_to_avoid == ["m"] and mended.machines_to_avoid == []
}

test "retries on a bad machine don't count until it has been seen to work" {
  before: List<Text> = ["bad r1 FFFFFFFFFF", "good r1 PPPPPPPPPP", "good head FFFFFPPPPP"]
  retry: Text = each("bad head F", "bad head FFFFF")
  down = report_without_past(before + ["bad r2 P", retry])
  expect blames(down) == ["bad confirmed", "bad not_recovered"]
  expect finding_of(down, "t0").evidence.on_revision == Tally { failures: 1 }

  mended = report_without_past(before + ["bad r2 PPPPP", retry])
  expect blames(mended) == ["bad confirmed"] and mended.machines_to_avoid == []
  expect finding_of(mended, "t0").evidence.on_revision == Tally { failures: 2 }
}

test "a round is cleared if nearly all of its failures are reproduced, and not only if all are" {
  expect blames(report_without_past(["m head FFFFFFFFFF", "n head FFFFFFFFFPPPPP"])) == []
  expect blames(report_without_past(["m head FFFFFFFFFF", "n head FFFFFFFFPPPPPP"]))
    == ["m confirmed"]
}

test "a round with under three failures is settled once all of them have run elsewhere" {
  policy = Policy { outage_percent: 60, outage_tests: 3 }
  expect blames(report_without_past(["m head FFP", "n head P-P"], policy)) == ["m suspected"]
  expect blames(report_without_past(["m head FFP", "n head PP"], policy)) == ["m confirmed"]
  expect blames(report_without_past(["m head FFP", "n head FF"], policy)) == []
}

test "a confirmed machine stays down however often it fails tests that are broken" {
  before: List<Text> = ["bad r1 FFFFF", "good r1 PPPPP", "good head FFFFFPPPPP"]
  report = report_without_past(before + ["bad head FFFFF", "bad head FFFFF"])
  expect blames(report) == ["bad confirmed", "bad not_recovered", "bad not_recovered"]
  expect report.machines_to_avoid == ["bad"]
  expect finding_of(report, "t0").evidence.on_revision == Tally { failures: 1 }
}

test "the machines to avoid are in order of name, and outages in order of time" {
  report = report_without_past(["c r1 FFFFF", "a r2 FFFFF", "b head FFFFF"])
  expect report.machines_to_avoid == ["a", "b", "c"]
  expect blames(report) == ["c suspected", "a suspected", "b suspected"]
}

test "a bad machine isn't cleared by reruns of tests that were already broken" {
  solid = List.filled(50, results_on("good", "r0", "PPPPPPPPPP")).flat_map(results => results)
  bad_job = results_on("bad", "head", "FFFFFFFFFF")
  history = solid + results_on("good", "r1", "PPPPPPPFFF") + bad_job + bad_job
  expect triage(history, "head", budget: 3).reruns.map(rerun => rerun.test) == ["t7", "t8", "t9"]

  report = triage(history + results_on("good", "head", "-------FFF"), "head", budget: 0)
  expect report.tests(:broken) == ["t7", "t8", "t9"] and report.tests(:undecided).size == 7
  expect blames(report) == ["bad suspected", "bad suspected"]
}

test "a bad machine isn't cleared because it was also given the retries of another shard" {
  report = report_without_past(["good head FFFPPP", "bad head FFF---FFFFFF"])
  expect blames(report) == ["bad suspected"]
}

test "three new failures elsewhere clear a round in which other tests were already failing" {
  before: List<Text> = ["n r1 FFFPPPPPPP", "m head FFFFFFFFFF"]
  expect blames(report_without_past(before + ["n head FFFFF"])) == ["m suspected"]
  expect blames(report_without_past(before + [each("n head FFFFFF", "n head ---FFF")])) == []
}

test "a shard of broken tests isn't suspected for good because of one flake" {
  expect blames(report_without_past([
    "n r1 FFFFFFFFFPPP",
    "m head FFFFFFFFFF",
    "n head FFFFFFFFFPPP",
  ])) == []
}

// Its one early retry makes the bad job's round start before the good job on r2.
test "a machine isn't brought back by work that it did before it went bad" {
  jobs: List<Text> = ["m head FPPPPPPPPP", "m head P", "m r2 PPPPPPPPPP", "m head FFFFFFFFFF"]
  expect report_without_past(jobs).machines_to_avoid == ["m"]
  expect blames(report_without_past(jobs + ["m r3 F"])) == ["m confirmed", "m not_recovered"]
  expect report_without_past(jobs + ["m r3 PPPPP"]).machines_to_avoid == []
}

test "a bad machine can't clear another even if it took a failing round to confirm it" {
  confirmed: List<Text> = ["m r1 FFFFF", "good r1 PP", "other r1 --F"]
  report = report_without_past(confirmed + ["n head FFFFF", "m head FFFFF"])
  expect blames(report) == ["m confirmed", "n suspected", "m not_recovered"]
  expect blames(report_without_past(["m head FFFFF", "n head PP{"F".repeat(18)}"]))
    == ["m confirmed", "n suspected"]
}

test "reruns on a machine that was cleared can clear another in turn" {
  first: List<Text> = ["m r1 FFFFFF", "n r1 FFF"]
  expect report_without_past(first + ["n head FFFFFF"]).machines_to_avoid == ["n"]
  expect blames(report_without_past(first + ["n head FFFFFF", "m head FFF"])) == []
  expect blames(
    report_without_past(first + ["n r2 FFFFFF", "m r2 FFF", "m head FFFFFF", "n head FFF"])
  ) == []
}
