// Other runs of its tests confirm or clear a round that failed nearly everything, or leave it
// suspected. What a single pass against it changes is in contradictions.tests.
import flaky { Comparison, Policy, triage }
import ./helpers { blames, finding_of, only, report_of, report_without_past, results_on }

test "three reruns elsewhere tell a bad machine from a bad revision" {
  expect blames(report_without_past(["m head FFFFFF", each("n head PP", "n head FF")]))
    == ["m suspected"]
  expect blames(report_without_past(["m head FFFFFF", "n head PPP"])) == ["m confirmed"]
  expect blames(report_without_past(["m head FFFFFF", "n head FFF"])) == []
}

test "a revision that breaks everything isn't blamed on the machines" {
  report = report_without_past(["m head FFFFFF", "n head FFFFFF"], Policy { confidence: 0.8 })
  expect report.outages.is_empty() and report.tests(:broken).size == 6
}

test "a retry of just the broken tests isn't an outage" {
  report = report_without_past(["m head FFFFFPPPPP", each("m head FFFFF", "n head FFFFF")])
  expect report.outages.is_empty() and finding_of(report, "t0").evidence.streak.total() == 2
}

test "a machine can't clear itself by failing again" {
  policy = Policy { confidence: 0.5 }
  report = report_without_past(["m head FFFFFF", "m head FFFFFF", "m head FFF"], policy)
  expect blames(report) == ["m suspected", "m suspected", "m not_recovered"]
  expect report.tests(:undecided).size == 6
}

test "two bad machines can't vouch for each other against a working one" {
  failures = "F".repeat(50)
  report = report_without_past(["m head {failures}", "n head {failures}", "good head PPP"])
  expect blames(report) == ["m confirmed", "n confirmed"]
}

test "a machine that's known to be bad can't clear another" {
  report = report_without_past(["m r1 FFFFF", "good r1 PPPPP", "n head FFFFF", "m head FFFFF"])
  expect blames(report) == ["m confirmed", "n suspected", "m not_recovered"]
}

test "a bad machine isn't cleared because some of the tests are broken too" {
  expect blames(report_without_past(["bad head FFFFFFFFFF", "good head FFFFFFPPPP"]))
    == ["bad confirmed"]
}

test "a round is cleared if nearly all of its failures are reproduced, and not only if all are" {
  expect blames(report_without_past(["m head FFFFFFFFFF", "n head FFFFFFFFFPPPPP"])) == []
  expect blames(report_without_past(["m head FFFFFFFFFF", "n head FFFFFFFFPPPPPP"]))
    == ["m confirmed"]
}

test "a round with under three failures is settled once all of them have run elsewhere" {
  policy = Policy { outage_percent: 60, outage_tests: 3 }
  expect blames(report_without_past(["m head FFP", "n head P-P"], policy)) == ["m suspected"]
  expect blames(report_without_past(["m head FFP", "n head PP"], policy)) == ["m confirmed"]
  expect blames(report_without_past(["m head FFP", "n head FF"], policy)) == []
}

test "a bad machine isn't cleared by reruns of tests that were already broken" {
  solid = List.filled(50, results_on("good", "r0", "PPPPPPPPPP")).flat_map(results => results)
  bad_job = results_on("bad", "head", "FFFFFFFFFF")
  history = solid + results_on("good", "r1", "PPPPPPPFFF") + bad_job + bad_job
  expect triage(history, "head", budget: 3).reruns.map(rerun => rerun.test) == ["t7", "t8", "t9"]

  report = triage(history + results_on("good", "head", "-------FFF"), "head", budget: 0)
  expect report.tests(:broken) == ["t7", "t8", "t9"] and report.tests(:undecided).size == 7
  expect blames(report) == ["bad suspected", "bad suspected"]
}

test "a bad machine isn't cleared because it was also given the retries of another shard" {
  report = report_without_past(["good head FFFPPP", "bad head FFF---FFFFFF"])
  expect blames(report) == ["bad suspected"]
}

test "three new failures elsewhere clear a round in which other tests were already failing" {
  before: List<Text> = ["n r1 FFFPPPPPPP", "m head FFFFFFFFFF"]
  expect blames(report_without_past(before + ["n head FFFFF"])) == ["m suspected"]
  expect blames(report_without_past(before + [each("n head FFFFFF", "n head ---FFF")])) == []
}

test "a shard of broken tests isn't suspected for good because of one flake" {
  expect blames(report_without_past([
    "n r1 FFFFFFFFFPPP",
    "m head FFFFFFFFFF",
    "n head FFFFFFFFFPPP",
  ])) == []
}

test "a bad machine can't clear another even if it took a failing round to confirm it" {
  confirmed: List<Text> = ["m r1 FFFFF", "good r1 PP", "other r1 --F"]
  report = report_without_past(confirmed + ["n head FFFFF", "m head FFFFF"])
  expect blames(report) == ["m confirmed", "n suspected", "m not_recovered"]
  expect blames(report_without_past(["m head FFFFF", "n head PP{"F".repeat(18)}"]))
    == ["m confirmed", "n suspected"]
}

test "reruns on a machine that was cleared can clear another in turn" {
  first: List<Text> = ["m r1 FFFFFF", "n r1 FFF"]
  expect report_without_past(first + ["n head FFFFFF"]).machines_to_avoid == ["n"]
  expect blames(report_without_past(first + ["n head FFFFFF", "m head FFF"])) == []
  expect blames(
    report_without_past(first + ["n r2 FFFFFF", "m r2 FFF", "m head FFFFFF", "n head FFF"])
  ) == []
}

// Only b's failures of t0 and t1 stand in the way of confirming a. Then c fails 96 tests twice.
fn three_failing(revision: Str, job: Str = "") -> List<Text> {
  [
    "a{job} {revision} FFFFFFFFFF",
    "b{job} {revision} FF--------FFF",
    "c{job} {revision} PPFFFFFFFFPP{"F".repeat(88)}",
    "c{job} {revision} --FFFFFFFF--{"F".repeat(88)}",
  ]
}

test "a confirmed outage doesn't keep a second machine from being confirmed" {
  report = report_of(three_failing("x", each("", "/j")))
  expect blames(report) == ["a confirmed", "b confirmed", "c suspected", "c suspected"]
  expect report.outages[0].elsewhere == Comparison { compared: 10, reproduced: 8 }
  expect report.summary().contains("2 of 10 passed elsewhere")
  expect report.machines_to_avoid == ["a", "b", "c"] and report.tests(:undecided).size == 100
}

test "the second machine is then down, and clears no round on another revision" {
  report = report_of(three_failing("w") + ["d x FFFFF", "a x FFFFF"])
  expect blames(report)[4..] == ["d suspected", "a not_recovered"]
}

// Machine m is suspected on w, so its retries on x are only asked once it has been cleared.
test "a round that's confirmed by a cleared machine's retries doesn't clear another" {
  jobs: List<Text> = [
    "m w FFFFFF",
    "n w FFF",
    "a x P{"-".repeat(49)}{"F".repeat(50)}",
    "b x FFFFFFFFFF",
    "c x {only("F", 9, 13)}",
    "d x {only("F", 10, 11)}",
  ]

  expect blames(report_of(jobs)) == ["a suspected", "b suspected"]

  report = report_of(jobs + ["m x -FFF"])
  expect blames(report) == ["a suspected", "b confirmed", "c suspected"]
  expect report.outages[1].elsewhere == Comparison { compared: 5, reproduced: 4 }

  // Only the tests that failed on m, on both revisions, are broken. The failures on c don't count.
  expect report.tests(:broken) == ["t1", "t2", "t3"]
  expect finding_of(report, "t12").evidence.on_revision.failures == 0
}
