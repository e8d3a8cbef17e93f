// Once a round is confirmed, the others are judged without it, which can confirm them in turn.
import flaky { Comparison }
import ./helpers { blames, finding_of, only, report_of }

// Only b's failures of t0 and t1 stand in the way of confirming a. Then c fails 96 tests twice.
fn three_failing(revision: Str, job: Str = "") -> List<Text> {
  [
    "a{job} {revision} FFFFFFFFFF",
    "b{job} {revision} FF--------FFF",
    "c{job} {revision} PPFFFFFFFFPP{"F".repeat(88)}",
    "c{job} {revision} --FFFFFFFF--{"F".repeat(88)}",
  ]
}

test "a confirmed outage doesn't keep a second machine from being confirmed" {
  report = report_of(three_failing("x", each("", "/j")))
  expect blames(report) == ["a confirmed", "b confirmed", "c suspected", "c suspected"]
  expect report.outages[0].elsewhere == Comparison { compared: 10, reproduced: 8 }
  expect report.summary().contains("2 of 10 passed elsewhere")
  expect report.machines_to_avoid == ["a", "b", "c"] and report.tests(:undecided).size == 100
}

test "the second machine is then down, and clears no round on another revision" {
  report = report_of(three_failing("w") + ["d x FFFFF", "a x FFFFF"])
  expect blames(report)[4..] == ["d suspected", "a not_recovered"]
}

// Machine m is suspected on w, so its retries on x are only heard once it has been cleared.
test "a round that's confirmed by a cleared machine's retries doesn't clear another" {
  jobs: List<Text> = [
    "m w FFFFFF",
    "n w FFF",
    "a x P{"-".repeat(49)}{"F".repeat(50)}",
    "b x FFFFFFFFFF",
    "c x {only("F", 9, 13)}",
    "d x {only("F", 10, 11)}",
  ]

  expect blames(report_of(jobs)) == ["a suspected", "b suspected"]

  report = report_of(jobs + ["m x -FFF"])
  expect blames(report) == ["a suspected", "b confirmed", "c suspected"]
  expect report.outages[1].elsewhere == Comparison { compared: 5, reproduced: 4 }

  // Only the tests that failed on m, on both revisions, are broken. The failures on c don't count.
  expect report.tests(:broken) == ["t1", "t2", "t3"]
  expect finding_of(report, "t12").evidence.on_revision.failures == 0
}
