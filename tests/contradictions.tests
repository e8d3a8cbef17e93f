// A failing round is contradicted if a test that it failed passed in a round that mostly worked.
import ./helpers { blames, fifty_fail, finding_of, report_of }

const all_but_t0 = "-" + "F".repeat(49)

test "two bad machines don't clear each other against a pass" {
  passes: Str = each("P", "PP")
  report = report_of(["a x {fifty_fail}", "b x {fifty_fail}", "g x {passes}"])
  expect blames(report) == ["a suspected", "b suspected"] and report.machines_to_avoid == ["a", "b"]
  expect report.tests(:passing) == List.filled_by(passes.size, n => "t{n}")
  expect report.tests(:undecided).size == 50 - passes.size and not report.reruns.is_empty()
}

test "three passes confirm both" {
  report = report_of(["a x {fifty_fail}", "b x {fifty_fail}", "g x PPP"])
  expect blames(report) == ["a confirmed", "b confirmed"] and report.tests(:undecided).size == 47
}

test "a contradicted round doesn't clear one that left out the test that passed" {
  report = report_of(["a x {fifty_fail}", "b x {all_but_t0}", "b x {all_but_t0}", "g x P"])
  expect blames(report) == ["a suspected", "b suspected", "b suspected"]
  expect report.tests(:passing) == ["t0"] and report.tests(:undecided).size == 49
}

test "passes of other tests contradict nothing" {
  report =
    report_of(["a x {fifty_fail}", "b x {fifty_fail}", "g x {"-".repeat(50)}{"P".repeat(50)}"])
  expect report.outages.is_empty() and report.tests(:broken).size == 50
  expect report.tests(:passing).size == 50
}

test "nor does a pass in a failing round" {
  report = report_of(["a x {fifty_fail}", "b x P{"F".repeat(49)}"])
  expect report.outages.is_empty() and report.tests(:broken).size == 49
}

test "a pass contradicts a round even if a working round failed that test too" {
  report = report_of(["a x {fifty_fail}", "b x {fifty_fail}", "g x P", "h x F{"-".repeat(49)}P"])
  expect blames(report) == ["a suspected", "b suspected"]
  expect finding_of(report, "t0").verdict == :flaky and report.tests(:broken) == []
}

test "small failing rounds don't clear a contradicted one" {
  retries: List<Text> = ["h x -FFF", "i x ----FFF", "j x -------FFF"]
  expect blames(report_of(["a x {fifty_fail}", "g x P"] + retries)) == ["a suspected"]
}

test "failing rounds can help to confirm a contradicted round, and it can help to confirm them" {
  expect blames(report_of(["a x {fifty_fail}", "g x P", "h x -FF"])) == ["a confirmed"]
  expect blames(report_of(["a x {"F".repeat(30)}PPP", "g x P", "b x {"-".repeat(30)}FFFFF"]))
    == ["a suspected", "b confirmed"]
}

test "working rounds can clear a contradicted round, which can then clear another" {
  working = "g x P{"F".repeat(19)}{"-".repeat(30)}PPPPP"
  report = report_of(["a x {fifty_fail}", "b x {"-".repeat(20)}{"F".repeat(30)}", working])
  expect report.outages.is_empty() and report.tests(:broken).size == 49
}

test "a contradicted round doesn't stop other failing rounds from clearing one" {
  report = report_of(["a x {fifty_fail}", "b x {all_but_t0}", "g x P", "h x {"-".repeat(10)}FFF"])
  expect blames(report) == ["a suspected"]
}

// The retries on m aren't asked until it has been cleared. By themselves they would clear b.
test "a contradicted round's passes still stand in the way of clearing another" {
  jobs: List<Text> = ["m w FFFFFF", "n w FFF", "b x FFFFFFFFFF", "m x -FFF"]
  expect blames(report_of(jobs)) == []

  contradicted: List<Text> = ["a x P{"-".repeat(49)}{fifty_fail}", "g x {"-".repeat(50)}P"]
  expect blames(report_of(jobs + contradicted)) == ["b confirmed", "a suspected"]
}

// README.md gives this as a limit.
test "each attempt is judged by itself, so retries without the test that passed clear each other" {
  jobs: List<Text> = [
    "a x {fifty_fail}",
    "b x {fifty_fail}",
    "g x P",
    "a x {all_but_t0}",
    "b x {all_but_t0}",
  ]
  report = report_of(jobs)
  expect blames(report) == ["a suspected", "b suspected"] and report.tests(:broken).size == 49
}
