// When a machine goes down, which of its rounds are then discounted, and what brings it back.
import flaky { Rerun, Tally }
import ./helpers { all_fail, all_pass, blames, finding_of, only, report_of, report_without_past }

test "retries on a bad machine don't count until it has been seen to work" {
  before: List<Text> = ["bad r1 FFFFFFFFFF", "good r1 PPPPPPPPPP", "good head FFFFFPPPPP"]
  retry: Text = each("bad head F", "bad head FFFFF")
  down = report_without_past(before + ["bad r2 P", retry])
  expect blames(down) == ["bad confirmed", "bad not_recovered"]
  expect finding_of(down, "t0").evidence.on_revision == Tally { failures: 1 }

  mended = report_without_past(before + ["bad r2 PPPPP", retry])
  expect blames(mended) == ["bad confirmed"] and mended.machines_to_avoid == []
  expect finding_of(mended, "t0").evidence.on_revision == Tally { failures: 2 }
}

test "a confirmed machine stays down however often it fails tests that are broken" {
  before: List<Text> = ["bad r1 FFFFF", "good r1 PPPPP", "good head FFFFFPPPPP"]
  report = report_without_past(before + ["bad head FFFFF", "bad head FFFFF"])
  expect blames(report) == ["bad confirmed", "bad not_recovered", "bad not_recovered"]
  expect report.machines_to_avoid == ["bad"]
  expect finding_of(report, "t0").evidence.on_revision == Tally { failures: 1 }
}

// Its one early retry makes the bad job's round start before the good job on r2.
test "a machine isn't brought back by work that it did before it went bad" {
  jobs: List<Text> = ["m head FPPPPPPPPP", "m head P", "m r2 PPPPPPPPPP", "m head FFFFFFFFFF"]
  expect report_without_past(jobs).machines_to_avoid == ["m"]
  expect blames(report_without_past(jobs + ["m r3 F"])) == ["m confirmed", "m not_recovered"]
  expect report_without_past(jobs + ["m r3 PPPPP"]).machines_to_avoid == []
}

// A machine that works on several revisions by turns can go down, or recover, during a round. In
// the tests below, machine a is confirmed bad on w.
const a_goes_down: List<Text> = ["a w {all_fail}", "g w {all_pass}"]

// A round on x that mostly worked, and clears any that fails just t0 to t5.
const six_fail = "g x FFFFFF{"P".repeat(94)}"

test "a round that began before its machine went down doesn't count, or clear another" {
  a: Str = each("a", "a/j")
  report = report_of(
    ["{a} x {only("F", 99, 99)}"] + a_goes_down + ["b x {all_fail}", "{a} x {only("F", 0, 98)}"]
  )

  expect report.tests(:undecided).size == 100 and not report.reruns.is_empty()
  expect blames(report) == ["a not_recovered", "a confirmed", "b suspected"]
  expect report.outages[0].revision == "x" and report.outages[0].failures == 100
  expect report.machines_to_avoid == ["a", "b"]
}

test "it's discounted whole, even if a working round reproduced its failures" {
  a: Str = each("a", "a/j")
  report = report_of([six_fail, "{a} x -----F"] + a_goes_down + ["{a} x FFFFF"])
  six = List.filled_by(6, n => "t{n}")
  expect report.tests(:undecided) == six
  expect report.reruns == six.map(name => Rerun { test: name, times: 1 })
  for name in six {
    finding = finding_of(report, name)
    expect finding.evidence.on_revision.failures == 1 and finding.discounted == 1
  }

  expect blames(report) == ["a not_recovered", "a confirmed"] and report.outages[0].failures == 6
  expect report.machines_to_avoid == ["a"]
}

test "a small round is discounted even if its machine is only suspected" {
  report = report_of(["a x F", "a w {all_fail}", "a x -F"])
  expect blames(report) == ["a not_recovered", "a suspected"]
}

test "a round counts if none of its failures came while its machine was down" {
  nine_fail = "g x FFFFFFFFF{"P".repeat(91)}"
  only_passed = [nine_fail, "a x FFFFFFFFF"] + a_goes_down + ["a x ---------P"]
  expect blames(report_of(only_passed)) == ["a confirmed"]

  mended = report_of([six_fail, "a x -----F"] + a_goes_down + ["a y {all_pass}", "a x FFFFF"])
  expect blames(mended) == ["a confirmed"] and mended.machines_to_avoid == []
  expect mended.tests(:broken).size == 6
}

test "a large round takes its machine down from that failure on, and no sooner" {
  jobs = [six_fail, "a x -----F", "a v F"] + a_goes_down + ["a x FFFF", "a y {all_pass}"]
  expect report_of(jobs).machines_to_avoid == []

  report = report_of(jobs + ["a x ----F"])
  expect report.outages.map(outage => outage.revision) == ["x", "w"]
  expect report.machines_to_avoid == ["a"]
}

test "a round that's discounted later didn't bring its machine back when it began" {
  report = report_of([six_fail, "a u FFFFF", "a x -----F", "a v F"] + a_goes_down + ["a x FFFFF"])
  expect blames(report) == ["a suspected", "a not_recovered", "a not_recovered", "a confirmed"]
}

test "a suspected round keeps its machine down from its start, even if it's later not recovered" {
  report = report_of(["a x FFFFF", "a x F"] + a_goes_down + ["a x -----F"])
  expect blames(report) == ["a not_recovered", "a not_recovered", "a confirmed"]
}

// README.md gives this as a limit.
test "a round that began while its machine was down stays discounted after it's mended" {
  report = report_of(a_goes_down + [six_fail, "a x -----F", "a y {all_pass}", "a x FFFFF"])
  expect blames(report) == ["a confirmed", "a not_recovered"]
  expect report.tests(:undecided).size == 6 and report.machines_to_avoid == ["a"]
}
