// A job whose machine went bad partway is cut after its last pass, and judged as two.
import flaky { Policy, Report }
import ./helpers { finding_of, only, report_of }

// The letters for a job that passes this many of the 100 tests, and then fails the rest.
fn dies_at(passes: Size) -> Text { "P".repeat(passes) + "F".repeat(100 - passes) }

fn names(first: Size, last: Size) -> List<Text> {
  List.filled_by(last - first + 1, i => "t{first + i}")
}

fn outages(report: Report) -> List<Text> {
  report.outages.map(outage => {
    side = if outage.is_after_cut { " after a cut" } else { "" }
    "{outage.job}{side}: {outage.failures} of {outage.positions.size}, {outage.blame.name}"
  })
}

test "a machine that dies partway is suspected, and its good part counts" {
  report = report_of(["a/j x {dies_at(40)}"])
  expect outages(report) == ["j after a cut: 60 of 60, suspected"]
  expect report.tests(:passing).size == 40 and report.tests(:undecided) == names(40, 99)
  expect not report.reruns.is_empty() and report.machines_to_avoid == ["a"]
  expect report.summary().lines().filter(line => line.starts_with("outage")) == [
    "outage     a    went bad partway; failed 60 of 60 in job j; too few have run elsewhere to rule out the revision",
  ]
}

test "three passes elsewhere confirm it" {
  report = report_of(["a/j x {dies_at(40)}", "g/k x {only("P", 40, 42)}"])
  expect outages(report) == ["j after a cut: 60 of 60, confirmed"]
  expect report.tests(:undecided).size == 57
}

test "results with no job are never cut" {
  runner: Str = each("a", "a/")
  expect report_of(["{runner} x {dies_at(40)}"]).outages == []
}

test "two such days make no test flaky, and quarantine none" {
  report = report_of(["w", "x"].flat_map(revision => {
    ["a/j {revision} {dies_at(40)}", "g/k {revision} {only("P", 40, 99)}"]
  }))

  expect report.outages.map(outage => "{outage.revision} {outage.blame.name}")
    == ["w confirmed", "x confirmed"]
  expect report.tests(:passing).size == 100 and report.advised_to(:enter) == []
  expect report.findings.all(finding => finding.evidence.flaky_revisions.is_empty())
}

test "attempts are counted afresh after the cut, and failures before it count" {
  jobs: List<Text> = ["a/j x PPPFFF{dies_at(40)[6..]}", "a/j x ---FFF{only("F", 40, 99)[6..]}"]

  report = report_of(jobs)
  expect outages(report)
    == ["j after a cut: 63 of 63, suspected", "j after a cut: 60 of 60, suspected"]
  expect report.tests(:undecided).size == 63
  t3 = finding_of(report, "t3")
  expect t3.evidence.on_revision.failures == 1 and t3.discounted == 1

  settled = report_of(jobs + ["g/k x ---FFF{only("P", 40, 99)[6..]}"])
  expect outages(settled)
    == ["j after a cut: 63 of 63, confirmed", "j after a cut: 60 of 60, confirmed"]
  expect settled.tests(:broken) == names(3, 5) and settled.tests(:passing).size == 97
}

test "a last module that fails on two machines is broken" {
  report = report_of(["a/j x {dies_at(80)}", "b/k x {dies_at(80)}"])
  expect report.outages == [] and report.machines_to_avoid == []
  expect report.tests(:broken) == names(80, 99)
}

test "one that fails in two jobs on the same machine is undecided" {
  report = report_of(["a/j x {dies_at(80)}", "a/k x {dies_at(80)}"])
  expect outages(report)
    == ["j after a cut: 20 of 20, suspected", "k after a cut: 20 of 20, suspected"]
  expect report.tests(:undecided) == names(80, 99)
}

test "it takes ten different tests" {
  expect outages(report_of(["a/j x {dies_at(90)}"])) == ["j after a cut: 10 of 10, suspected"]

  report = report_of(["a/j x {dies_at(91)}", "a/j x {only("F", 91, 99)}"])
  expect report.outages == [] and report.tests(:broken) == names(91, 99)
}

test "a retry of an earlier test can be the tenth" {
  expect outages(report_of(["a/j x F{dies_at(91)[1..]}", "a/j x F"]))
    == ["j after a cut: 10 of 10, suspected"]
}

test "one late pass hides the failures before it" {
  report = report_of(["a/j x {dies_at(40)[..99]}P"])
  expect report.outages == [] and report.tests(:undecided).size == 59
}

test "a cut takes at least as many tests as an outage" {
  policy = Policy { cut_tests: 1 }
  expect outages(report_of(["a/j x {dies_at(95)}"], policy: policy))
    == ["j after a cut: 5 of 5, suspected"]
  expect report_of(["a/j x {dies_at(96)}"], policy: policy).outages == []
}

test "a job whose first round failed nearly everything isn't cut" {
  whole = report_of(["a/j x {dies_at(10)}"])
  expect outages(whole) == ["j: 90 of 100, suspected"] and whole.tests(:undecided).size == 100

  cut = report_of(["a/j x {dies_at(11)}"])
  expect outages(cut) == ["j after a cut: 89 of 89, suspected"] and cut.tests(:passing).size == 11
}

test "another job's passes don't move the cut, or bring back a machine that then fails again" {
  report = report_of([
    "a/j x {dies_at(40)[..45]}",
    "a/k x {only("P", 50, 99)}",
    "a/j x {only("F", 45, 49)}",
  ])

  expect outages(report) == ["j after a cut: 10 of 10, suspected"]
  expect report.tests(:passing).size == 90 and report.tests(:undecided) == names(40, 49)
  expect report.machines_to_avoid == ["a"]
}

test "a job that ends by retrying its broken tests is cleared by its own good part" {
  report = report_of(["a/j x {"F".repeat(12)}{"P".repeat(88)}", "a/j x {"F".repeat(12)}"])
  expect report.outages == [] and report.tests(:broken).size == 12
}

test "one pass keeps two machines that died partway from clearing each other" {
  report = report_of(["a/j x {dies_at(40)}", "b/k x {dies_at(41)}"])
  expect outages(report)
    == ["j after a cut: 60 of 60, suspected", "k after a cut: 59 of 59, suspected"]
}
