// Answers that may surprise a caller, and that README.md gives as limits. A limit that marks the
// edge of one rule is tested beside that rule.
import flaky { Rerun, Tally, triage }
import ./helpers { after_solid_past, all_fail, all_pass, blames, finding_of, only, report_of }

// The letters for a run of all 100 tests that fails this many, and passes the rest.
fn fails_first(count: Size) -> Text { "F".repeat(count).pad_end(100, 'P') }

test "a result that's delivered twice counts twice" {
  delivery = "g/j x {fails_first(1)}"
  once = report_of([delivery])
  expect once.tests(:undecided) == ["t0"] and once.reruns == [Rerun { test: "t0", times: 1 }]

  twice = report_of([delivery, delivery])
  expect twice.tests(:broken) == ["t0"] and twice.reruns == []
  expect finding_of(twice, "t0").evidence.on_revision == Tally { failures: 2 }
}

test "a test that fails on only one platform looks flaky" {
  report = report_of(["w", "x"].flat_map(revision => {
    ["g {revision} {all_pass}", "h {revision} {fails_first(1)}"]
  }))

  expect report.outages == [] and report.tests(:flaky) == ["t0"]
  expect report.advised_to(:enter) == ["t0"]
  expect report.summary().contains("quarantine  t0  lately flaky on 2 revisions")
}

test "triaging an older revision can quarantine a test that's broken now" {
  history = after_solid_past(
    ["g w {fails_first(1)}", "g w P", "g x {fails_first(1)}", "g x P", "g y {fails_first(1)}"]
      + List.filled(5, "g y F")
  )

  older = finding_of(triage(history, "x", budget: 20), "t0")
  expect older.verdict == :flaky and older.advice == :enter

  latest = finding_of(triage(history, "y", budget: 20), "t0")
  expect latest.verdict == :broken and latest.advice == :stay_out
}

test "a retired machine is avoided for good" {
  since = List<Text>.filled_by(200, n => "g n{n} {all_pass}")
  report = report_of(["a w {all_fail}", "g w {all_pass}"] + since + ["g x {all_pass}"])
  expect report.tests(:passing).size == 100
  expect report.summary() == "avoid  a  not seen to work since its outage\n"
}

test "a suspected machine can recover without passing a test" {
  five = report_of(["a w {all_fail}", "g x {fails_first(5)}", "a x FFFFF"])
  expect five.tests(:broken) == ["t0", "t1", "t2", "t3", "t4"]
  expect five.outages.map(outage => outage.revision) == ["w"] and blames(five) == ["a suspected"]
  expect five.machines_to_avoid == []

  four = report_of(["a w {all_fail}", "g x {fails_first(4)}", "a x FFFF"])
  expect four.tests(:undecided) == ["t0", "t1", "t2", "t3"]
  expect four.reruns == four.tests(:undecided).map(name => Rerun { test: name, times: 1 })
  expect blames(four) == ["a suspected", "a not_recovered"] and four.outages[1].revision == "x"
  expect four.machines_to_avoid == ["a"]
}

test "a round that failed 89% mostly worked, and clears its own retry" {
  worked = report_of(["a x {fails_first(89)}", "a x {"F".repeat(89)}", "g x PPP"])
  expect worked.outages == [] and worked.tests(:broken).size == 86
  expect worked.tests(:flaky).size == 3 and worked.tests(:passing).size == 11

  failing = report_of(["a x {fails_first(90)}", "a x {"F".repeat(90)}", "g x PPP"])
  expect blames(failing) == ["a confirmed", "a confirmed"] and failing.machines_to_avoid == ["a"]
  expect failing.tests(:undecided).size == 97 and failing.tests(:passing).size == 3
}

test "a confirmed machine recovers by failing four tests of five" {
  report = report_of(["a w {all_fail}", "g w {all_pass}", "g x {fails_first(4)}", "a x FFFFP"])
  expect report.tests(:broken).size == 4 and report.machines_to_avoid == []
}

test "three flakes can clear a bad machine" {
  report = report_of(["a x {all_fail}", "a x {all_fail}", "g x FFF{"-".repeat(97)}P", "g x PPP"])
  expect report.outages == [] and report.tests(:broken).size == 97
}

test "a bad machine can clear itself with one pass" {
  lines: List<Text> = ["a x {fails_first(95)}", "a x {fails_first(95)}"]
  expect report_of(lines + ["a x FFF"]).tests(:undecided).size == 100

  report = report_of(lines + ["a x FFF{"-".repeat(96)}P"])
  expect report.outages == [] and report.tests(:broken).size == 95
}

test "a job that starts badly is never cut" {
  rest = "a/k x {only("F", 40, 99)}"
  report = report_of(["a/k x {all_fail}", "a/k x {"P".repeat(40)}{"F".repeat(60)}", rest])
  expect blames(report) == ["a confirmed"] and report.machines_to_avoid == []
  expect report.tests(:broken).size == 60
}

test "small jobs never bring a machine back" {
  passes = List<Text>.filled_by(200, n => "a/p{n} x -P")
  report = report_of(["a w {all_fail}"] + passes + List<Text>.filled_by(6, n => "a/f{n} x F"))
  expect report.machines_to_avoid == ["a"] and report.tests(:undecided) == ["t0"]
  expect finding_of(report, "t0").discounted == 6
}

test "a machine that's down can't show that a revision broke everything" {
  report = report_of(["a w {all_fail}", "g w {all_pass}", "a x {all_fail}", "g x {all_fail}"])
  expect report.machines_to_avoid == ["a", "g"] and report.tests(:undecided).size == 100
}

test "a rerun can go to a test that only a pass would settle" {
  history = after_solid_past(["a x FFFFFFFFFP", "g x PPPPPPPPPF{"-".repeat(89)}F"])
  report = triage(history, "x", budget: 1)
  expect report.tests(:undecided) == ["t9", "t99"]
  expect report.reruns == [Rerun { test: "t9", times: 1 }]
}
