import flaky { Advice, Conduct, Policy, TestResult, triage }
import ./helpers { finding_of, results_on, timeline }
import ./worlds { worlds }

fn advice_for(words: Str, is_quarantined: Bool) -> Advice {
  history = timeline("a", words) + timeline("other", "P")
  quarantined: List<Text> = if is_quarantined { ["a"] } else { [] }
  finding_of(triage(history, "head", 0, quarantined, Policy { passes_to_leave: 4 }), "a").advice
}

test advice_for {
  // It takes two flips to enter, and a pass on this revision.
  "P FP", false         => :stay_out
  "FPFPFP", false       => :stay_out
  "F P F P F P", false  => :stay_out
  "FP P FP", false      => :enter
  "FP PF P", false      => :enter
  "FP FP F", false      => :stay_out
  "FP FP -", false      => :stay_out

  // Enough clean runs let it leave.
  "FP FP P P", true     => :stay_in
  "FP FP P P P", true   => :leave
  "FP FP PPP -", true   => :leave
  "FP PPPP F", true     => :stay_in

  // They also wipe its record.
  "FP FP P P P", false  => :stay_out
  "FP FP PPP FP", false => :stay_out
  "FP PPP PF FP", false => :enter
  "FP PPPF FP", false   => :enter
}

test "by default it takes fifty passes to leave, and names with no results are ignored" {
  history = timeline("a", "F " + "P".repeat(49)) + timeline("b", "F " + "P".repeat(50))
  report = triage(history, "head", 0, quarantined: ["a", "b", "deleted"])
  expect report.advised_to(:stay_in) == ["a"] and report.advised_to(:leave) == ["b"]
  expect report.findings.size == 2
}

test "passes on later revisions don't release a test on one where it only failed" {
  history = timeline("a", "F " + "P".repeat(50))
  expect triage(history, "r0", 0, quarantined: ["a"]).advised_to(:stay_in) == ["a"]
}

test "a bad machine neither sends a test to quarantine nor keeps it there" {
  history = ["r1", "r2"].flat_map(
    r => results_on("good", r, "PPPPP") + results_on("bad", r, "FFFFF")
  ) + results_on("bad", "head", "FFFFF")
  report = triage(history, each("r2", "head"), 0, ["t0"], Policy { passes_to_leave: 2 })
  expect report.advised_to(:enter) == [] and report.advised_to(:leave) == ["t0"]
  expect finding_of(report, "t0").conduct == Conduct { clean_runs: 2, flips: 0 }
}

// Each result has whether it passed, and whether it was its revision's last. A test with no results
// gets no advice.
type Past = List<(Bool, Bool)> where it.size >= 1

test "advice that's followed isn't reversed by the same history" (past: Past, is_in: Bool) {
  var words = ""
  for (has_passed, is_last) in past {
    words.add(if has_passed { "P" } else { "F" })
    if is_last { words.add(" ") }
  }

  match advice_for(words, is_in) {
    :enter | :stay_in => expect advice_for(words, true) == :stay_in
    :leave | :stay_out => expect advice_for(words, false) == :stay_out
  }
}

test "a flake counts when it's the rerun of an earlier revision that fails" {
  history =
    timeline("t0", "P ".repeat(60)) + results_on("ci", "r57", "F") + results_on("ci", "r58", "F")
  report = triage(history, "r58", 0)
  expect finding_of(report, "t0").conduct == Conduct { clean_runs: 0, flips: 2 }
  expect report.advised_to(:enter) == ["t0"]
}

test "whatever came before, a flake that has just happened is a flip" (seed: Int) {
  for world in worlds(seed, 10) {
    // With no outages, each failure that's added makes its revision flaky.
    policy = Policy { ..world.policy, outage_tests: 999 }
    passes = world.history.filter(run => run.test == "t0" and run.outcome is :passed)
    failures = passes.map(run => TestResult { ..run, outcome: :failed })
    finding = triage(world.history + failures, world.revision, 0, policy: policy).finding("t0")
    expect (finding?.conduct.flips else 0) == Set.of(passes.map(run => run.revision)).size
  }
}
