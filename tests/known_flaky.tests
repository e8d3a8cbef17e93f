// A caller can list the tests that it knows to be flaky, which then belong in quarantine.
import flaky { Advice, Finding, triage }
import ./helpers { after_solid_past, all_fail, blames, finding_of, report_of }
import ./worlds { worlds }

// A job on g that begins with these letters, and passes the rest of the 100 tests.
fn suite(revision: Str, letters: Str = "") -> Text { "g {revision} {letters.pad_end(100, 'P')}" }

// The jobs in which t1 and t2 each fail and then pass.
fn two_flakes(revision: Str) -> List<Text> { [suite(revision, "PFF"), "g {revision} -PP"] }

test "a listed test enters without having been flaky" {
  report = report_of([suite("x")], ["t1"])
  expect finding_of(report, "t1").verdict == :passing and report.advised_to(:enter) == ["t1"]
  expect report.summary() == "quarantine  t1  listed as known flaky\n"
  expect report_of([suite("x")], []).summary() == "nothing needs attention\n"
  expect triage(after_solid_past([suite("x")]), "x", 20).summary() == "nothing needs attention\n"
}

test "of two tests that were flaky once, only the listed one enters" {
  report = report_of(two_flakes("x"), ["t1"])
  expect report.tests(:flaky) == ["t1", "t2"]
  expect report.advised_to(:enter) == ["t1"] and finding_of(report, "t2").advice == :stay_out
}

test "the summary says that a test is listed, even if it would have entered anyway" {
  report = report_of(two_flakes("w") + two_flakes("x"), ["t1"])
  expect report.advised_to(:enter) == ["t1", "t2"]
  expect report.summary().lines().filter(line => line.starts_with("quarantine"))
    == ["quarantine  t1  listed as known flaky", "quarantine  t2  lately flaky on 2 revisions"]
}

test "a listed test stays in, and its passes count once it's off the list" {
  report = report_of([suite("x")], ["t1"], quarantined: ["t1", "t2"])
  expect report.advised_to(:stay_in) == ["t1"] and report.advised_to(:leave) == ["t2"]
  expect report.summary() == "release  t2  51 passes in a row\n"
  expect report_of([suite("x")], [], quarantined: ["t1", "t2"]).advised_to(:leave) == ["t1", "t2"]
}

test "a listed test enters even if it wasn't run" {
  report = report_of([suite("x", "P-")], ["t1"])
  expect report.tests(:not_run) == ["t1"] and report.advised_to(:enter) == ["t1"]
}

test "listed names are compared exactly, and repeats and strangers are ignored" {
  report = report_of([suite("x")], ["t1", "t1", "T2", "t3 ", "ghost"])
  expect report.findings.size == 100 and report.advised_to(:enter) == ["t1"]
  expect report.summary() == "quarantine  t1  listed as known flaky\n"
}

// On x, t5 fails once and t6 fails twice.
fn two_failures() -> List<Text> { [suite("x", "PPPPPFF"), "g x ------F"] }

test "listed tests in quarantine are judged and rerun like any other" {
  report = report_of(two_failures(), ["t5", "t6"], quarantined: ["t5", "t6"])
  expect report.tests(:undecided) == ["t5"] and report.tests(:broken) == ["t6"]
  expect report.reruns == [flaky.Rerun { test: "t5", times: 1 }]
  expect report.advised_to(:stay_in) == ["t6", "t5"]
  expect report.summary() == report_of(two_failures(), [], quarantined: ["t5", "t6"]).summary()
}

test "a listed test that has only failed stays out, since it may be really broken" {
  report = report_of(two_failures(), ["t5", "t6"])
  expect report.tests(:undecided) == ["t5"] and report.tests(:broken) == ["t6"]
  expect report.advised_to(:enter) == []
  expect report.summary() == report_of(two_failures(), []).summary()
}

// Takes the jobs that follow the solid past.
fn advice_for_listed_t0(jobs: [Text]) -> Advice { finding_of(report_of(jobs, ["t0"]), "t0").advice }

test advice_for_listed_t0 {
  // It only waits while this revision has a failure and no pass.
  ["g x F"]                            => :stay_out
  ["g x F", "g x P"]                   => :enter
  ["g w F", "g w F", "g x P"]          => :enter
  ["g w F", "g w F", "g x -P"]         => :enter
  ["g x F", "g y P"]                   => :stay_out

  // A failure in a suspected outage holds it back too, but no other result in an outage does.
  ["a x FFFFF"]                        => :stay_out
  ["a x PFFFFFFFFF"]                   => :enter
  ["a x PFFFFFFFFF", "a x FFFFF"]      => :stay_out
  ["a w FFFFF", "g x -P"]              => :enter
  ["a w FFFFF", "a x F"]               => :enter
  ["a x FFFFF", "g x -PPPP"]           => :enter
  ["a x PFFFFFFFFF", "g x FPPPPPPPPP"] => :stay_out

  // Once the machine is cleared, its failures count.
  ["a x FFFFF", "g x FFFFF"]           => :stay_out
}

test "a listed test stays out while the revision may have broken everything" {
  g: Str = each("g", "g/j")
  report = report_of(["{g} x {all_fail}"], ["t0"])
  finding = finding_of(report, "t0")
  expect blames(report) == ["g suspected"]
  expect finding.verdict == :undecided and finding.advice == :stay_out
  expect finding.evidence.on_revision.failures == 0 and finding.discounted == 1
  expect not report.summary().contains("quarantine")

  settled = finding_of(report_of(["{g} x {all_fail}", "h x {all_fail}"], ["t0"]), "t0")
  expect settled.verdict == :broken and settled.advice == :stay_out
}

test "it enters if the machine is known to be bad, or it has a pass that counts" {
  confirmed = report_of(["g x {all_fail}", "h x -PPP"], ["t0"])
  expect blames(confirmed) == ["g confirmed"] and confirmed.advised_to(:enter) == ["t0"]

  passing = report_of(["g x {all_fail}", "h x P"], ["t0"])
  expect blames(passing) == ["g suspected"] and passing.advised_to(:enter) == ["t0"]
  expect passing.tests(:passing) == ["t0"]

  down = report_of(["a w {all_fail}", suite("w"), "a x {all_fail}"], ["t0"])
  expect blames(down) == ["a confirmed", "a not_recovered"] and down.advised_to(:enter) == ["t0"]
}

test "a suspected outage keeps no test in quarantine" {
  report = report_of(["g x {all_fail}"], ["t0"], quarantined: ["t0", "t1"])
  expect report.advised_to(:stay_in) == ["t0"] and report.advised_to(:leave) == ["t1"]
}

test "the list changes nothing but the advice for the tests on it" (seed: Int, budget: u8) {
  for world in worlds(seed, 10) {
    listed = world.with_list(seed)
    report = listed.report(budget)
    plain = world.report(budget)
    expect report.outages == plain.outages and report.machines_to_avoid == plain.machines_to_avoid
    expect report.reruns == plain.reruns and report.findings.size == plain.findings.size
    for i, finding in report.findings {
      if listed.known_flaky.has(finding.test) {
        expect finding
          == Finding { ..plain.findings[i], advice: finding.advice, is_known_flaky: true }
        expect finding.advice is not :leave
      } else {
        expect finding == plain.findings[i]
      }
    }
  }
}
