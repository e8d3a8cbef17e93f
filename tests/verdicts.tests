import flaky { Finding, Policy, Streak, Tally, UnknownRevision, Verdict, triage }
import ./helpers { finding_of, timeline }

fn judged(words: Str) -> Finding {
  finding_of(triage(timeline("a", words) + timeline("other", "P"), "head", budget: 0), "a")
}

fn verdict_of(words: Str) -> Verdict { judged(words).verdict }

test verdict_of {
  "P"      => :passing
  "F FP P" => :passing
  "FP"     => :flaky
  "PF"     => :flaky
  "F"      => :undecided
  "F -"    => :not_run
}

test "passing on one revision and failing on another isn't flaky" {
  expect verdict_of("P F P F P F") == :undecided
  expect judged("P F P F P F").evidence.flaky_revisions.is_empty()
}

test "an earlier flake doesn't excuse today's failure" {
  finding = judged("FP P PF F")
  expect finding.verdict == :undecided
  expect finding.evidence.flaky_revisions == ["r0", "r2"]
  expect finding.evidence.on_revision == Tally { failures: 1 }
}

test "findings are in order of urgency, and then of name" {
  history = timeline("d", "P") + timeline("c", "FP") + timeline("b", "F") + timeline("a", "FP")
  report = triage(history, "head", budget: 0)
  expect report.findings.map(finding => finding.test) == ["b", "a", "c", "d"]
  expect report.tests(:flaky) == ["a", "c"] and report.finding("e") is none
}

test "a revision with no results is refused" {
  expect triage(timeline("a", "P"), "haed", budget: 0) fails UnknownRevision { revision: "haed" }
  expect triage([], "head", budget: 0) fails UnknownRevision { .. }
  expect UnknownRevision { revision: "b2" }.text() == "the history has no results for revision b2"
}

test "a solid test is broken at its second failure, and never at its first" {
  solid = "P ".repeat(100)
  expect verdict_of(solid + "F") == :undecided
  expect verdict_of("P".repeat(100_000) + " F") == :undecided
  expect verdict_of(solid + "FF") == :broken
}

test "a new test needs six failures, and one that fails half the time needs eleven" {
  expect verdict_of("FFFFF") == :undecided and verdict_of("FFFFFF") == :broken
  shaky = "FP ".repeat(50)
  expect verdict_of(shaky + "F".repeat(10)) == :undecided
  expect verdict_of(shaky + "F".repeat(11)) == :broken
}

test "one pass outweighs any number of failures" {
  finding = judged("P ".repeat(100) + "F".repeat(50) + "P")
  expect finding.verdict == :flaky and finding.evidence.chance_broken == 0.0
}

test "a streak runs across revisions, until one has a pass" {
  solid = "P ".repeat(100)
  expect judged(solid + "F - F F").evidence.streak == Streak { here: 1, nearby: 2 }
    and verdict_of(solid + "F F") == :broken
  expect judged(solid + "F PF F").evidence.streak == Streak { here: 1 }
  expect verdict_of(solid + "F F F -") == :not_run
}

test "a flaky test that was just broken may have been fixed, so one more failure isn't enough" {
  was_broken = "FP P P P P ".repeat(15) + "FFFFFFFF "
  expect verdict_of(was_broken) == :broken
  expect verdict_of(was_broken + "F") == :undecided and verdict_of(was_broken + "FF") == :broken
}

test "an older revision can be triaged" {
  history = timeline("a", "P ".repeat(100) + "F F P")
  expect triage(history, "r100", budget: 0).tests(:broken) == ["a"]
  expect triage(history, "r99", budget: 0).tests(:passing) == ["a"]
}

test "the background rate counts flakes, whether or not they were retried" {
  evidence = judged(each("P P FP ", "P P F P ").repeat(20) + "F").evidence
  expect evidence.background == Tally { passes: 60, failures: 20 }
  expect (evidence.failure_rate() - 20.25 / 85.0).abs() < 1e-9
}

test "past breakages aren't background" {
  finding = judged(("F ".repeat(20) + "P ".repeat(15)).repeat(2) + "FFF")
  expect finding.evidence.background == Tally { passes: 30 } and finding.verdict == :broken
}

test "a flake is background whether it came before or after a breakage" {
  breakage = "F ".repeat(20)
  words = "P ".repeat(15) + each(breakage + "P F ", "F P " + breakage) + "P F"
  expect judged(words).evidence.background == Tally { passes: 17, failures: 1 }
}

test "an old clean record doesn't hide that a test has turned flaky" {
  history = timeline("a", "P ".repeat(2_000) + "FP P ".repeat(10) + "FF")
  expect triage(history, "head", budget: 0).tests(:undecided) == ["a"]
  expect triage(history, "head", budget: 0, policy: Policy { window: 5_000 }).tests(:broken)
    == ["a"]
}

test "the policy sets how sure a verdict has to be" {
  history = timeline("a", "FFF")
  expect triage(history, "head", budget: 0).tests(:broken).is_empty()
  for policy in [Policy { confidence: 0.9 }, Policy { breakage_rate: 0.5 }] {
    expect triage(history, "head", budget: 0, policy: policy).tests(:broken) == ["a"]
  }
}

test "the default policy is the one in README.md" {
  expect Policy {} == Policy {
    confidence: 0.99,
    breakage_rate: 0.05,
    window: 100,
    outage_percent: 90,
    outage_tests: 5,
    cut_tests: 10,
    unrun_worth: 0.1,
    flips_to_enter: 2,
    passes_to_leave: 50,
  }
}
