import flaky { Finding, Tally, UnknownRevision, Verdict, triage }
import ./helpers { finding_of, timeline }

fn judged(words: Str) -> Finding {
  finding_of(triage(timeline("a", words) + timeline("other", "P"), "head"), "a")
}

fn verdict_of(words: Str) -> Verdict { judged(words).verdict }

test verdict_of {
  "P"      => :passing
  "F FP P" => :passing
  "FP"     => :flaky
  "PF"     => :flaky
  "F"      => :undecided
  "F -"    => :not_run
}

test "passing on one revision and failing on another isn't flaky" {
  expect verdict_of("P F P F P F") == :undecided
  expect judged("P F P F P F").evidence.flaky_revisions.is_empty()
}

test "an earlier flake doesn't excuse today's failure" {
  finding = judged("FP P PF F")
  expect finding.verdict == :undecided
  expect finding.evidence.flaky_revisions == ["r0", "r2"]
  expect finding.evidence.on_revision == Tally { failures: 1 }
}

test "findings are in order of urgency, and then of name" {
  history = timeline("d", "P") + timeline("c", "FP") + timeline("b", "F") + timeline("a", "FP")
  report = triage(history, "head")
  expect report.findings.map(finding => finding.test) == ["b", "a", "c", "d"]
  expect report.tests(:flaky) == ["a", "c"] and report.finding("e") is none
}

test "a revision with no results is refused" {
  expect triage(timeline("a", "P"), "haed") fails UnknownRevision { revision: "haed" }
  expect triage([], "head") fails UnknownRevision { .. }
}
