import flaky { Budget, Policy, Rerun, TestResult, triage }
import ./helpers { results_on, timeline }
import ./worlds { worlds }

fn plan(history: [TestResult], budget: Size, policy: Policy = Policy {}) -> List<Text> {
  triage(history, "head", budget, policy: policy).reruns.map(rerun => "{rerun.test} {rerun.times}")
}

// Each has just failed once. They'd be broken after 1, 5 and 10 more failures.
fn three_doubts() -> List<TestResult> {
  timeline("solid", "P ".repeat(100) + "F")
    + timeline("new", "F")
    + timeline("shaky", "FP ".repeat(50) + "F")
}

test "the budget goes where it settles the most" {
  expect plan(three_doubts(), 0) == []
  expect plan(three_doubts(), 1) == ["solid 1"]
  expect plan(three_doubts(), 3) == ["new 1", "shaky 1", "solid 1"]
  expect plan(three_doubts(), 4) == ["new 1", "shaky 2", "solid 1"]
  expect plan(three_doubts(), 9) == ["new 5", "shaky 3", "solid 1"]
}

test "a large budget asks for just enough to settle everything" {
  reruns = triage(three_doubts(), "head", Int.max_value()).reruns
  expect reruns.map(rerun => Int(rerun.times)) == [5, 10, 1]
}

test "settled tests aren't rerun" {
  history =
    timeline("a", "P") + timeline("b", "FP") + timeline("c", "FFFFFF") + timeline("d", "F -")
  expect plan(history, 100) == []
}

test "the last rerun that's requested is the one that settles a test" (past: List<Bool>) {
  words = past.map(has_passed => if has_passed { "P " } else { "F " }).join("") + "F"
  [Rerun { times, .. }] = triage(timeline("a", words), "head", 1_000_000).reruns else return
  expect triage(timeline("a", words + "F".repeat(times - 1)), "head", 0).tests(:undecided) == ["a"]
  expect triage(timeline("a", words + "F".repeat(times)), "head", 0).tests(:broken) == ["a"]
}

test "a lost shard gets what real failures can't use" {
  history = results_on("bad", "head", "F".repeat(50)) + timeline("shaky", "FP ".repeat(50) + "F")
  expect plan(history, 2) == ["shaky 2"]
  expect plan(history, 5) == ["shaky 3", "t0 1", "t1 1"]
  expect plan(history, 2, Policy { unrun_worth: 1.0 }) == ["t0 1", "t1 1"]
}

test "a solid test that was already broken is settled by one rerun after an outage" {
  outage = results_on("bad", "head", "FFFFF")
  was_broken = "F".repeat(5_000) + " -"
  expect plan(timeline("t0", "P ".repeat(50) + was_broken) + outage, 1) == ["t0 1"]

  // With no record of passing, it might be a flaky test that has been fixed.
  expect plan(timeline("t0", was_broken) + outage, 100).has("t0 2")
}

// Panics aren't ruled out by proof, and the other tests keep to ordinary thresholds.
test "any policy and any budget get a report" (seed: Int, policy: Policy, budget: Budget) {
  world = worlds(seed, 1)[0]
  report = triage(world.history, world.revision, budget, world.quarantined, policy)
  expect report.reruns.sum(rerun => rerun.times) <= budget and not report.summary().is_empty()
  expect report.findings.all(finding => 0.0 <= finding.evidence.chance_broken <= 1.0)
}
