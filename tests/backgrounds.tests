// A past run of failures is left out of the background rate if it was probably a breakage.
import flaky { Policy, Rerun, Streak, Tally, triage }
import random
import ./helpers { finding_of, report_of, timeline }
import ./odds { chance_broken }

// Each word has t0's results on a new revision, of which the last is x. The others pass once there.
fn jobs_for_t0(words: Str) -> List<Text> {
  revisions = words.words().list()
  var jobs = List<Text>()
  for i, word in revisions {
    revision = if i == revisions.size - 1 { "x" } else { "n{i}" }
    jobs.push("g {revision} -{"P".repeat(99)}")
    for letter in word.chars { jobs.push("g {revision} {letter}") }
  }

  jobs
}

test "one flake doesn't put past breakages into the rate" {
  past = "FF P ".repeat(10) + "FP "
  finding = finding_of(report_of(jobs_for_t0(past + "FFF")), "t0")
  expect finding.evidence.background == Tally { passes: 61, failures: 1 }
  expect finding.explanation().contains("background rate 1.9%") and finding.verdict == :broken
}

test "a verdict still needs the full confidence" {
  report = report_of(jobs_for_t0("FF P ".repeat(10) + "FP FF"))
  finding = finding_of(report, "t0")
  expect finding.evidence.background == Tally { passes: 61, failures: 1 }
  expect finding.explanation().contains("98.8% likely broken") and finding.verdict == :undecided
  expect report.reruns == [Rerun { test: "t0", times: 1 }]
}

// README.md gives this as a limit.
test "a very flaky test's short breakage counts in its rate" {
  report = report_of(jobs_for_t0("FP ".repeat(10) + "FF P FFF"))
  finding = finding_of(report, "t0")
  expect finding.evidence.background == Tally { passes: 61, failures: 12 }
  expect finding.explanation().contains("background rate 15.7%") and finding.verdict == :undecided
  expect report.reruns == [Rerun { test: "t0", times: 2 }]
}

fn background_of(words: Str, policy: Policy) -> Tally {
  finding_of(triage(timeline("a", words), "head", 0, policy: policy), "a").evidence.background
}

// The failures in the rate of a test that has 61 passes, these flakes and one past run of failures.
fn failures_in_rate(flakes: Size, run: Size, confidence: flaky.Chance) -> Size {
  words = "{"F".repeat(flakes)}{"P".repeat(60)} {"F".repeat(run)} P"
  background_of(words, Policy { confidence }).failures
}

test failures_in_rate {
  // A run of two is 92.1% likely to have been a breakage after four flakes, and 89.1% after five.
  4, 2, 0.99  => 4
  4, 2, 0.999 => 4
  5, 2, 0.99  => 7

  // A lower confidence applies instead.
  5, 2, 0.88  => 5

  // One failure always counts.
  0, 1, 0.5   => 1
}

test "however often a test was probably broken, its rate is that of its flakes" (seed: Int) {
  var rng = random.new(seed)
  policy = Policy { confidence: [0.5, 0.8, 0.9, 0.99, 0.999][rng.below(5)], window: 1_000 }
  flakes = List<Text>.filled_by(rng.between(0, 8), _ => if rng.chance(0.5) { "FP" } else { "F P" })
  passes = List<Text>.filled(rng.between(10, 150), "P")

  // Each breakage below is followed by one more pass.
  count = rng.between(1, 12)
  own = Tally { passes: passes.size + flakes.size + count, failures: flakes.size }
  var shortest: Size = 2
  while chance_broken(own, Streak { here: shortest }, policy) < min(0.9, policy.confidence) {
    shortest += 1
  }

  breakages = List.filled_by(count, _ => {
    failure = if rng.chance(0.5) { "F" } else { "F " }
    failure.repeat(shortest + rng.below(3)) + " P"
  })

  var past = flakes + breakages + passes
  rng.shuffle(edit past)
  expect background_of(past.join(" ") + " F", policy) == own
}
