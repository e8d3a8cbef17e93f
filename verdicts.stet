// Weighs one test's results, and gives its verdict.
import ./policy { Policy }
import ./rates { Streak }
import ./results { InOutages, Run, Tally, tally_by_revision }
import ./rules/run_rules { flipped_on, is_tally_of, lists_each_flip, only_failed_elsewhere }

// What a test did on the revision that's being triaged. The most urgent case is first.
pub type Verdict =
  | broken     // It hasn't passed, and has failed too many times in a row for that to be luck.
  | undecided  // It has no pass that counts, and there's too little to say why.
  | flaky      // It both passed and failed.
  | passing
  | not_run  // It only has results on other revisions.

// What a verdict rests on.
pub data Evidence {
  // The test's results on the revision that's being triaged.
  on_revision: Tally,
  // Its failures in a row. This is empty if it passed on the revision.
  streak: Streak,
  // The chance that it's broken on the revision.
  chance_broken: F64,
  // Its recent results, apart from that streak and from earlier breakages.
  background: Tally,
  // The revisions on which it both passed and failed, oldest first.
  flaky_revisions: List<Text>,
}

// The estimated chance that one run of the test fails when nothing is broken.
pub fn Evidence.failure_rate(self) -> F64 { rates.failure_rate(@background) }

// Gathers the evidence from one test's runs, oldest first.
pub fn gather(runs: [Run], revision: Str, policy: Policy) -> Evidence {
  claim is_tally_of(result.on_revision, runs, revision)
  claim lists_each_flip(result.flaky_revisions, runs)
  claim result.streak.here
    == if result.on_revision.passes == 0 { result.on_revision.failures } else { 0 }
  claim result.streak.here + result.streak.nearby <= runs.count(run => run.outcome is :failed)
  claim if result.streak.nearby > 0 { only_failed_elsewhere(runs, revision) }
  claim if result.on_revision.passes == 0 {
    identical(result.chance_broken, rates.chance_broken(result.background, result.streak, policy))
  }

  var tallies = tally_by_revision(runs)
  flaky_revisions = results.flipped_revisions(tallies)
  prove every other: Text { flaky_revisions.has(other) == flipped_on(runs, other) }

  // If the test has no result on the revision yet, its first one will come after all the others.
  at = tallies.position_or_insert(revision, Tally {})
  var timeline = tallies.values()
  on_revision = timeline[at]
  prove every i, tally in timeline {
    if i != at and tally.passes == 0 and tally.failures > 0 {
      only_failed_elsewhere(runs, revision)
    }
  }

  streak = if on_revision.passes == 0 { remove_streak(edit timeline, at) } else { Streak {} }
  background = rates.background_of(timeline.last_items(policy.window), policy)
  Evidence {
    on_revision,
    streak,
    chance_broken: if on_revision.passes == 0 {
      rates.chance_broken(background, streak, policy)
    } else {
      0.0
    },
    background,
    flaky_revisions,
  }
}

// Removes the stretch of revisions without a pass that includes `at`, and counts its failures.
fn remove_streak(edit timeline: List<Tally>, at: Size) -> Streak {
  require at < timeline.size
  claim result.here == (old timeline)[at].failures
  claim result.here + result.nearby <= (old timeline).sum(tally => tally.failures)
  claim if result.nearby > 0 {
    any i, tally in old timeline { i != at and tally.passes == 0 and tally.failures > 0 }
  }

  var start = at, end = at + 1
  while start > 0 and timeline[start - 1].passes == 0 { start -= 1 }
  while end < timeline.size and timeline[end].passes == 0 { end += 1 }
  here = timeline[at].failures
  streak = Streak { here, nearby: timeline[start..end].sum(tally => tally.failures) - here }
  timeline.remove_range(start, end)
  streak
}

// `in_outages` is what was left out of the evidence. A pass there settles nothing, but rules out
// that the test is broken.
pub fn verdict_of(evidence: Evidence, in_outages: InOutages, policy: Policy) -> Verdict {
  on_revision = evidence.on_revision
  if on_revision.has_flipped() { return :flaky }
  if on_revision.passes > 0 { return :passing }
  if on_revision.failures == 0 and in_outages.results == 0 { return :not_run }
  if looks_broken(evidence, policy) and not in_outages.has_pass { :broken } else { :undecided }
}

// Whether the test would be broken, going only by the results that count.
pub fn looks_broken(evidence: Evidence, policy: Policy) -> Bool {
  evidence.on_revision.passes == 0
    and evidence.on_revision.failures > 0
    and rates.is_breakage(evidence.background, evidence.streak, policy)
}

// Gives a caller the verdict from a finding's `evidence`, `discounted` and `has_discounted_pass`.
pub fn Evidence.verdict(
  self,
  discounted: Size,
  policy: Policy,
  has_discounted_pass: Bool = false,
) -> Verdict {
  verdict_of(self, InOutages { results: discounted, has_pass: has_discounted_pass }, policy)
}
