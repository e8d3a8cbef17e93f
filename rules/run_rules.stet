// The words in which the rules about one test's runs are claimed. None of this is compiled.
import ../results { Outcome, Run, Tally }

pub spec fn is_tally_of(tally: Tally, runs: [Run], revision: Str) -> Bool {
  tally.passes == runs.count(run => run.revision == revision and run.outcome is :passed)
    and tally.failures == runs.count(run => run.revision == revision and run.outcome is :failed)
}

pub spec fn has_run(runs: [Run], revision: Str, outcome: Outcome) -> Bool {
  any run in runs { run.revision == revision and run.outcome == outcome }
}

pub spec fn flipped_on(runs: [Run], revision: Str) -> Bool {
  has_run(runs, revision, :passed) and has_run(runs, revision, :failed)
}

// Whether there's another revision on which the test failed and never passed.
pub spec fn only_failed_elsewhere(runs: [Run], revision: Str) -> Bool {
  any run in runs {
    run.revision != revision and not has_run(runs, run.revision, :passed)
  }
}

// Whether these are just the revisions on which the test both passed and failed, each once.
pub spec fn lists_each_flip(revisions: [Text], runs: [Run]) -> Bool {
  revisions.all_distinct(revision => revision)
    and every revision: Text { revisions.has(revision) == flipped_on(runs, revision) }
}

// Whether the test has passed exactly this many times since it last failed.
pub spec fn ends_with_passes(runs: [Run], count: Int) -> Bool {
  0 <= count <= runs.size
    and (every at in runs.size - count..runs.size { runs[at].outcome is :passed })
    and (count == runs.size or runs[runs.size - count - 1].outcome is :failed)
}
