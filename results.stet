// What a team's CI has recorded, and how it's counted.

pub type Outcome = passed | failed

// One run of one test. A retry is a result of its own. Names are compared exactly.
pub data TestResult { test: Text, revision: Text, machine: Text, outcome: Outcome }

pub data Tally { passes: Size = 0, failures: Size = 0 }

pub fn Tally.add(edit self, outcome: Outcome) {
  match outcome {
    :passed => @passes += 1
    :failed => @failures += 1
  }
}

// Whether the same code gave both outcomes, if this is the tally of one test on one revision.
pub fn Tally.has_flipped(self) -> Bool { @passes > 0 and @failures > 0 }

// Tallies the results at these positions in the history. Revisions are in order of first
// appearance.
pub fn tally_by_revision(history: [TestResult], positions: [Size]) -> Map<Text, Tally> {
  claim every revision: Text {
    is_tally_of(result.get(revision) else Tally {}, history, positions, revision)
  }

  var tallies = Map<Text, Tally>()
  for at in positions {
    tallies.get_or_insert(history[at].revision, Tally {}).add(history[at].outcome)
  }

  tallies
}

pub spec fn is_tally_of(
  tally: Tally,
  history: [TestResult],
  positions: [Size],
  revision: Str,
) -> Bool {
  tally.passes == positions.count(at => is_result(history, at, revision, :passed))
    and tally.failures == positions.count(at => is_result(history, at, revision, :failed))
}

spec fn is_result(history: [TestResult], at: Int, revision: Str, outcome: Outcome) -> Bool {
  history.get(at) is some(run) and run.revision == revision and run.outcome == outcome
}

pub spec fn flipped_on(history: [TestResult], positions: [Size], revision: Str) -> Bool {
  (any at in positions { is_result(history, at, revision, :passed) })
    and any at in positions { is_result(history, at, revision, :failed) }
}
