// What a team's CI has recorded, and how it's counted.
import ./rules/run_rules { is_tally_of }

pub type Outcome = passed | failed

// One run of one test. A retry is a result of its own. Names are compared exactly.
pub data TestResult {
  test: Text,
  revision: Text,
  machine: Text,
  outcome: Outcome,
  // The name of the CI job that it came from. An empty name means none.
  job: Text = "",
}

// A result that counts. A test is judged from a list of these, and never sees the history, so a
// result that was left out can't reach its finding.
pub data Run { revision: Str, outcome: Outcome }

pub data Tally { passes: Size = 0, failures: Size = 0 }

pub fn Tally.add(edit self, outcome: Outcome) {
  match outcome {
    :passed => @passes += 1
    :failed => @failures += 1
  }
}

// Whether the same code gave both outcomes, if this is the tally of one test on one revision.
pub fn Tally.has_flipped(self) -> Bool { @passes > 0 and @failures > 0 }

// What one test did on one revision in outages. None of it counts, but a pass keeps the test from
// being called broken, and a suspected failure can keep it out of quarantine.
pub data InOutages {
  results: Size = 0,
  has_pass: Bool = false,
  // Whether it failed in an outage that may yet be the revision's fault.
  has_suspected_failure: Bool = false,
}

pub fn InOutages.add(edit self, outcome: Outcome, is_suspected: Bool) {
  @results += 1
  match outcome {
    :passed => @has_pass = true
    :failed => if is_suspected { @has_suspected_failure = true }
  }
}

// Tallies one test's runs. Revisions are in order of first appearance.
pub fn tally_by_revision(runs: [Run]) -> Map<Text, Tally> {
  claim every revision: Text {
    is_tally_of(result.get(revision) else Tally {}, runs, revision)
  }

  claim every revision, tally in result { is_tally_of(tally, runs, revision) }
  claim result.values().sum(tally => tally.failures) == runs.count(run => run.outcome is :failed)

  var tallies = Map<Text, Tally>()
  for run in runs {
    tallies.get_or_insert(run.revision, Tally {}).add(run.outcome)
  }

  tallies
}

// The revisions that have both a pass and a failure, in the order of their tallies.
pub fn flipped_revisions(tallies: Map<Text, Tally>) -> List<Text> {
  claim result.all_distinct(revision => revision)
  claim every revision: Text {
    result.has(revision)
      == (tallies.get(revision) is some(tally) and tally.passes > 0 and tally.failures > 0)
  }

  tallies.filter((_, tally) => tally.has_flipped()).keys()
}
