// Weighs one test's results, and gives its verdict.
import ./results { Tally, TestResult, tally_by_revision }

// What a test did on the revision that's being triaged. The most urgent case is first.
pub type Verdict =
  | undecided  // It hasn't passed, and there's too little to say why.
  | flaky      // It both passed and failed.
  | passing
  | not_run  // It only has results on other revisions.

// What a verdict rests on.
pub data Evidence {
  // The test's results on the revision that's being triaged.
  on_revision: Tally,
  // The revisions on which it both passed and failed, oldest first.
  flaky_revisions: List<Text>,
}

// Gathers the evidence from one test's results, which are at these positions in the history.
pub fn gather(history: [TestResult], positions: [Size], revision: Str) -> Evidence {
  tallies = tally_by_revision(history, positions)
  Evidence {
    on_revision: tallies.get(revision) else Tally {},
    flaky_revisions: tallies.filter((_, tally) => tally.has_flipped()).keys(),
  }
}

pub fn Evidence.verdict(self) -> Verdict {
  if @on_revision.has_flipped() { return :flaky }
  if @on_revision.passes > 0 { return :passing }
  if @on_revision.failures > 0 { :undecided } else { :not_run }
}
