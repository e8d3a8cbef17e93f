type Name = a | b

test "a result's round is its attempt" (runs: List<(Name, Name, Name, Bool)>) {
  history = runs.map(((name, revision, machine, has_passed)) => TestResult {
    test: name.name,
    revision: revision.name,
    machine: machine.name,
    outcome: if has_passed { :passed } else { :failed },
  })

  // Two results share a round exactly when they have the same key.
  keys = List.filled_by(runs.size, at => {
    (name, revision, machine, _) = runs[at]
    (revision, machine, runs[..at].count(run => (run.0, run.1, run.2) == (name, revision, machine)))
  })

  expected = List.filled_by(runs.size, at => Size(at)).group_by(at => keys[at]).values()

  // These results name no job, so no policy cuts them.
  rounds = split(history, Policy { outage_tests: 1, cut_tests: 1 })
  expect rounds.map(round => round.positions) == expected
  expect rounds.all(round => round.failures == round.positions.count(at => not runs[at].3))
}
