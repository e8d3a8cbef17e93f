// Recovers the CI jobs behind a history, whose results don't say which job they came from.
import ./results { TestResult }

// One machine's first attempt at each test on one revision, or its second attempt at each, and so
// on. Attempts are kept apart so that a healthy job can't dilute a bad one on the same machine.
pub data Round {
  machine: Str,
  revision: Str,
  // Where its results are in the history. Each is of a different test.
  positions: List<Size> = [],
  failures: Size = 0,
}

// Puts each result in one round. The rounds are in order of their first results.
pub fn split(history: [TestResult]) -> List<Round> {
  var batches = Map<(Str, Str), List<Size>>()
  for at, run in history {
    batches.get_or_insert((run.machine[..], run.revision[..]), []).push(at)
  }

  var all = List<Round>()
  for (machine, revision), positions in batches {
    var rounds = List<Round>(), attempts = Map<Str, Size>()
    for at in positions {
      edit attempt = attempts.get_or_insert(history[at].test, 0)
      if attempt == rounds.size { rounds.push(Round { machine, revision }) }
      rounds[attempt].positions.push(at)
      if history[at].outcome is :failed { rounds[attempt].failures += 1 }
      attempt += 1
    }

    all.append(rounds)
  }

  all.sort_by_int(round => round.positions[0])
  all
}
