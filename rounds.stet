// Recovers the CI jobs behind a history, whose results don't say which job they came from.
import ./results { TestResult }

// One machine's first attempt at each test on one revision, or its second attempt at each, and so
// on. Attempts are kept apart so that a healthy job doesn't dilute a bad one of the same tests.
// Jobs of different tests can't be told apart, and share a round.
pub data Round {
  machine: Str,
  revision: Str,
  // Where its results are in the history. Each is of a different test.
  positions: List<Size> = [],
  failures: Size = 0,
}

// Puts each result in one round. The rounds are in order of their first results.
pub fn split(history: [TestResult]) -> List<Round> {
  claim every round in result { round.is_of(history) }
  claim every at in 0..history.size {
    any round in result { round.positions.has(at) }
  }

  var all = List<Round>()
  batches = batches_of(history)
  for key, batch in batches {
    invariant every at, run in history {
      _rest.has((run.machine[..], run.revision[..])) or any round in all { round.positions.has(at) }
    }

    (machine, revision) = key
    all.append(split_batch(history, machine, revision, batch))
  }

  all.sort_by_int(round => round.positions[0])
  all
}

fn batches_of(history: [TestResult]) -> Map<(Str, Str), List<Size>> {
  claim every key, batch in result { batch == batch_of(history, key.0, key.1) }
  claim every run in history { result.has((run.machine[..], run.revision[..])) }

  var batches = Map<(Str, Str), List<Size>>()
  for at, run in history {
    invariant every key: (Str, Str) {
      (batches.get(key) else []) == batch_of(history[..at], key.0, key.1)
    }

    batches.get_or_insert((run.machine[..], run.revision[..]), []).push(at)
  }

  batches
}

fn split_batch(history: [TestResult], machine: Str, revision: Str, batch: [Size]) -> List<Round> {
  proved require batch == batch_of(history, machine, revision)
  claim every round in result { round.is_of(history) }
  claim every at in batch {
    any round in result { round.positions.has(at) }
  }

  var rounds = List<Round>(), attempts = Map<Str, Size>()
  for i, at in batch {
    invariant every name: Str {
      (attempts.get(name) else 0) == runs_of(history, batch[..i], name)
    }

    invariant every name: Str { (attempts.get(name) else 0) <= rounds.size }
    invariant every earlier in batch[..i] { attempt_of(history, earlier) < rounds.size }
    invariant every attempt, round in rounds {
      round.machine == machine
        and round.revision == revision
        and round.positions.size > 0
        and round.positions == at_attempt(history, batch[..i], attempt)
        and round.failures == failures_in(history, round.positions)
    }

    proof attempt_in_batch(history, machine, revision, i)
    edit attempt = attempts.get_or_insert(history[at].test, 0)
    prove attempt == attempt_of(history, at)
    if attempt == rounds.size { rounds.push(Round { machine, revision }) }
    rounds[attempt].positions.push(at)
    if history[at].outcome is :failed { rounds[attempt].failures += 1 }
    attempt += 1
  }

  rounds
}

// The positions of one machine's results on one revision.
spec fn batch_of(history: [TestResult], machine: Str, revision: Str) -> [Size] {
  claim result.size <= history.size
  claim every at in result {
    at < history.size and history[at].machine == machine and history[at].revision == revision
  }

  claim every at, run in history {
    run.machine != machine or run.revision != revision or result.has(at)
  }

  last = history.last() else return []
  at = history.size - 1
  earlier = batch_of(history[..at], machine, revision)
  if last.machine == machine and last.revision == revision { earlier + [at] } else { earlier }
}

// How many times this result's machine had already run its test on its revision.
spec fn attempt_of(history: [TestResult], at: Int) -> Int {
  opaque

  run = history.get(at) else return 0
  history[..at].count(earlier => {
    earlier.machine == run.machine and earlier.revision == run.revision and earlier.test == run.test
  })
}

spec fn at_attempt(history: [TestResult], positions: [Size], attempt: Int) -> [Size] {
  positions.filter(at => attempt_of(history, at) == attempt)
}

// The positions of all the results that share a round with this one.
pub spec fn round_of(history: [TestResult], at: Int) -> [Size] {
  run = history.get(at) else return []
  at_attempt(history, batch_of(history, run.machine, run.revision), attempt_of(history, at))
}

pub spec fn failures_in(history: [TestResult], positions: [Size]) -> Int {
  positions.count(at => history.get(at) is some(run) and run.outcome is :failed)
}

// Whether these positions are the whole of one round, with this machine, revision and failures.
pub spec fn is_round(
  history: [TestResult],
  machine: Str,
  revision: Str,
  positions: [Size],
  failures: Int,
) -> Bool {
  opaque

  positions.size > 0 and failures == failures_in(history, positions) and every at in positions {
    at < history.size
      and history[at].machine == machine
      and history[at].revision == revision
      and round_of(history, at) == positions
  }
}

pub spec fn Round.is_of(self, history: [TestResult]) -> Bool {
  is_round(history, @machine, @revision, @positions, @failures)
}

spec fn runs_of(history: [TestResult], positions: [Size], name: Str) -> Int {
  positions.count(at => history.get(at) is some(run) and run.test == name)
}

proof fn batch_has_each_attempt(
  history: [TestResult],
  end: Int,
  machine: Str,
  revision: Str,
  name: Str,
) {
  require 0 <= end <= history.size
  claim runs_of(history, batch_of(history[..end], machine, revision), name) == history[..end].count(
    run => run.machine == machine and run.revision == revision and run.test == name
  )

  if end > 0 {
    batch_has_each_attempt(history, end - 1, machine, revision, name)
  }
}

proof fn start_of_batch(history: [TestResult], machine: Str, revision: Str, i: Int) {
  spec batch = batch_of(history, machine, revision)

  require 0 <= i < batch.size

  claim batch[..i] == batch_of(history[..batch[i]], machine, revision)

  earlier = history[..history.size - 1]
  if i < batch_of(earlier, machine, revision).size { start_of_batch(earlier, machine, revision, i) }
}

proof fn attempt_in_batch(history: [TestResult], machine: Str, revision: Str, i: Int) {
  spec batch = batch_of(history, machine, revision)

  require 0 <= i < batch.size

  claim attempt_of(history, batch[i]) == runs_of(history, batch[..i], history[batch[i]].test)

  start_of_batch(history, machine, revision, i)
  batch_has_each_attempt(history, batch[i], machine, revision, history[batch[i]].test)
}
