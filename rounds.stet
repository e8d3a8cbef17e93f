// Splits a history into the rounds by which its machines are judged.
import ./results { TestResult }

// What the results of one job have in common. A machine's results with no job on one revision are
// grouped in the same way, under the empty name.
pub data Job { name: Str, machine: Str, revision: Str }

// One job's first attempt at each test, or its second attempt at each, and so on. Attempts are kept
// apart so that a healthy one doesn't dilute a bad one of the same tests.
pub data Round {
  machine: Str,
  revision: Str,
  job: Str,
  // Where its results are in the history. Each is of a different test.
  positions: List<Size> = [],
  failures: Size = 0,
}

// Puts each result in one round. The rounds are in order of their first results.
pub fn split(history: [TestResult]) -> List<Round> {
  claim every round in result { round.is_of(history) }
  claim every at in 0..history.size {
    any round in result { round.positions.has(at) }
  }

  var all = List<Round>()
  batches = batches_of(history)
  for job, batch in batches {
    invariant every at, run in history {
      _rest.has(job_of(run)) or any round in all { round.positions.has(at) }
    }

    all.append(split_batch(history, job, batch))
  }

  all.sort_by_int(round => round.positions[0])
  all
}

fn job_of(run: TestResult) -> Job {
  claim result.name == run.job and result.machine == run.machine and result.revision == run.revision

  Job { name: run.job, machine: run.machine, revision: run.revision }
}

fn batches_of(history: [TestResult]) -> Map<Job, List<Size>> {
  claim every job, batch in result { batch == batch_of(history, job) }
  claim every run in history { result.has(job_of(run)) }

  var batches = Map<Job, List<Size>>()
  for at, run in history {
    invariant every job: Job { (batches.get(job) else []) == batch_of(history[..at], job) }

    batches.get_or_insert(job_of(run), []).push(at)
  }

  batches
}

fn split_batch(history: [TestResult], job: Job, batch: [Size]) -> List<Round> {
  proved require batch == batch_of(history, job)
  claim every round in result { round.is_of(history) }
  claim every at in batch {
    any round in result { round.positions.has(at) }
  }

  var rounds = List<Round>(), attempts = Map<Str, Size>()
  for i, at in batch {
    invariant every name: Str {
      (attempts.get(name) else 0) == runs_of(history, batch[..i], name)
    }

    invariant every name: Str { (attempts.get(name) else 0) <= rounds.size }
    invariant every earlier in batch[..i] { attempt_of(history, earlier) < rounds.size }
    invariant every attempt, round in rounds {
      round.machine == job.machine
        and round.revision == job.revision
        and round.job == job.name
        and round.positions.size > 0
        and round.positions == at_attempt(history, batch[..i], attempt)
        and round.failures == failures_in(history, round.positions)
    }

    proof attempt_in_batch(history, job, i)
    edit attempt = attempts.get_or_insert(history[at].test, 0)
    prove attempt == attempt_of(history, at)
    if attempt == rounds.size {
      rounds.push(Round { machine: job.machine, revision: job.revision, job: job.name })
    }

    rounds[attempt].positions.push(at)
    if history[at].outcome is :failed { rounds[attempt].failures += 1 }
    attempt += 1
  }

  rounds
}

spec fn is_in_job(run: TestResult, job: Job) -> Bool {
  run.job == job.name and run.machine == job.machine and run.revision == job.revision
}

// The positions of one job's results.
spec fn batch_of(history: [TestResult], job: Job) -> [Size] {
  claim result.size <= history.size
  claim every at in result { at < history.size and is_in_job(history[at], job) }

  claim every at, run in history { not is_in_job(run, job) or result.has(at) }

  last = history.last() else return []
  at = history.size - 1
  earlier = batch_of(history[..at], job)
  if is_in_job(last, job) { earlier + [at] } else { earlier }
}

// How many times this result's job had already run its test.
spec fn attempt_of(history: [TestResult], at: Int) -> Int {
  opaque

  run = history.get(at) else return 0
  history[..at].count(earlier => { is_in_job(earlier, job_of(run)) and earlier.test == run.test })
}

spec fn at_attempt(history: [TestResult], positions: [Size], attempt: Int) -> [Size] {
  positions.filter(at => attempt_of(history, at) == attempt)
}

// The positions of all the results that share a round with this one.
pub spec fn round_of(history: [TestResult], at: Int) -> [Size] {
  run = history.get(at) else return []
  at_attempt(history, batch_of(history, job_of(run)), attempt_of(history, at))
}

pub spec fn failures_in(history: [TestResult], positions: [Size]) -> Int {
  positions.count(at => history.get(at) is some(run) and run.outcome is :failed)
}

// Whether these positions are the whole of one round, with this job and these failures.
pub spec fn is_round(history: [TestResult], job: Job, positions: [Size], failures: Int) -> Bool {
  opaque

  positions.size > 0 and failures == failures_in(history, positions) and every at in positions {
    at < history.size and is_in_job(history[at], job) and round_of(history, at) == positions
  }
}

pub spec fn Round.is_of(self, history: [TestResult]) -> Bool {
  is_round(
    history,
    Job { name: @job, machine: @machine, revision: @revision },
    @positions,
    @failures,
  )
}

spec fn runs_of(history: [TestResult], positions: [Size], name: Str) -> Int {
  positions.count(at => history.get(at) is some(run) and run.test == name)
}

proof fn batch_has_each_attempt(history: [TestResult], end: Int, job: Job, name: Str) {
  require 0 <= end <= history.size
  claim runs_of(history, batch_of(history[..end], job), name)
    == history[..end].count(run => is_in_job(run, job) and run.test == name)

  if end > 0 { batch_has_each_attempt(history, end - 1, job, name) }
}

proof fn start_of_batch(history: [TestResult], job: Job, i: Int) {
  spec batch = batch_of(history, job)

  require 0 <= i < batch.size

  claim batch[..i] == batch_of(history[..batch[i]], job)

  earlier = history[..history.size - 1]
  if i < batch_of(earlier, job).size { start_of_batch(earlier, job, i) }
}

proof fn attempt_in_batch(history: [TestResult], job: Job, i: Int) {
  spec batch = batch_of(history, job)

  require 0 <= i < batch.size

  claim attempt_of(history, batch[i]) == runs_of(history, batch[..i], history[batch[i]].test)

  start_of_batch(history, job, i)
  batch_has_each_attempt(history, batch[i], job, history[batch[i]].test)
}
