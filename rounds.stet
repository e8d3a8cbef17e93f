// Splits a history into the rounds by which its machines are judged.
part proofs/rounds

import ./policy { Policy, is_nearly_all }
import ./results { TestResult }
import ./rules/round_rules {
  are_positions_in_order, at_attempt, attempt_in, batch_of, comes_after_cut, cut_of, failures_in,
  is_in_job, is_round, part_of, round_of, runs_of, tests_in,
}

// What the results of one job have in common. A machine's results with no job on one revision are
// grouped in the same way, under the empty name.
pub data Job { name: Str, machine: Str, revision: Str }

// One job's first attempt at each test, or its second attempt at each, and so on. Attempts are kept
// apart so that a healthy one doesn't dilute a bad one of the same tests.
pub data Round {
  machine: Str,
  revision: Str,
  job: Str,
  // A job that went bad partway is cut in two, and each part has its own rounds.
  is_after_cut: Bool,
  // Where its results are in the history. Each is of a different test.
  positions: List<Size> = [],
  failures: Size = 0,
}

// Puts each result in one round. The rounds are in order of their first results.
pub fn split(history: [TestResult], policy: Policy) -> List<Round> {
  claim every round in result { round.is_of(history, policy) }
  claim every at in 0..history.size {
    any round in result { round.positions.has(at) }
  }

  var all = List<Round>()
  batches = batches_of(history)
  for job, batch in batches {
    invariant every at, run in history {
      _rest.has(job_of(run)) or any round in all { round.positions.has(at) }
    }

    all.append(split_job(history, job, batch, policy))
  }

  all.sort_by_int(round => round.positions[0])
  all
}

pub fn job_of(run: TestResult) -> Job {
  claim result.name == run.job and result.machine == run.machine and result.revision == run.revision

  Job { name: run.job, machine: run.machine, revision: run.revision }
}

fn batches_of(history: [TestResult]) -> Map<Job, List<Size>> {
  claim every job, batch in result { batch == batch_of(history, job) }
  claim every run in history { result.has(job_of(run)) }

  var batches = Map<Job, List<Size>>()
  for at, run in history {
    invariant every job: Job { (batches.get(job) else []) == batch_of(history[..at], job) }

    batches.get_or_insert(job_of(run), []).push(at)
  }

  batches
}

// Returns a job's rounds, or those of its two parts if it's cut.
fn split_job(history: [TestResult], job: Job, batch: [Size], policy: Policy) -> List<Round> {
  proved require batch == batch_of(history, job)
  claim every round in result { round.is_of(history, policy) }
  claim every at in batch {
    any round in result { round.positions.has(at) }
  }

  whole = split_by_attempt(history, job, batch, is_after_cut: false)
  cut = find_cut(history, job, batch, whole[0], policy)
  if cut == batch.size {
    proof attempts_are_rounds(whole, history, job, false, policy)
    return whole
  }

  before = split_by_attempt(history, job, batch[..cut], is_after_cut: false)
  after = split_by_attempt(history, job, batch[cut..], is_after_cut: true)
  proof attempts_are_rounds(before, history, job, false, policy)
  proof attempts_are_rounds(after, history, job, true, policy)
  before + after
}

// Returns how many of a job's results come before its cut. That's all of them if it isn't cut.
fn find_cut(history: [TestResult], job: Job, batch: [Size], first: Round, policy: Policy) -> Size {
  proved require batch == batch_of(history, job)
  proved require first.positions == at_attempt(history, batch, 0)
  proved require first.failures == failures_in(history, first.positions)
  claim result == cut_of(history, job, policy)

  if job.name.is_empty() or is_nearly_all(first.failures, first.positions.size, policy) {
    return batch.size
  }

  last_pass = batch.find_last_where(at => history[at].outcome is :passed)
    else panic("a round that mostly worked has a pass")
  var failed = Set<Str>()
  ending = batch[last_pass + 1..]
  for i, at in ending {
    invariant every name: Str {
      failed.has(name) == (runs_of(history, ending[..i], name) > 0)
    }

    invariant failed.size == tests_in(history, ending[..i])

    failed.add(history[at].test)
  }

  if failed.size >= max(policy.cut_tests, policy.outage_tests) { last_pass + 1 } else { batch.size }
}

// Returns the first attempts among these results, then the second attempts, and so on.
fn split_by_attempt(
  history: [TestResult],
  job: Job,
  batch: [Size],
  is_after_cut: Bool,
) -> List<Round> {
  proved require are_positions_in_order(batch, history)
  claim are_attempts(result, history, job, batch, batch.size, is_after_cut)

  Job { name, machine, revision } = job
  var rounds = List<Round>(), attempts = Map<Str, Size>()
  for i, at in batch {
    invariant every test_name: Str {
      (attempts.get(test_name) else 0) == runs_of(history, batch[..i], test_name)
    }

    invariant every test_name: Str { (attempts.get(test_name) else 0) <= rounds.size }
    invariant are_attempts(rounds, history, job, batch, i, is_after_cut)

    proof attempt_at_index(history, batch, i)
    edit attempt = attempts.get_or_insert(history[at].test, 0)
    prove attempt == attempt_in(history, batch, at)
    if attempt == rounds.size {
      rounds.push(Round { machine, revision, job: name, is_after_cut })
    }

    rounds[attempt].positions.push(at)
    if history[at].outcome is :failed { rounds[attempt].failures += 1 }
    attempt += 1
  }

  rounds
}
