// Splits a history into the rounds by which its machines are judged.
part proofs/cuts

import ./outage_rules
import ./policy { Policy, is_nearly_all }
import ./results { TestResult }

// What the results of one job have in common. A machine's results with no job on one revision are
// grouped in the same way, under the empty name.
pub data Job { name: Str, machine: Str, revision: Str }

// One job's first attempt at each test, or its second attempt at each, and so on. Attempts are kept
// apart so that a healthy one doesn't dilute a bad one of the same tests.
pub data Round {
  machine: Str,
  revision: Str,
  job: Str,
  // A job that went bad partway is cut in two, and each part has its own rounds.
  is_after_cut: Bool,
  // Where its results are in the history. Each is of a different test.
  positions: List<Size> = [],
  failures: Size = 0,
}

// Puts each result in one round. The rounds are in order of their first results.
pub fn split(history: [TestResult], policy: Policy) -> List<Round> {
  claim every round in result { round.is_of(history, policy) }
  claim every at in 0..history.size {
    any round in result { round.positions.has(at) }
  }

  var all = List<Round>()
  batches = batches_of(history)
  for job, batch in batches {
    invariant every at, run in history {
      _rest.has(job_of(run)) or any round in all { round.positions.has(at) }
    }

    all.append(split_job(history, job, batch, policy))
  }

  all.sort_by_int(round => round.positions[0])
  all
}

fn job_of(run: TestResult) -> Job {
  claim result.name == run.job and result.machine == run.machine and result.revision == run.revision

  Job { name: run.job, machine: run.machine, revision: run.revision }
}

fn batches_of(history: [TestResult]) -> Map<Job, List<Size>> {
  claim every job, batch in result { batch == batch_of(history, job) }
  claim every run in history { result.has(job_of(run)) }

  var batches = Map<Job, List<Size>>()
  for at, run in history {
    invariant every job: Job { (batches.get(job) else []) == batch_of(history[..at], job) }

    batches.get_or_insert(job_of(run), []).push(at)
  }

  batches
}

// Returns a job's rounds, or those of its two parts if it's cut.
fn split_job(history: [TestResult], job: Job, batch: [Size], policy: Policy) -> List<Round> {
  proved require batch == batch_of(history, job)
  claim every round in result { round.is_of(history, policy) }
  claim every at in batch {
    any round in result { round.positions.has(at) }
  }

  whole = split_by_attempt(history, job, batch, is_after_cut: false)
  cut = find_cut(history, job, batch, whole[0], policy)
  if cut == batch.size {
    proof attempts_are_rounds(whole, history, job, false, policy)
    return whole
  }

  before = split_by_attempt(history, job, batch[..cut], is_after_cut: false)
  after = split_by_attempt(history, job, batch[cut..], is_after_cut: true)
  proof attempts_are_rounds(before, history, job, false, policy)
  proof attempts_are_rounds(after, history, job, true, policy)
  before + after
}

// Returns how many of a job's results come before its cut. That's all of them if it isn't cut.
fn find_cut(history: [TestResult], job: Job, batch: [Size], first: Round, policy: Policy) -> Size {
  proved require batch == batch_of(history, job)
  proved require first.positions == at_attempt(history, batch, 0)
  proved require first.failures == failures_in(history, first.positions)
  claim result == cut_of(history, job, policy)

  if job.name.is_empty() or is_nearly_all(first.failures, first.positions.size, policy) {
    return batch.size
  }

  last_pass = batch.find_last_where(at => history[at].outcome is :passed)
    else panic("a round that mostly worked has a pass")
  var failed = Set<Str>()
  ending = batch[last_pass + 1..]
  for i, at in ending {
    invariant every name: Str {
      failed.has(name) == (runs_of(history, ending[..i], name) > 0)
    }

    invariant failed.size == tests_in(history, ending[..i])

    failed.add(history[at].test)
  }

  if failed.size >= max(policy.cut_tests, policy.outage_tests) { last_pass + 1 } else { batch.size }
}

// Returns the first attempts among these results, then the second attempts, and so on.
fn split_by_attempt(
  history: [TestResult],
  job: Job,
  batch: [Size],
  is_after_cut: Bool,
) -> List<Round> {
  proved require are_in_order(batch, history)
  claim are_attempts(result, history, job, batch, batch.size, is_after_cut)

  Job { name, machine, revision } = job
  var rounds = List<Round>(), attempts = Map<Str, Size>()
  for i, at in batch {
    invariant every test_name: Str {
      (attempts.get(test_name) else 0) == runs_of(history, batch[..i], test_name)
    }

    invariant every test_name: Str { (attempts.get(test_name) else 0) <= rounds.size }
    invariant are_attempts(rounds, history, job, batch, i, is_after_cut)

    proof attempt_at_index(history, batch, i)
    edit attempt = attempts.get_or_insert(history[at].test, 0)
    prove attempt == attempt_in(history, batch, at)
    if attempt == rounds.size {
      rounds.push(Round { machine, revision, job: name, is_after_cut })
    }

    rounds[attempt].positions.push(at)
    if history[at].outcome is :failed { rounds[attempt].failures += 1 }
    attempt += 1
  }

  rounds
}

spec fn is_in_job(run: TestResult, job: Job) -> Bool {
  run.job == job.name and run.machine == job.machine and run.revision == job.revision
}

// The positions of one job's results.
spec fn batch_of(history: [TestResult], job: Job) -> [Size] {
  claim result.size <= history.size and are_in_order(result, history)
  claim every at in result { at < history.size and is_in_job(history[at], job) }

  claim every at, run in history { not is_in_job(run, job) or result.has(at) }

  last = history.last() else return []
  at = history.size - 1
  earlier = batch_of(history[..at], job)
  if is_in_job(last, job) { earlier + [at] } else { earlier }
}

// How many times this result's test had already run among these positions.
spec fn attempt_in(history: [TestResult], positions: [Size], at: Int) -> Int {
  opaque

  run = history.get(at) else return 0
  runs_of(history, positions.filter(earlier => earlier < at), run.test)
}

spec fn at_attempt(history: [TestResult], positions: [Size], attempt: Int) -> [Size] {
  positions.filter(at => attempt_in(history, positions, at) == attempt)
}

// How many different tests ran at these positions.
spec fn tests_in(history: [TestResult], positions: [Size]) -> Int {
  last = positions.last() else return 0
  earlier = positions[..positions.size - 1]
  tests_in(history, earlier)
    + Int(history.get(last) is some(run) and runs_of(history, earlier, run.test) == 0)
}

// How many of a job's results come before its cut. That's all of them if it isn't cut.
spec fn cut_of(history: [TestResult], job: Job, policy: Policy) -> Int {
  opaque

  claim 0 <= result <= batch_of(history, job).size

  batch = batch_of(history, job)
  last_pass = batch.find_last_where(at => history[at].outcome is :passed) else return batch.size
  first = at_attempt(history, batch, 0)
  tests_after = tests_in(history, batch[last_pass + 1..])
  is_cut = job.name != ""
    and not outage_rules.is_nearly_all(failures_in(history, first), first.size, policy)
    and tests_after >= policy.cut_tests
    and tests_after >= policy.outage_tests
  if is_cut { last_pass + 1 } else { batch.size }
}

// The positions of a job's results on one side of its cut.
spec fn part_of(history: [TestResult], job: Job, is_after_cut: Bool, policy: Policy) -> [Size] {
  batch = batch_of(history, job)
  cut = cut_of(history, job, policy)
  if is_after_cut { batch[cut..] } else { batch[..cut] }
}

spec fn comes_after_cut(history: [TestResult], at: Int, policy: Policy) -> Bool {
  history.get(at) is some(run) and part_of(history, job_of(run), true, policy).has(at)
}

// The positions of all the results that share a round with this one.
pub spec fn round_of(history: [TestResult], at: Int, policy: Policy) -> [Size] {
  opaque

  run = history.get(at) else return []
  positions = part_of(history, job_of(run), comes_after_cut(history, at, policy), policy)
  at_attempt(history, positions, attempt_in(history, positions, at))
}

pub spec fn failures_in(history: [TestResult], positions: [Size]) -> Int {
  positions.count(at => history.get(at) is some(run) and run.outcome is :failed)
}

// Whether these positions are the whole of one round, on this side of this job's cut, with these
// failures.
pub spec fn is_round(
  history: [TestResult],
  job: Job,
  is_after_cut: Bool,
  positions: [Size],
  failures: Int,
  policy: Policy,
) -> Bool {
  opaque

  positions.size > 0 and failures == failures_in(history, positions) and every at in positions {
    at < history.size
      and is_in_job(history[at], job)
      and comes_after_cut(history, at, policy) == is_after_cut
      and round_of(history, at, policy) == positions
  }
}

pub spec fn Round.is_of(self, history: [TestResult], policy: Policy) -> Bool {
  job = Job { name: @job, machine: @machine, revision: @revision }
  is_round(history, job, @is_after_cut, @positions, @failures, policy)
}

spec fn runs_of(history: [TestResult], positions: [Size], name: Str) -> Int {
  positions.count(at => history.get(at) is some(run) and run.test == name)
}

spec fn are_in_order(positions: [Size], history: [TestResult]) -> Bool {
  every i, at in positions {
    at < history.size and every j in 0..i { positions[j] < at }
  }
}

// Whether these rounds hold the first `end` results of a batch, with one round for each attempt.
spec fn are_attempts(
  rounds: [Round],
  history: [TestResult],
  job: Job,
  batch: [Size],
  end: Int,
  is_after_cut: Bool,
) -> Bool {
  0 <= end <= batch.size
    and (every at in batch[..end] { 0 <= attempt_in(history, batch, at) < rounds.size })
    and every attempt, round in rounds {
      round.machine == job.machine
        and round.revision == job.revision
        and round.job == job.name
        and round.is_after_cut == is_after_cut
        and round.positions.size > 0
        and round.positions == batch[..end].filter(at => attempt_in(history, batch, at) == attempt)
        and round.failures == failures_in(history, round.positions)
    }
}

proof fn attempt_at_index(history: [TestResult], batch: [Size], i: Int) {
  require are_in_order(batch, history) and 0 <= i < batch.size
  claim attempt_in(history, batch, batch[i]) == runs_of(history, batch[..i], history[batch[i]].test)

  at = batch[i]
  filter_all(batch[..i], earlier => earlier < at)
}

// The attempts on one side of a job's cut are rounds of the history.
proof fn attempts_are_rounds(
  rounds: [Round],
  history: [TestResult],
  job: Job,
  is_after_cut: Bool,
  policy: Policy,
) {
  spec positions = part_of(history, job, is_after_cut, policy)

  require are_attempts(rounds, history, job, positions, positions.size, is_after_cut)

  claim every round in rounds { round.is_of(history, policy) }
  claim every at in positions {
    any round in rounds { round.positions.has(at) }
  }

  prove every at in positions {
    at < history.size and is_in_job(history[at], job) and job_of(history[at]) == job
  }

  prove every at in positions { comes_after_cut(history, at, policy) == is_after_cut }
  prove every at in positions {
    round_of(history, at, policy) == rounds[attempt_in(history, positions, at)].positions
  }
}
