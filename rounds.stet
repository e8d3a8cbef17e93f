// Splits a history into the rounds by which its machines are judged.
import ./outage_rules
import ./policy { Policy, is_nearly_all }
import ./results { TestResult }

// What the results of one job have in common. A machine's results with no job on one revision are
// grouped in the same way, under the empty name.
pub data Job { name: Str, machine: Str, revision: Str }

// One job's first attempt at each test, or its second attempt at each, and so on. Attempts are kept
// apart so that a healthy one doesn't dilute a bad one of the same tests.
pub data Round {
  machine: Str,
  revision: Str,
  job: Str,
  // A job that went bad partway is cut in two, and each part has its own rounds.
  is_after_cut: Bool,
  // Where its results are in the history. Each is of a different test.
  positions: List<Size> = [],
  failures: Size = 0,
}

// Puts each result in one round. The rounds are in order of their first results.
pub fn split(history: [TestResult], policy: Policy) -> List<Round> {
  claim every round in result { round.is_of(history, policy) }
  claim every at in 0..history.size {
    any round in result { round.positions.has(at) }
  }

  var all = List<Round>()
  batches = batches_of(history)
  for job, batch in batches {
    invariant every at, run in history {
      _rest.has(job_of(run)) or any round in all { round.positions.has(at) }
    }

    all.append(split_job(history, job, batch, policy))
  }

  all.sort_by_int(round => round.positions[0])
  all
}

fn job_of(run: TestResult) -> Job {
  claim result.name == run.job and result.machine == run.machine and result.revision == run.revision

  Job { name: run.job, machine: run.machine, revision: run.revision }
}

fn batches_of(history: [TestResult]) -> Map<Job, List<Size>> {
  claim every job, batch in result { batch == batch_of(history, job) }
  claim every run in history { result.has(job_of(run)) }

  var batches = Map<Job, List<Size>>()
  for at, run in history {
    invariant every job: Job { (batches.get(job) else []) == batch_of(history[..at], job) }

    batches.get_or_insert(job_of(run), []).push(at)
  }

  batches
}

// Returns a job's rounds, or those of its two parts if it's cut.
fn split_job(history: [TestResult], job: Job, batch: [Size], policy: Policy) -> List<Round> {
  proved require batch == batch_of(history, job)
  claim every round in result { round.is_of(history, policy) }
  claim every at in batch {
    any round in result { round.positions.has(at) }
  }

  whole = split_by_attempt(history, job, batch, is_after_cut: false)
  if job.name.is_empty() { return whole }
  last_pass = batch.find_last_where(at => history[at].outcome is :passed) else return whole
  if is_nearly_all(whole[0].failures, whole[0].positions.size, policy) { return whole }

  // The first round after the last pass has one failure for each test that failed there.
  cut = last_pass + 1
  after = split_by_attempt(history, job, batch[cut..], is_after_cut: true)
  enough = max(policy.cut_tests, policy.outage_tests)
  if after.is_empty() or after[0].positions.size < enough { return whole }
  split_by_attempt(history, job, batch[..cut], is_after_cut: false) + after
}

// Returns the first attempts among these results, then the second attempts, and so on.
fn split_by_attempt(
  history: [TestResult],
  job: Job,
  batch: [Size],
  is_after_cut: Bool,
) -> List<Round> {
  Job { name, machine, revision } = job
  var rounds = List<Round>(), attempts = Map<Str, Size>()
  for at in batch {
    edit attempt = attempts.get_or_insert(history[at].test, 0)
    if attempt == rounds.size {
      rounds.push(Round { machine, revision, job: name, is_after_cut })
    }

    rounds[attempt].positions.push(at)
    if history[at].outcome is :failed { rounds[attempt].failures += 1 }
    attempt += 1
  }

  rounds
}

spec fn is_in_job(run: TestResult, job: Job) -> Bool {
  run.job == job.name and run.machine == job.machine and run.revision == job.revision
}

// The positions of one job's results.
spec fn batch_of(history: [TestResult], job: Job) -> [Size] {
  claim result.size <= history.size
  claim every at in result { at < history.size and is_in_job(history[at], job) }

  claim every at, run in history { not is_in_job(run, job) or result.has(at) }

  last = history.last() else return []
  at = history.size - 1
  earlier = batch_of(history[..at], job)
  if is_in_job(last, job) { earlier + [at] } else { earlier }
}

// How many times this result's test had already run among these positions.
spec fn attempt_in(history: [TestResult], positions: [Size], at: Int) -> Int {
  opaque

  run = history.get(at) else return 0
  runs_of(history, positions.filter(earlier => earlier < at), run.test)
}

spec fn at_attempt(history: [TestResult], positions: [Size], attempt: Int) -> [Size] {
  positions.filter(at => attempt_in(history, positions, at) == attempt)
}

// How many of a job's results come before its cut. That's all of them if it isn't cut.
spec fn cut_of(history: [TestResult], job: Job, policy: Policy) -> Int {
  opaque

  claim 0 <= result <= batch_of(history, job).size

  batch = batch_of(history, job)
  last_pass = batch.find_last_where(at => history[at].outcome is :passed) else return batch.size
  first = at_attempt(history, batch, 0)
  tests_after = at_attempt(history, batch[last_pass + 1..], 0).size
  is_cut = job.name != ""
    and not outage_rules.is_nearly_all(failures_in(history, first), first.size, policy)
    and tests_after >= policy.cut_tests
    and tests_after >= policy.outage_tests
  if is_cut { last_pass + 1 } else { batch.size }
}

// The positions of a job's results on one side of its cut.
spec fn part_of(history: [TestResult], job: Job, is_after_cut: Bool, policy: Policy) -> [Size] {
  batch = batch_of(history, job)
  cut = cut_of(history, job, policy)
  if is_after_cut { batch[cut..] } else { batch[..cut] }
}

spec fn comes_after_cut(history: [TestResult], at: Int, policy: Policy) -> Bool {
  history.get(at) is some(run) and part_of(history, job_of(run), true, policy).has(at)
}

// The positions of all the results that share a round with this one.
pub spec fn round_of(history: [TestResult], at: Int, policy: Policy) -> [Size] {
  opaque

  run = history.get(at) else return []
  positions = part_of(history, job_of(run), comes_after_cut(history, at, policy), policy)
  at_attempt(history, positions, attempt_in(history, positions, at))
}

pub spec fn failures_in(history: [TestResult], positions: [Size]) -> Int {
  positions.count(at => history.get(at) is some(run) and run.outcome is :failed)
}

// Whether these positions are the whole of one round, on this side of this job's cut, with these
// failures.
pub spec fn is_round(
  history: [TestResult],
  job: Job,
  is_after_cut: Bool,
  positions: [Size],
  failures: Int,
  policy: Policy,
) -> Bool {
  opaque

  positions.size > 0 and failures == failures_in(history, positions) and every at in positions {
    at < history.size
      and is_in_job(history[at], job)
      and comes_after_cut(history, at, policy) == is_after_cut
      and round_of(history, at, policy) == positions
  }
}

pub spec fn Round.is_of(self, history: [TestResult], policy: Policy) -> Bool {
  job = Job { name: @job, machine: @machine, revision: @revision }
  is_round(history, job, @is_after_cut, @positions, @failures, policy)
}

spec fn runs_of(history: [TestResult], positions: [Size], name: Str) -> Int {
  positions.count(at => history.get(at) is some(run) and run.test == name)
}
