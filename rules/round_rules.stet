// The words in which the rules about jobs, cuts and rounds are claimed. None of this is compiled.
import ../policy { Policy }
import ../results { TestResult }
import ../rounds { Job, job_of }
import ./outage_rules

pub spec fn is_in_job(run: TestResult, job: Job) -> Bool {
  run.job == job.name and run.machine == job.machine and run.revision == job.revision
}

// The positions of one job's results.
pub spec fn batch_of(history: [TestResult], job: Job) -> [Size] {
  claim result.size <= history.size and are_positions_in_order(result, history)
  claim every at in result { at < history.size and is_in_job(history[at], job) }

  claim every at, run in history { not is_in_job(run, job) or result.has(at) }

  last = history.last() else return []
  at = history.size - 1
  earlier = batch_of(history[..at], job)
  if is_in_job(last, job) { earlier + [at] } else { earlier }
}

pub spec fn are_positions_in_order(positions: [Size], history: [TestResult]) -> Bool {
  every i, at in positions {
    at < history.size and every j in 0..i { positions[j] < at }
  }
}

pub spec fn runs_of(history: [TestResult], positions: [Size], name: Str) -> Int {
  positions.count(at => history.get(at) is some(run) and run.test == name)
}

// How many times this result's test had already run among these positions.
pub spec fn attempt_in(history: [TestResult], positions: [Size], at: Int) -> Int {
  opaque

  run = history.get(at) else return 0
  runs_of(history, positions.filter(earlier => earlier < at), run.test)
}

pub spec fn at_attempt(history: [TestResult], positions: [Size], attempt: Int) -> [Size] {
  positions.filter(at => attempt_in(history, positions, at) == attempt)
}

// How many different tests ran at these positions.
pub spec fn tests_in(history: [TestResult], positions: [Size]) -> Int {
  last = positions.last() else return 0
  earlier = positions[..positions.size - 1]
  tests_in(history, earlier)
    + Int(history.get(last) is some(run) and runs_of(history, earlier, run.test) == 0)
}

pub spec fn failures_in(history: [TestResult], positions: [Size]) -> Int {
  positions.count(at => history.get(at) is some(run) and run.outcome is :failed)
}

// How many of a job's results come before its cut. That's all of them if it isn't cut.
pub spec fn cut_of(history: [TestResult], job: Job, policy: Policy) -> Int {
  opaque

  claim 0 <= result <= batch_of(history, job).size

  batch = batch_of(history, job)
  last_pass = batch.find_last_where(at => history[at].outcome is :passed) else return batch.size
  first = at_attempt(history, batch, 0)
  tests_after = tests_in(history, batch[last_pass + 1..])
  is_cut = job.name != ""
    and not outage_rules.is_nearly_all(failures_in(history, first), first.size, policy)
    and tests_after >= policy.cut_tests
    and tests_after >= policy.outage_tests
  if is_cut { last_pass + 1 } else { batch.size }
}

// The positions of a job's results on one side of its cut.
pub spec fn part_of(history: [TestResult], job: Job, is_after_cut: Bool, policy: Policy) -> [Size] {
  batch = batch_of(history, job)
  cut = cut_of(history, job, policy)
  if is_after_cut { batch[cut..] } else { batch[..cut] }
}

pub spec fn comes_after_cut(history: [TestResult], at: Int, policy: Policy) -> Bool {
  history.get(at) is some(run) and part_of(history, job_of(run), true, policy).has(at)
}

// The positions of all the results that share a round with this one.
pub spec fn round_of(history: [TestResult], at: Int, policy: Policy) -> [Size] {
  opaque

  run = history.get(at) else return []
  positions = part_of(history, job_of(run), comes_after_cut(history, at, policy), policy)
  at_attempt(history, positions, attempt_in(history, positions, at))
}

// Whether these positions are the whole of one round, on this side of this job's cut, with these
// failures.
pub spec fn is_round(
  history: [TestResult],
  job: Job,
  is_after_cut: Bool,
  positions: [Size],
  failures: Int,
  policy: Policy,
) -> Bool {
  opaque

  positions.size > 0 and failures == failures_in(history, positions) and every at in positions {
    at < history.size
      and is_in_job(history[at], job)
      and comes_after_cut(history, at, policy) == is_after_cut
      and round_of(history, at, policy) == positions
  }
}

// Whether this result is a first attempt in a job whose first round, taken whole, mostly worked,
// and comes no later than the job's last pass. It doesn't matter whether the job is cut.
pub spec fn is_in_good_part(history: [TestResult], at: Int, policy: Policy) -> Bool {
  opaque

  run = history.get(at) else return false
  batch = batch_of(history, job_of(run))
  first = at_attempt(history, batch, 0)
  first.has(at)
    and not outage_rules.is_nearly_all(failures_in(history, first), first.size, policy)
    and any later in batch { later >= at and history[later].outcome is :passed }
}

pub spec fn is_first_after_cut(history: [TestResult], at: Int, policy: Policy) -> Bool {
  opaque

  history.get(at) is some(run)
    and comes_after_cut(history, at, policy)
    and attempt_in(history, part_of(history, job_of(run), true, policy), at) == 0
}
