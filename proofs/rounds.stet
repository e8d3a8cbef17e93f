// The terms and lemmas that tie `split` to the rules about rounds.
part of rounds

pub spec fn Round.is_of(self, history: [TestResult], policy: Policy) -> Bool {
  job = Job { name: @job, machine: @machine, revision: @revision }
  is_round(history, job, @is_after_cut, @positions, @failures, policy)
}

// Whether these rounds hold the first `end` results of a batch, with one round for each attempt.
spec fn are_attempts(
  rounds: [Round],
  history: [TestResult],
  job: Job,
  batch: [Size],
  end: Int,
  is_after_cut: Bool,
) -> Bool {
  0 <= end <= batch.size
    and (every at in batch[..end] { 0 <= attempt_in(history, batch, at) < rounds.size })
    and every attempt, round in rounds {
      round.machine == job.machine
        and round.revision == job.revision
        and round.job == job.name
        and round.is_after_cut == is_after_cut
        and round.positions.size > 0
        and round.positions == batch[..end].filter(at => attempt_in(history, batch, at) == attempt)
        and round.failures == failures_in(history, round.positions)
    }
}

proof fn attempt_at_index(history: [TestResult], batch: [Size], i: Int) {
  require are_positions_in_order(batch, history) and 0 <= i < batch.size
  claim attempt_in(history, batch, batch[i]) == runs_of(history, batch[..i], history[batch[i]].test)

  at = batch[i]
  filter_all(batch[..i], earlier => earlier < at)
}

// The attempts on one side of a job's cut are rounds of the history.
proof fn attempts_are_rounds(
  rounds: [Round],
  history: [TestResult],
  job: Job,
  is_after_cut: Bool,
  policy: Policy,
) {
  spec positions = part_of(history, job, is_after_cut, policy)

  require are_attempts(rounds, history, job, positions, positions.size, is_after_cut)

  claim every round in rounds { round.is_of(history, policy) }
  claim every at in positions {
    any round in rounds { round.positions.has(at) }
  }

  prove every at in positions {
    at < history.size and is_in_job(history[at], job) and job_of(history[at]) == job
  }

  prove every at in positions { comes_after_cut(history, at, policy) == is_after_cut }
  prove every at in positions {
    round_of(history, at, policy) == rounds[attempt_in(history, positions, at)].positions
  }
}
