// The rules about bad machines that `triage` claims, and then the words that they use. None of this
// is compiled.
import ../machines { Outage }
import ../policy { Policy }
import ../results { TestResult }
import ../rounds { Job }
import ./round_rules { failures_in, is_first_after_cut, is_in_good_part, is_round, round_of }

// Whether only rounds that failed nearly everything are attributed to their machines.
pub spec fn outages_are_real(history: [TestResult], outages: [Outage], policy: Policy) -> Bool {
  every outage in outages { is_real(outage, history, policy) }
}

// Whether each large one is, unless its failures were reproduced.
pub spec fn bad_rounds_are_outages(
  history: [TestResult],
  outages: [Outage],
  policy: Policy,
) -> Bool {
  every at in 0..history.size {
    if is_bad(history, round_of(history, at, policy), policy) { is_in_outage(outages, at) }
  }
}

// Whether no real breakage is hidden by blaming a machine that was in good standing.
pub spec fn vouched_rounds_count(history: [TestResult], outages: [Outage], policy: Policy) -> Bool {
  every outage in outages {
    outage.blame is :not_recovered or not is_vouched_for(history, outage.positions, policy)
  }
}

// Whether only working rounds have cleared a round that one of them contradicted. Unless they do,
// its failures don't stand in for those that it takes to clear another.
pub spec fn contradictions_stand(history: [TestResult], outages: [Outage], policy: Policy) -> Bool {
  every at in 0..history.size {
    round = round_of(history, at, policy)
    if is_discredited(history, round, policy) or lacks_backing(history, round, policy) {
      is_in_outage(outages, at)
    }
  }
}

// Whether the first round after each cut is an outage, unless its failures were reproduced.
pub spec fn bad_parts_are_outages(
  history: [TestResult],
  outages: [Outage],
  policy: Policy,
) -> Bool {
  every at in 0..history.size {
    if is_first_after_cut(history, at, policy) {
      is_in_outage(outages, at) or is_excused(history, round_of(history, at, policy), policy)
    }
  }
}

// Whether no cut has cost a job its good part.
pub spec fn good_parts_count(history: [TestResult], outages: [Outage], policy: Policy) -> Bool {
  every at in 0..history.size {
    if is_in_good_part(history, at, policy) { not is_in_outage(outages, at) }
  }
}

// Whether no round is left suspected when its comparison would confirm it.
pub spec fn no_suspect_is_refuted(outages: [Outage], policy: Policy) -> Bool {
  every outage in outages {
    outage.blame is not :suspected or not has_grounds_to_confirm(outage, policy)
  }
}

// Whether each failure that came while its machine was known to be bad is in an outage that's
// confirmed or not recovered.
pub spec fn down_time_is_discounted(
  history: [TestResult],
  outages: [Outage],
  policy: Policy,
) -> Bool {
  every at in 0..history.size {
    if failed_while_down(history, outages, at, policy) {
      any outage in outages { outage.blame is not :suspected and outage.positions.has(at) }
    }
  }
}

// Whether each outage that's blamed on another has one that began before it ended. That one is
// confirmed, or else it's large and this one is small.
pub spec fn relapses_have_causes(outages: [Outage], policy: Policy) -> Bool {
  every outage in outages {
    outage.blame is not :not_recovered or any cause in outages {
      cause.machine == outage.machine
        and began_by_end_of(cause.positions, outage.positions)
        and (cause.blame is :confirmed
          or outage.positions.size < policy.outage_tests <= cause.positions.size)
    }
  }
}

// Whether each machine that's to be avoided had an outage of its own.
pub spec fn all_went_down(machines: [Text], outages: [Outage]) -> Bool {
  every machine in machines { went_down(machine, outages) }
}

// Whether the result at this position in the history is attributed to a bad machine.
pub spec fn is_in_outage(outages: [Outage], at: Int) -> Bool {
  any outage in outages { outage.positions.has(at) }
}

// Whether the result at this position is in an outage that may yet be the revision's fault.
pub spec fn is_in_suspected_outage(outages: [Outage], at: Int) -> Bool {
  any outage in outages { outage.blame is :suspected and outage.positions.has(at) }
}

pub spec fn is_nearly_all(part: Int, whole: Int, policy: Policy) -> Bool {
  100 * part >= policy.outage_percent * whole
}

// Whether an outage is one whole round of its own job, machine and revision, which failed nearly
// everything. Only a machine that's already down can be blamed for a small one.
pub spec fn is_real(outage: Outage, history: [TestResult], policy: Policy) -> Bool {
  job = Job { name: outage.job, machine: outage.machine, revision: outage.revision }
  is_round(history, job, outage.is_after_cut, outage.positions, outage.failures, policy)
    and is_nearly_all(outage.failures, outage.positions.size, policy)
    and (outage.positions.size >= policy.outage_tests or outage.blame is :not_recovered)
}

// Whether one of these outages is the machine's, and was blamed on its own evidence.
pub spec fn went_down(machine: Str, outages: [Outage]) -> Bool {
  any outage in outages {
    outage.machine == machine and outage.blame is not :not_recovered
  }
}

// Whether a round began by the time that another ended.
pub spec fn began_by_end_of(round: [Size], other: [Size]) -> Bool {
  any start in round {
    any end in other { start <= end }
  }
}

// Whether enough of an outage's failed tests ran elsewhere, and few enough failed, to confirm it.
pub spec fn has_grounds_to_confirm(outage: Outage, policy: Policy) -> Bool {
  outage.elsewhere.compared >= min(3, outage.failures)
    and not is_nearly_all(outage.elsewhere.reproduced, outage.elsewhere.compared, policy)
}

// What one run may have seen of a test.
pub spec type Seen = any_run | failure

pub spec fn shows(run: TestResult, seen: Seen) -> Bool {
  seen is :any_run or run.outcome is :failed
}

// Whether the round that this result is in didn't fail nearly everything.
pub spec fn is_working(history: [TestResult], at: Int, policy: Policy) -> Bool {
  opaque

  round = round_of(history, at, policy)
  not is_nearly_all(failures_in(history, round), round.size, policy)
}

// Whether the machine began a large working round at this position.
pub spec fn is_recovery(history: [TestResult], machine: Str, at: Int, policy: Policy) -> Bool {
  round = round_of(history, at, policy)
  history.get(at) is some(run)
    and run.machine == machine
    and round.first() == at
    and round.size >= policy.outage_tests
    and is_working(history, at, policy)
}

// Whether the machine hasn't recovered by position `now` since this round began, or had a failure.
pub spec fn is_unmended(
  history: [TestResult],
  machine: Str,
  round: [Size],
  now: Int,
  policy: Policy,
) -> Bool {
  any i, since in round {
    since < now
      and (i == 0 or history.get(since)?.outcome == :failed)
      and every at in since..now { not is_recovery(history, machine, at, policy) }
  }
}

// Whether this result is a failure in a failing round, on a machine that was down after a confirmed
// outage.
pub spec fn failed_while_down(
  history: [TestResult],
  outages: [Outage],
  at: Int,
  policy: Policy,
) -> Bool {
  history.get(at) is some(run)
    and run.outcome is :failed
    and not is_working(history, at, policy)
    and any outage in outages {
      outage.blame is :confirmed
        and outage.machine == run.machine
        and is_unmended(history, run.machine, outage.positions, at, policy)
    }
}

// Which other runs are asked about a failure.
pub spec type Witnesses = working_rounds | those_and_other_machines

// Whether this result is a failure, and a witness saw its test run, or fail, on the same revision.
pub spec fn is_seen_elsewhere(
  history: [TestResult],
  at: Int,
  seen: Seen,
  witnesses: Witnesses,
  policy: Policy,
) -> Bool {
  history.get(at) is some(run) and run.outcome is :failed and any other_at, other in history {
    other.test == run.test
      and other.revision == run.revision
      and shows(other, seen)
      and (is_working(history, other_at, policy)
        or (witnesses is :those_and_other_machines and other.machine != run.machine))
  }
}

// How many of a round's failed tests the witnesses saw run, or fail.
pub spec fn count_seen(
  history: [TestResult],
  round: [Size],
  seen: Seen,
  witnesses: Witnesses,
  policy: Policy,
) -> Int {
  opaque

  round.count(at => is_seen_elsewhere(history, at, seen, witnesses, policy))
}

// Whether working rounds ran enough of this round's failed tests to say whose fault they are.
pub spec fn is_well_compared(history: [TestResult], round: [Size], policy: Policy) -> Bool {
  count_seen(history, round, :any_run, :working_rounds, policy)
    >= min(3, failures_in(history, round))
}

// Whether a round's failures were reproduced. Working rounds decide that if they can. Otherwise
// this only says the least that it takes, since some failing rounds may not be asked.
pub spec fn is_reproduced(history: [TestResult], round: [Size], policy: Policy) -> Bool {
  if is_well_compared(history, round, policy) {
    compared = count_seen(history, round, :any_run, :working_rounds, policy)
    is_nearly_all(count_seen(history, round, :failure, :working_rounds, policy), compared, policy)
  } else {
    repeated = count_seen(history, round, :failure, :those_and_other_machines, policy)
    is_nearly_all(repeated, min(3, failures_in(history, round)), policy)
  }
}

// Whether the test failed the last time that it ran in a working round, before position `end`.
pub spec fn was_failing(history: [TestResult], name: Str, end: Int, policy: Policy) -> Bool {
  run = history.get(end - 1) else return false
  if run.test == name and is_working(history, end - 1, policy) { return run.outcome is :failed }
  was_failing(history, name, end - 1, policy)
}

pub spec fn is_new_failure(history: [TestResult], at: Int, policy: Policy) -> Bool {
  opaque

  history.get(at) is some(run)
    and run.outcome is :failed
    and not was_failing(history, run.test, at, policy)
}

pub spec fn new_failures_in(history: [TestResult], round: [Size], policy: Policy) -> [Size] {
  round.filter(at => is_new_failure(history, at, policy))
}

// Whether what these witnesses saw fail can speak for the whole round. A test that was already
// failing would fail anywhere, so it only speaks for itself.
pub spec fn is_fair_sample(
  history: [TestResult],
  round: [Size],
  witnesses: Witnesses,
  policy: Policy,
) -> Bool {
  new_failures = new_failures_in(history, round, policy)
  repeated = count_seen(history, round, :failure, witnesses, policy)
  is_nearly_all(repeated, failures_in(history, round), policy)
    or count_seen(history, new_failures, :failure, witnesses, policy) >= min(3, new_failures.size)
}

// Whether enough of a round's failures were reproduced, in working rounds or on other machines,
// that it needn't be an outage.
pub spec fn is_excused(history: [TestResult], round: [Size], policy: Policy) -> Bool {
  is_reproduced(history, round, policy)
    and is_fair_sample(history, round, :those_and_other_machines, policy)
}

// Whether a round has to be an outage.
pub spec fn is_bad(history: [TestResult], round: [Size], policy: Policy) -> Bool {
  opaque

  round.size >= policy.outage_tests
    and is_nearly_all(failures_in(history, round), round.size, policy)
    and not is_excused(history, round, policy)
}

// Whether working rounds have shown that a round's failures are the tests' own.
pub spec fn is_vouched_for(history: [TestResult], round: [Size], policy: Policy) -> Bool {
  opaque

  is_well_compared(history, round, policy)
    and is_reproduced(history, round, policy)
    and is_fair_sample(history, round, :working_rounds, policy)
}

// Whether this result is a failure, and its test passed on the same revision in a working round.
pub spec fn is_contradicted(history: [TestResult], at: Int, policy: Policy) -> Bool {
  history.get(at) is some(run) and run.outcome is :failed and any other_at, other in history {
    other.test == run.test
      and other.revision == run.revision
      and other.outcome is :passed
      and is_working(history, other_at, policy)
  }
}

// Whether a large failing round is contradicted, and working rounds haven't cleared it even so.
pub spec fn is_discredited(history: [TestResult], round: [Size], policy: Policy) -> Bool {
  opaque

  round.size >= policy.outage_tests
    and is_nearly_all(failures_in(history, round), round.size, policy)
    and (any at in round { is_contradicted(history, at, policy) })
    and not is_vouched_for(history, round, policy)
}

// Whether this result is a failure, and its test also failed on the same revision in a working
// round, or on another machine in a round that isn't discredited.
pub spec fn is_backed(history: [TestResult], at: Int, policy: Policy) -> Bool {
  history.get(at) is some(run) and run.outcome is :failed and any other_at, other in history {
    other.test == run.test
      and other.revision == run.revision
      and other.outcome is :failed
      and (is_working(history, other_at, policy) or other.machine != run.machine)
      and not is_discredited(history, round_of(history, other_at, policy), policy)
  }
}

pub spec fn count_backed(history: [TestResult], round: [Size], policy: Policy) -> Int {
  opaque

  round.count(at => is_backed(history, at, policy))
}

// Whether a large failing round would need a discredited round's help to be cleared.
pub spec fn lacks_backing(history: [TestResult], round: [Size], policy: Policy) -> Bool {
  opaque

  failures = failures_in(history, round)
  backed = count_backed(history, round, policy)
  new_failures = new_failures_in(history, round, policy)
  is_enough = is_nearly_all(backed, min(3, failures), policy)
    and (is_nearly_all(backed, failures, policy)
      or count_backed(history, new_failures, policy) >= min(3, new_failures.size))
  round.size >= policy.outage_tests
    and is_nearly_all(failures, round.size, policy)
    and not is_enough
}
