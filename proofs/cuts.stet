// The lemmas that show that the rules about cuts follow from those about rounds.
import ../machines { Outage }
import ../policy { Policy }
import ../results { TestResult }
import ../rounds { Job, job_of }
import ../rules/outage_rules { is_in_outage }
import ../rules/round_rules {
  are_positions_in_order, at_attempt, attempt_in, batch_of, comes_after_cut, cut_of, failures_in,
  is_first_after_cut, is_in_good_part, part_of, round_of, tests_in,
}

pub proof fn cuts_are_respected(history: [TestResult], outages: [Outage], policy: Policy) {
  require outage_rules.outages_are_real(history, outages, policy)
  require outage_rules.bad_rounds_are_outages(history, outages, policy)
  claim outage_rules.bad_parts_are_outages(history, outages, policy)
  claim outage_rules.good_parts_count(history, outages, policy)

  prove every at in 0..history.size {
    if is_first_after_cut(history, at, policy) {
      is_in_outage(outages, at)
        or outage_rules.is_excused(history, round_of(history, at, policy), policy)
    }
  } by {
    bad_part_fails(history, at, policy)
  }

  prove every at in 0..history.size {
    if is_in_good_part(history, at, policy) { not is_in_outage(outages, at) }
  } by {
    good_part_works(history, at, policy)
  }
}

// A cut only takes failures out of the first round, so what's left of it still mostly worked.
pub proof fn good_part_works(history: [TestResult], at: Int, policy: Policy) {
  require is_in_good_part(history, at, policy)
  claim outage_rules.is_working(history, at, policy)

  job = job_of(history[at])
  batch = batch_of(history, job)
  cut = cut_of(history, job, policy)
  only_failures_follow_a_cut(history, job, policy)
  prove batch[..cut].has(at) and not comes_after_cut(history, at, policy)

  // Before the cut, attempts are numbered as they are in the whole job.
  prove every earlier in batch[..cut] {
    attempt_in(history, batch[..cut], earlier) == attempt_in(history, batch, earlier)
  } by {
    attempt_before_cut(history, batch, cut, earlier)
  }

  // So the whole first round is this result's round, and then some failures.
  kept = batch[..cut].filter(other => attempt_in(history, batch, other) == 0)
  lost = batch[cut..].filter(other => attempt_in(history, batch, other) == 0)
  filter_same(
    batch[..cut],
    other => attempt_in(history, batch, other) == 0,
    other => attempt_in(history, batch[..cut], other) == 0,
  )
  prove round_of(history, at, policy) == kept
  filter_join(batch[..cut], batch[cut..], other => attempt_in(history, batch, other) == 0)
  prove batch[..cut] + batch[cut..] == batch
  prove at_attempt(history, batch, 0) == kept + lost
  prove failures_in(history, lost) == lost.size
  prove failures_in(history, kept + lost) == failures_in(history, kept) + lost.size
  prove not outage_rules.is_nearly_all(failures_in(history, kept), kept.size, policy)
}

// The first round after a cut is large enough for an outage, and failed everything.
pub proof fn bad_part_fails(history: [TestResult], at: Int, policy: Policy) {
  spec round = round_of(history, at, policy)

  require is_first_after_cut(history, at, policy)

  claim round.size >= policy.outage_tests and failures_in(history, round) == round.size

  job = job_of(history[at])
  ending = part_of(history, job, true, policy)
  only_failures_follow_a_cut(history, job, policy)
  one_first_attempt_per_test(history, ending, ending.size)
  prove round == at_attempt(history, ending, 0)
}

// Rule 9 of NOTES.md: results with no job are grouped by machine, revision and attempt alone, under
// any policy.
pub proof fn unnamed_results_are_never_cut(history: [TestResult], at: Int, policy: Policy) {
  require history.get(at) is some(run) and run.job == ""

  spec batch = batch_of(history, job_of(history[at]))

  claim not comes_after_cut(history, at, policy)
  claim round_of(history, at, policy) == at_attempt(history, batch, attempt_in(history, batch, at))
}

proof fn only_failures_follow_a_cut(history: [TestResult], job: Job, policy: Policy) {
  claim every at in part_of(history, job, true, policy) {
    history.get(at) is some(run) and run.outcome is :failed
  }
}

proof fn attempt_before_cut(history: [TestResult], batch: [Size], cut: Int, at: Size) {
  require are_positions_in_order(batch, history) and 0 <= cut <= batch.size and batch[..cut].has(at)
  claim attempt_in(history, batch[..cut], at) == attempt_in(history, batch, at)
}

proof fn one_first_attempt_per_test(history: [TestResult], batch: [Size], end: Int) {
  require are_positions_in_order(batch, history) and 0 <= end <= batch.size
  claim batch[..end].filter(at => attempt_in(history, batch, at) == 0).size
    == tests_in(history, batch[..end])

  if end > 0 { one_first_attempt_per_test(history, batch, end - 1) }
}
