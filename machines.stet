// Finds the runs that say more about a machine than about the tests.
//
// A round that fails nearly everything isn't always its machine's fault. The revision may have
// broken everything, or the round may be a retry of just the tests that are broken. So it's
// compared with other runs of the same tests on the same revision, and only counts if they fail
// too.
part proofs/machines

import ./cases { Case, Comparison, Standing, are_the_rounds, open_cases }
import ./downtime { Blame, are_explained, discounts_down_time, follow_machines }
import ./outage_rules
import ./policy { Policy, is_nearly_all }
import ./results { TestResult }
import ./rounds as attempts { Round }
import ./witnesses { Testimonies, witnessed }

// Fewer tests than this could agree or disagree by luck.
const tests_to_compare = 3

// A round in which a machine failed nearly everything. None of its results count.
pub data Outage {
  machine: Text,
  revision: Text,
  // The name of its job, which is empty if its results name none.
  job: Text = "",
  // Whether the job went bad partway, and this round came after its last pass.
  is_after_cut: Bool = false,
  blame: Blame,
  // Where its results are in the history.
  positions: List<Size>,
  failures: Size,
  elsewhere: Comparison,
}

pub data Diagnosis {
  outages: List<Outage>,
  // The machines that haven't been seen to work since their last outage, by name.
  still_down: List<Text>,
}

pub fn diagnose(history: [TestResult], policy: Policy) -> Diagnosis {
  claim every outage in result.outages { outage_rules.is_real(outage, history, policy) }
  claim every at in 0..history.size {
    if outage_rules.is_bad(history, attempts.round_of(history, at, policy), policy) {
      any outage in result.outages { outage.positions.has(at) }
    }
  }

  claim every at in 0..history.size {
    round = attempts.round_of(history, at, policy)
    if outage_rules.is_discredited(history, round, policy)
        or outage_rules.lacks_backing(history, round, policy) {
      any outage in result.outages { outage.positions.has(at) }
    }
  }

  claim every outage in result.outages {
    outage.blame is :not_recovered
      or not outage_rules.is_vouched_for(history, outage.positions, policy)
  }

  claim every outage in result.outages {
    outage.blame is not :suspected or not outage_rules.has_grounds_to_confirm(outage, policy)
  }

  claim outage_rules.down_time_is_discounted(history, result.outages, policy)
  claim outage_rules.relapses_have_causes(result.outages, policy)
  claim every machine in result.still_down { outage_rules.went_down(machine, result.outages) }

  cases = examine_rounds(history, policy)
  (blames, still_down) = follow_machines(history, cases, policy)
  outages = outages_of(cases, blames)
  proof relapses_are_reported(history, cases, blames, outages, policy)
  proof down_time_is_reported(history, cases, blames, outages, policy)
  Diagnosis { outages, still_down }
}

// Gives each round its standing.
fn examine_rounds(history: [TestResult], policy: Policy) -> List<Case> {
  claim are_the_rounds(result, history, policy)
  claim every case in result { is_judged_fairly(case, history, policy) }
  claim every case in result { is_backed_if_cleared(case, history, policy) }
  claim every case in result { not should_be_confirmed(case, policy) }

  var cases = open_cases(history, policy)

  // Working rounds are heard first, so that two bad machines can't vouch for each other. But if a
  // revision broke everything, the only witnesses will be rounds that failed everything too.
  hear_working_rounds(history, edit cases, policy)
  spec heard = cases
  witnesses.mark_contradicted(history, edit cases)
  prove every case in cases { is_marked_if_discredited(case, history, policy) } by {
    witnesses.contradictions_are_in_cases(history, heard, policy)
  }

  loop {
    // Of those, the bad ones are found before any is cleared, or they could be what clears it.
    hear_until_settled(history, edit cases, :confirmed, policy)
    uncleared = cases.map(case => case.standing)
    hear_until_settled(history, edit cases, :cleared, policy)
    if not cases.any(case => should_be_confirmed(case, policy)) { return cases }

    // A cleared machine's small rounds have shown up another bad one. It may have helped to clear
    // others, so they're heard again without it.
    for i, edit case in cases {
      case.standing = if should_be_confirmed(case, policy) { :confirmed } else { uncleared[i] }
    }
  }
}

// Whether a round is still suspected, though its comparison would confirm it.
fn should_be_confirmed(case: Case, policy: Policy) -> Bool {
  case.standing is :suspected and is_refuted(case.elsewhere, case.round.failures, policy)
}

// Makes one kind of ruling until there's none left to make. Each can lead to another, since a
// confirmed round is no longer heard, and a cleared machine's later small rounds are.
fn hear_until_settled(history: [TestResult], edit cases: [Case], ruling: Standing, policy: Policy) {
  proved require are_the_rounds(cases, history, policy)
  proved require every case in cases { is_well_heard(case, history, policy) }
  claim are_the_rounds(cases, history, policy) and are_same_rounds(cases, old cases)
  claim every case in cases { is_well_heard(case, history, policy) }

  loop {
    suspects = count_suspects(cases)
    hear_failing_rounds(history, edit cases, [ruling], policy)
    if count_suspects(cases) == suspects { return }
  }
}

fn count_suspects(cases: [Case]) -> Size { cases.count(case => case.standing is :suspected) }

fn hear_working_rounds(history: [TestResult], edit cases: [Case], policy: Policy) {
  proved require are_the_rounds(cases, history, policy)
  proved require every case in cases { case.is_unheard() }
  claim are_the_rounds(cases, history, policy)
  claim every case in cases {
    is_judged_fairly(case, history, policy) and is_confirmed_if_refuted(case, history, policy)
  }

  claim every case in cases { is_backed_if_cleared(case, history, policy) }

  is_witness = cases.map(case => case.standing is :working)
  cross_check(history, edit cases, is_witness, is_witness, [:confirmed, :cleared], policy)
  prove every case in cases {
    is_judged_fairly(case, history, policy) and is_confirmed_if_refuted(case, history, policy)
  } by {
    witnesses.working_witnesses(
      history,
      old cases,
      is_witness,
      case.round.positions,
      :any_run,
      policy,
    )
    witnesses.working_witnesses(
      history,
      old cases,
      is_witness,
      case.round.positions,
      :failure,
      policy,
    )
    witnesses.working_witnesses(history, old cases, is_witness, case.new_failures, :failure, policy)
    witnesses.any_witnesses(history, old cases, is_witness, case.round.positions, policy)
    witnesses.any_witnesses(history, old cases, is_witness, case.new_failures, policy)
  }

  prove every case in cases { is_backed_if_cleared(case, history, policy) } by {
    witnesses.working_witnesses(
      history,
      old cases,
      is_witness,
      case.round.positions,
      :any_run,
      policy,
    )
    witnesses.working_witnesses(
      history,
      old cases,
      is_witness,
      case.round.positions,
      :failure,
      policy,
    )
    witnesses.working_witnesses(history, old cases, is_witness, case.new_failures, :failure, policy)
    witnesses.credible_witnesses(history, old cases, is_witness, case.round.positions, policy)
    witnesses.credible_witnesses(history, old cases, is_witness, case.new_failures, policy)
  }
}

// Asks every round that isn't known to be bad about the ones that are still suspected.
fn hear_failing_rounds(
  history: [TestResult],
  edit cases: [Case],
  rulings: [Standing],
  policy: Policy,
) {
  proved require are_the_rounds(cases, history, policy)
  proved require every case in cases { is_well_heard(case, history, policy) }
  claim are_the_rounds(cases, history, policy) and are_same_rounds(cases, old cases)
  claim every case in cases { is_well_heard(case, history, policy) }

  (blames, _) = follow_machines(history, cases, policy)
  is_witness = blames.map(blame => blame is none or blame == :suspected)
  is_credible = List.filled_by(cases.size, i => is_witness[i] and not cases[i].is_contradicted)
  cross_check(history, edit cases, is_witness, is_credible, rulings, policy)
  prove every case in cases { is_judged_fairly(case, history, policy) } by {
    witnesses.any_witnesses(history, old cases, is_witness, case.round.positions, policy)
    witnesses.any_witnesses(history, old cases, is_witness, case.new_failures, policy)
  }

  prove every case in cases { is_backed_if_cleared(case, history, policy) } by {
    witnesses.credible_witnesses(history, old cases, is_credible, case.round.positions, policy)
    witnesses.credible_witnesses(history, old cases, is_credible, case.new_failures, policy)
  }
}

fn outages_of(cases: [Case], blames: [Blame?]) -> List<Outage> {
  require blames.size == cases.size
  claim are_reported_as(cases, blames, result)

  var outages = List<Outage>()
  for i, case in cases {
    blame = blames[i] else continue
    Round { machine, revision, job, is_after_cut, positions, failures } = case.round
    outages.push(Outage {
      machine,
      revision,
      job,
      is_after_cut,
      blame,
      positions,
      failures,
      elsewhere: case.elsewhere,
    })
  }

  outages
}

// Confirms or clears each suspected round that the witnesses have seen enough of, if that's one of
// the rulings that may be made. A round is only cleared if it isn't contradicted, and the credible
// witnesses would clear it without the rest.
fn cross_check(
  history: [TestResult],
  edit cases: [Case],
  is_witness: [Bool],
  is_credible: [Bool],
  rulings: [Standing],
  policy: Policy,
) {
  claim every i, case in cases {
    before = (old cases)[i]
    case.round == before.round
      and case.new_failures == before.new_failures
      and case.is_contradicted == before.is_contradicted
      and if before.standing is :suspected {
        case.standing is :suspected | :cleared | :confirmed
      } else {
        case == before
      }
  }

  claim every i, case in cases {
    (old cases)[i].standing is not :suspected
      or was_ruled_on(case, history, old cases, is_witness, is_credible, rulings, policy)
  }

  testimonies = witnesses.gather(history, cases, is_witness)

  // A second pass over the history is only made if it could change a ruling.
  could_differ = rulings.has(:cleared) and is_credible != is_witness
  credible = if could_differ { some(witnesses.gather(history, cases, is_credible)) } else { none }
  for edit case in cases {
    if case.standing is not :suspected { continue }

    (ruling, elsewhere) = rule_on(history, case, testimonies, policy)
    case.elsewhere = elsewhere
    proof witnesses.told_is_witnessed(
      testimonies,
      history,
      old cases,
      is_witness,
      case.round.positions,
    )
    proof witnesses.told_is_witnessed(
      testimonies,
      history,
      old cases,
      is_witness,
      case.new_failures,
    )
    prove ruling == ruling_of(case, history, old cases, is_witness, policy)
    if not rulings.has(ruling) or (ruling is :cleared and case.is_contradicted) { continue }
    if ruling is :cleared and credible is some(told) {
      (unhelped, _) = rule_on(history, case, told, policy)
      proof witnesses.told_is_witnessed(told, history, old cases, is_credible, case.round.positions)
      proof witnesses.told_is_witnessed(told, history, old cases, is_credible, case.new_failures)
      prove unhelped == ruling_of(case, history, old cases, is_credible, policy)
      if unhelped is not :cleared { continue }
    }

    case.standing = ruling
  }
}

// The standing that these testimonies give a suspected round, and the comparison behind it.
fn rule_on(
  history: [TestResult],
  case: Case,
  testimonies: Testimonies,
  policy: Policy,
) -> (Standing, Comparison) {
  elsewhere = witnesses.compare(history, case.round.positions, testimonies)
  of_new = witnesses.compare(history, case.new_failures, testimonies)
  if not is_enough_to_judge(elsewhere, case.round.failures) { return (:suspected, elsewhere) }
  if is_refuted(elsewhere, case.round.failures, policy) { return (:confirmed, elsewhere) }

  // A test that was already failing would fail anywhere, and is often rerun first. So it can't
  // speak for the failures that haven't been compared.
  is_fair_sample = is_nearly_all(elsewhere.reproduced, case.round.failures, policy)
    or of_new.reproduced >= min(tests_to_compare, case.new_failures.size)
  (if is_fair_sample { :cleared } else { :suspected }, elsewhere)
}

// Whether enough of a round's failed tests have run elsewhere to say whose fault they are.
pub fn is_enough_to_judge(elsewhere: Comparison, failures: Size) -> Bool {
  elsewhere.compared >= min(tests_to_compare, failures)
}

// Whether a comparison shows that a round's failures were its machine's fault.
fn is_refuted(elsewhere: Comparison, failures: Size, policy: Policy) -> Bool {
  is_enough_to_judge(elsewhere, failures)
    and not is_nearly_all(elsewhere.reproduced, elsewhere.compared, policy)
}
