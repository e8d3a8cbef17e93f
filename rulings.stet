// Rules on each suspected round: it's confirmed as its machine's fault, cleared, or left suspected.
//
// Each pass has two steps. `compare_suspects` brings the suspects' accounts up to date, and then
// rulings are made from those accounts.
part proofs/rulings

import ./cases { Account, Case, Comparison, Standing, are_the_rounds, open_cases }
import ./downtime { follow_machines }
import ./policy { Policy, is_nearly_all }
import ./results { TestResult }
import ./rules/outage_rules
import ./witnesses { are_compared, compare_suspects, told_is_witnessed, witnessed }

// Fewer tests than this could agree or disagree by luck.
const tests_to_compare = 3

// Returns a case for each round, with its final standing.
pub fn rule_on_rounds(history: [TestResult], policy: Policy) -> List<Case> {
  claim are_well_ruled(result, history, policy)
  claim every case in result { not is_refuted_suspect(case, policy) }

  var cases = open_cases(history, policy)

  // Working rounds are asked first, so that two bad machines can't vouch for each other. But if a
  // revision broke everything, the only witnesses will be rounds that failed everything too.
  rule_by_working_rounds(history, edit cases, policy)
  spec unmarked = cases
  witnesses.mark_contradicted(history, edit cases)
  prove every case in cases { is_marked_if_discredited(case, history, policy) } by {
    witnesses.contradictions_are_in_cases(history, unmarked, policy)
  }

  loop {
    // Of those, the bad ones are found before any is cleared, or they could be what clears it.
    confirm_until_settled(history, edit cases, policy)
    uncleared = cases.map(case => case.standing)
    clear_until_settled(history, edit cases, policy)

    // This needs no pass of its own, since the clearing left every suspect's account up to date.
    if not confirm_refuted(edit cases, policy) { return cases }

    // A cleared machine's small rounds have shown up another bad one. It may have helped to clear
    // others, so the clearing is done again without it.
    for i, edit case in cases {
      if case.standing is :cleared { case.standing = uncleared[i] }
    }
  }
}

// Working rounds can both confirm and clear, and one pass is enough, since no ruling changes them.
fn rule_by_working_rounds(history: [TestResult], edit cases: [Case], policy: Policy) {
  proved require are_the_rounds(cases, history, policy)
  proved require every case in cases { case.is_newly_opened() }
  claim are_the_rounds(cases, history, policy)
  claim every case in cases { is_ruled_fairly(case, history, policy) }

  is_witness = cases.map(case => case.standing is :working)
  compare_suspects(history, edit cases, is_witness)
  spec compared = cases
  for edit case in cases {
    if case.standing is :suspected { case.standing = ruling_on(case, case.account, policy) }
  }

  proof working_rulings_are_fair(history, compared, cases, is_witness, policy)
}

// One confirmation can lead to another, since a confirmed round is no longer a witness.
fn confirm_until_settled(history: [TestResult], edit cases: [Case], policy: Policy) {
  proved require are_well_ruled(cases, history, policy)
  claim are_well_ruled(cases, history, policy) and are_same_rounds(cases, old cases)

  loop {
    compare_suspects(history, edit cases, mark_not_known_bad(history, cases, policy))
    if not confirm_refuted(edit cases, policy) { return }
  }
}

// One clearing can lead to another, since a cleared machine's later small rounds become witnesses.
// The last pass changes no standing, so it leaves every suspect's account up to date.
fn clear_until_settled(history: [TestResult], edit cases: [Case], policy: Policy) {
  proved require are_well_ruled(cases, history, policy)
  claim are_well_ruled(cases, history, policy) and are_same_rounds(cases, old cases)

  loop {
    is_witness = mark_not_known_bad(history, cases, policy)
    compare_suspects(history, edit cases, is_witness)
    spec compared = cases
    has_cleared = clear_reproduced(history, edit cases, is_witness, policy)
    proof clearings_are_fair(history, compared, cases, is_witness, policy)
    if not has_cleared { return }
  }
}

// Says for each case whether it may be a witness, which it may unless it's known to be bad.
fn mark_not_known_bad(history: [TestResult], cases: [Case], policy: Policy) -> List<Bool> {
  proved require are_the_rounds(cases, history, policy)
  claim result.size == cases.size
  claim every i, case in cases { case.standing is not :confirmed or not result[i] }

  (blames, _) = follow_machines(history, cases, policy)
  blames.map(blame => blame is none or blame == :suspected)
}

// Confirms each suspect whose account refutes it, and returns whether there was one.
fn confirm_refuted(edit cases: [Case], policy: Policy) -> Bool {
  claim result == any case in old cases { is_refuted_suspect(case, policy) }
  claim every i, before in old cases {
    standing = if is_refuted_suspect(before, policy) { :confirmed } else { before.standing }
    cases[i] == Case { ..before, standing }
  }

  var has_confirmed = false
  for edit case in cases {
    if case.standing is :suspected and ruling_on(case, case.account, policy) is :confirmed {
      case.standing = :confirmed
      has_confirmed = true
    }
  }

  has_confirmed
}

// Clears each suspect whose account reproduces its failures, and returns whether there was one. It
// can't be contradicted, and the credible witnesses have to be enough without the rest.
fn clear_reproduced(
  history: [TestResult],
  edit cases: [Case],
  is_witness: [Bool],
  policy: Policy,
) -> Bool {
  proved require is_witness.size == cases.size and are_compared(cases, history, is_witness)
  claim are_cleared_by(cases, history, old cases, is_witness, policy)

  // A second pass over the history is only made if it could change a ruling.
  is_credible = List.filled_by(cases.size, i => is_witness[i] and not cases[i].is_contradicted)
  prove is_credible == credible_among(cases, is_witness)
  credible = if is_credible != is_witness {
    some(witnesses.gather(history, cases, is_credible))
  } else {
    none
  }

  var has_cleared = false
  for edit case in cases {
    if case.standing is not :suspected or case.is_contradicted { continue }
    if ruling_on(case, case.account, policy) is not :cleared { continue }
    if credible is some(testimonies) {
      unhelped = witnesses.account_of(history, case, testimonies)
      proof told_is_witnessed(unhelped, case, testimonies, history, old cases, is_credible)
      if ruling_on(case, unhelped, policy) is not :cleared { continue }
    }

    case.standing = :cleared
    has_cleared = true
  }

  has_cleared
}

// The standing that this account gives a suspected round.
fn ruling_on(case: Case, account: Account, policy: Policy) -> Standing {
  Account { of_all, of_new } = account
  if not is_enough_to_judge(of_all, case.round.failures) { return :suspected }
  if not is_nearly_all(of_all.reproduced, of_all.compared, policy) { return :confirmed }

  // A test that was already failing would fail anywhere, and is often rerun first. So it can't
  // speak for the failures that haven't been compared.
  is_fair_sample = is_nearly_all(of_all.reproduced, case.round.failures, policy)
    or of_new.reproduced >= min(tests_to_compare, case.new_failures.size)
  if is_fair_sample { :cleared } else { :suspected }
}

// Whether enough of a round's failed tests have run elsewhere to say whose fault they are.
pub fn is_enough_to_judge(elsewhere: Comparison, failures: Size) -> Bool {
  elsewhere.compared >= min(tests_to_compare, failures)
}
