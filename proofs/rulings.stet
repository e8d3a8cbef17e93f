// The terms and lemmas that tie the rulings to the rules about which rounds are outages.
part of rulings

// The standing that these witnesses give a suspected round.
spec fn ruling_by(
  case: Case,
  history: [TestResult],
  cases: [Case],
  is_witness: [Bool],
  policy: Policy,
) -> Standing {
  compared = witnessed(history, cases, is_witness, case.round.positions, :any_run)
  reproduced = witnessed(history, cases, is_witness, case.round.positions, :failure)
  if compared < min(3, case.round.failures) { return :suspected }
  if not outage_rules.is_nearly_all(reproduced, compared, policy) { return :confirmed }

  new_reproduced = witnessed(history, cases, is_witness, case.new_failures, :failure)
  is_fair_sample = outage_rules.is_nearly_all(reproduced, case.round.failures, policy)
    or new_reproduced >= min(3, case.new_failures.size)
  if is_fair_sample { :cleared } else { :suspected }
}

// Whether a round is still suspected, though its account would confirm it.
pub spec fn is_refuted_suspect(case: Case, policy: Policy) -> Bool {
  Comparison { compared, reproduced } = case.account.of_all
  case.standing is :suspected
    and compared >= min(3, case.round.failures)
    and not outage_rules.is_nearly_all(reproduced, compared, policy)
}

spec fn credible_among(cases: [Case], is_witness: [Bool]) -> [Bool] {
  claim result.size == cases.size
  claim every i, case in cases {
    result[i] == (is_witness.get(i) == true and not case.is_contradicted)
  }

  range_list(0, cases.size).map(i => is_witness.get(i) == true and not cases[i].is_contradicted)
}

// Whether the cases are the earlier ones, with each suspect given these witnesses' ruling.
spec fn are_ruled_by(
  cases: [Case],
  history: [TestResult],
  earlier: [Case],
  is_witness: [Bool],
  policy: Policy,
) -> Bool {
  cases.size == earlier.size and every i, before in earlier {
    ruling = ruling_by(before, history, earlier, is_witness, policy)
    cases[i]
      == if before.standing is :suspected { Case { ..before, standing: ruling } } else { before }
  }
}

// Whether the cases are the earlier ones, with each suspect cleared that isn't contradicted, if
// both the witnesses and the credible ones among them clear it.
spec fn are_cleared_by(
  cases: [Case],
  history: [TestResult],
  earlier: [Case],
  is_witness: [Bool],
  policy: Policy,
) -> Bool {
  cases.size == earlier.size and every i, before in earlier {
    is_cleared = before.standing is :suspected
      and not before.is_contradicted
      and ruling_by(before, history, earlier, is_witness, policy) is :cleared
      and ruling_by(before, history, earlier, credible_among(earlier, is_witness), policy)
        is :cleared
    cases[i] == if is_cleared { Case { ..before, standing: :cleared } } else { before }
  }
}

spec fn is_borne_out(case: Case, history: [TestResult], policy: Policy) -> Bool {
  match case.standing {
    :working | :too_small => true
    :cleared => outage_rules.is_reproduced(history, case.round.positions, policy)
      and outage_rules.is_fair_sample(
        history, case.round.positions, :those_and_other_machines, policy,
      )
    :suspected | :confirmed =>
      not outage_rules.is_vouched_for(history, case.round.positions, policy)
  }
}

spec fn is_confirmed_if_refuted(case: Case, history: [TestResult], policy: Policy) -> Bool {
  case.standing is not :suspected
    or not outage_rules.is_well_compared(history, case.round.positions, policy)
    or outage_rules.is_reproduced(history, case.round.positions, policy)
}

spec fn is_backed_if_cleared(case: Case, history: [TestResult], policy: Policy) -> Bool {
  case.standing is not :cleared
    or not (outage_rules.is_discredited(history, case.round.positions, policy)
      or outage_rules.lacks_backing(history, case.round.positions, policy))
}

spec fn is_ruled_fairly(case: Case, history: [TestResult], policy: Policy) -> Bool {
  is_borne_out(case, history, policy)
    and is_confirmed_if_refuted(case, history, policy)
    and is_backed_if_cleared(case, history, policy)
}

spec fn is_marked_if_discredited(case: Case, history: [TestResult], policy: Policy) -> Bool {
  case.standing is not :suspected
    or case.is_contradicted
    or not outage_rules.is_discredited(history, case.round.positions, policy)
}

// What holds of the cases from the time that the contradicted ones have been marked.
pub spec fn are_well_ruled(cases: [Case], history: [TestResult], policy: Policy) -> Bool {
  are_the_rounds(cases, history, policy) and every case in cases {
    is_ruled_fairly(case, history, policy) and is_marked_if_discredited(case, history, policy)
  }
}

// Whether the cases differ from the earlier ones only in their standings and accounts.
spec fn are_same_rounds(cases: [Case], earlier: [Case]) -> Bool {
  cases.size == earlier.size and every i, case in cases {
    case.round == earlier[i].round and case.is_contradicted == earlier[i].is_contradicted
  }
}

proof fn working_rulings_are_fair(
  history: [TestResult],
  earlier: [Case],
  cases: [Case],
  is_witness: [Bool],
  policy: Policy,
) {
  require are_the_rounds(earlier, history, policy)
  require every case in earlier { case.is_newly_opened() }
  require every i, case in earlier { is_witness.get(i) == (case.standing is :working) }
  require are_ruled_by(cases, history, earlier, is_witness, policy)

  claim every case in cases {
    is_borne_out(case, history, policy) and is_confirmed_if_refuted(case, history, policy)
  } by {
    working_accounts(history, earlier, is_witness, case.round.positions, policy)
    working_accounts(history, earlier, is_witness, case.new_failures, policy)
  }

  claim every case in cases { is_backed_if_cleared(case, history, policy) } by {
    working_accounts(history, earlier, is_witness, case.round.positions, policy)
    working_accounts(history, earlier, is_witness, case.new_failures, policy)
  }
}

// What working rounds saw of these failures, in the words of the rules.
proof fn working_accounts(
  history: [TestResult],
  cases: [Case],
  is_witness: [Bool],
  round: [Size],
  policy: Policy,
) {
  spec compared = witnessed(history, cases, is_witness, round, :any_run)
  spec reproduced = witnessed(history, cases, is_witness, round, :failure)

  require are_the_rounds(cases, history, policy)
  require every i, case in cases { is_witness.get(i) == (case.standing is :working) }

  claim compared == outage_rules.count_seen(history, round, :any_run, :working_rounds, policy)
  claim reproduced == outage_rules.count_seen(history, round, :failure, :working_rounds, policy)
  claim reproduced
    <= outage_rules.count_seen(history, round, :failure, :those_and_other_machines, policy)
  claim reproduced <= outage_rules.count_backed(history, round, policy)

  witnesses.working_witnesses(history, cases, is_witness, round, :any_run, policy)
  witnesses.working_witnesses(history, cases, is_witness, round, :failure, policy)

  // They're among the witnesses that may be asked, and none is discredited.
  witnesses.any_witnesses(history, cases, is_witness, round, policy)
  witnesses.credible_witnesses(history, cases, is_witness, round, policy)
}

proof fn clearings_are_fair(
  history: [TestResult],
  earlier: [Case],
  cases: [Case],
  is_witness: [Bool],
  policy: Policy,
) {
  spec is_credible = credible_among(earlier, is_witness)

  require are_well_ruled(earlier, history, policy)
  require every i, case in earlier { case.standing is not :confirmed or is_witness.get(i) != true }
  require are_cleared_by(cases, history, earlier, is_witness, policy)

  claim every case in cases { is_borne_out(case, history, policy) } by {
    witnesses.any_witnesses(history, earlier, is_witness, case.round.positions, policy)
    witnesses.any_witnesses(history, earlier, is_witness, case.new_failures, policy)
  }

  claim every case in cases { is_backed_if_cleared(case, history, policy) } by {
    witnesses.credible_witnesses(history, earlier, is_credible, case.round.positions, policy)
    witnesses.credible_witnesses(history, earlier, is_credible, case.new_failures, policy)
  }
}
