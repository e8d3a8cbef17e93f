// The terms and lemmas that tie the steps of `diagnose` to the rules in outage_rules.stet.
part of machines

// The standing that these witnesses give a suspected round.
spec fn ruling_of(
  case: Case,
  history: [TestResult],
  cases: [Case],
  is_witness: [Bool],
  policy: Policy,
) -> Standing {
  compared = witnessed(history, cases, is_witness, case.round.positions, :any_run)
  reproduced = witnessed(history, cases, is_witness, case.round.positions, :failure)
  if compared < min(3, case.round.failures) { return :suspected }
  if not outage_rules.is_nearly_all(reproduced, compared, policy) { return :confirmed }

  is_fair_sample = outage_rules.is_nearly_all(reproduced, case.round.failures, policy)
    or witnessed(history, cases, is_witness, case.new_failures, :failure)
      >= min(3, case.new_failures.size)
  if is_fair_sample { :cleared } else { :suspected }
}

// Whether a round that was suspected has the standing that these witnesses give it, if that's one
// of the rulings and nothing bars it.
spec fn was_ruled_on(
  case: Case,
  history: [TestResult],
  cases: [Case],
  is_witness: [Bool],
  is_credible: [Bool],
  rulings: [Standing],
  policy: Policy,
) -> Bool {
  ruling = ruling_of(case, history, cases, is_witness, policy)
  is_barred = ruling is :cleared
    and (case.is_contradicted
      or ruling_of(case, history, cases, is_credible, policy) is not :cleared)
  case.standing == if rulings.has(ruling) and not is_barred { ruling } else { :suspected }
}

spec fn is_judged_fairly(case: Case, history: [TestResult], policy: Policy) -> Bool {
  match case.standing {
    :working | :too_small => true
    :cleared => outage_rules.is_reproduced(history, case.round.positions, policy)
      and outage_rules.is_fair_sample(
        history, case.round.positions, :those_and_other_machines, policy,
      )
    :suspected | :confirmed =>
      not outage_rules.is_vouched_for(history, case.round.positions, policy)
  }
}

spec fn is_confirmed_if_refuted(case: Case, history: [TestResult], policy: Policy) -> Bool {
  case.standing is not :suspected
    or not outage_rules.is_well_compared(history, case.round.positions, policy)
    or outage_rules.is_reproduced(history, case.round.positions, policy)
}

spec fn is_backed_if_cleared(case: Case, history: [TestResult], policy: Policy) -> Bool {
  case.standing is not :cleared
    or not (outage_rules.is_discredited(history, case.round.positions, policy)
      or outage_rules.lacks_backing(history, case.round.positions, policy))
}

spec fn is_marked_if_discredited(case: Case, history: [TestResult], policy: Policy) -> Bool {
  case.standing is not :suspected
    or case.is_contradicted
    or not outage_rules.is_discredited(history, case.round.positions, policy)
}

// What holds of a round from the time that working rounds have been heard.
spec fn is_well_heard(case: Case, history: [TestResult], policy: Policy) -> Bool {
  is_judged_fairly(case, history, policy)
    and is_confirmed_if_refuted(case, history, policy)
    and is_backed_if_cleared(case, history, policy)
    and is_marked_if_discredited(case, history, policy)
}

// Whether the cases differ from the earlier ones only in their standings and comparisons.
spec fn are_same_rounds(cases: [Case], earlier: [Case]) -> Bool {
  cases.size == earlier.size and every i, case in cases {
    case.round == earlier[i].round and case.is_contradicted == earlier[i].is_contradicted
  }
}

spec fn is_reported_as(case: Case, outage: Outage) -> Bool {
  outage.machine == case.round.machine
    and outage.revision == case.round.revision
    and outage.job == case.round.job
    and outage.is_after_cut == case.round.is_after_cut
    and outage.positions == case.round.positions
    and outage.failures == case.round.failures
    and outage.elsewhere == case.elsewhere
}

// Whether the outages are just the rounds that have a blame.
spec fn are_reported_as(cases: [Case], blames: [Blame?], outages: [Outage]) -> Bool {
  blames.size == cases.size
    and (every outage in outages {
      any i, case in cases { blames[i] == outage.blame and is_reported_as(case, outage) }
    })
    and every i, case in cases {
      blames[i] is none
        or any outage in outages { blames[i] == outage.blame and is_reported_as(case, outage) }
    }
}

proof fn relapses_are_reported(
  history: [TestResult],
  cases: [Case],
  blames: [Blame?],
  outages: [Outage],
  policy: Policy,
) {
  require are_the_rounds(cases, history, policy)
  require are_explained(blames, cases) and are_reported_as(cases, blames, outages)
  claim outage_rules.relapses_have_causes(outages, policy)
  claim every case in cases {
    case.standing is not :confirmed | :suspected
      or outage_rules.went_down(case.round.machine, outages)
  }
}

proof fn down_time_is_reported(
  history: [TestResult],
  cases: [Case],
  blames: [Blame?],
  outages: [Outage],
  policy: Policy,
) {
  require are_the_rounds(cases, history, policy)
  require are_explained(blames, cases) and are_reported_as(cases, blames, outages)
  require discounts_down_time(blames, history, cases, policy)
  claim outage_rules.down_time_is_discounted(history, outages, policy)

  prove every case in cases { case.holds_its_results(history, policy) }
}
