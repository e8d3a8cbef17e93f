// The terms and lemmas that tie the reported outages to their cases.
part of machines

spec fn is_reported_as(case: Case, outage: Outage) -> Bool {
  outage.machine == case.round.machine
    and outage.revision == case.round.revision
    and outage.job == case.round.job
    and outage.is_after_cut == case.round.is_after_cut
    and outage.positions == case.round.positions
    and outage.failures == case.round.failures
    and outage.elsewhere == case.account.of_all
}

// Whether the outages are just the rounds that have a blame.
spec fn are_reported_as(cases: [Case], blames: [Blame?], outages: [Outage]) -> Bool {
  blames.size == cases.size
    and (every outage in outages {
      any i, case in cases { blames[i] == outage.blame and is_reported_as(case, outage) }
    })
    and every i, case in cases {
      blames[i] is none
        or any outage in outages { blames[i] == outage.blame and is_reported_as(case, outage) }
    }
}

proof fn rulings_are_reported(
  history: [TestResult],
  cases: [Case],
  blames: [Blame?],
  outages: [Outage],
  policy: Policy,
) {
  require are_well_ruled(cases, history, policy)
  require are_explained(blames, cases) and are_reported_as(cases, blames, outages)
  claim outage_rules.bad_rounds_are_outages(history, outages, policy)
  claim outage_rules.contradictions_stand(history, outages, policy)

  prove every case in cases {
    every at in case.round.positions { round_of(history, at, policy) == case.round.positions }
  }

  prove every case in cases {
    case.standing is not :suspected | :confirmed
      or every at in case.round.positions { outage_rules.is_in_outage(outages, at) }
  }
}

proof fn down_time_is_reported(
  history: [TestResult],
  cases: [Case],
  blames: [Blame?],
  outages: [Outage],
  policy: Policy,
) {
  require are_the_rounds(cases, history, policy)
  require are_explained(blames, cases) and are_reported_as(cases, blames, outages)
  require discounts_down_time(blames, history, cases, policy)
  claim outage_rules.down_time_is_discounted(history, outages, policy)

  prove every case in cases { case.holds_its_results(history, policy) }
}
