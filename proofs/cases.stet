// The terms that tie the cases to the history's rounds.
part of cases

// Whether the cases are the history's rounds, with no result left out.
pub spec fn are_the_rounds(cases: [Case], history: [TestResult], policy: Policy) -> Bool {
  (every case in cases {
    case.round.is_of(history, policy)
      and case.fits_its_round(policy)
      and case.new_failures == outage_rules.new_failures_in(history, case.round.positions, policy)
  })
    and every at in 0..history.size {
      any case in cases { case.round.positions.has(at) }
    }
}

pub spec fn Case.fits_its_round(self, policy: Policy) -> Bool {
  is_failing = outage_rules.is_nearly_all(@round.failures, @round.positions.size, policy)
  match @standing {
    :working => not is_failing
    :too_small => is_failing and @round.positions.size < policy.outage_tests
    :suspected | :confirmed | :cleared =>
      is_failing and @round.positions.size >= policy.outage_tests
  }
}

pub spec fn Case.holds_its_results(self, history: [TestResult], policy: Policy) -> Bool {
  every at in @round.positions {
    at < history.size
      and history[at].machine == @round.machine
      and history[at].revision == @round.revision
      and outage_rules.is_working(history, at, policy) == (@standing is :working)
  }
}

pub spec fn Case.is_newly_opened(self) -> Bool {
  @standing is :working | :too_small | :suspected and not @is_contradicted
}
