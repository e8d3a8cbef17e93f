// The terms and lemmas that tie the steps of `diagnose` to the rules in outage_rules.stet.
part of machines

spec fn Case.fits_its_round(self, policy: Policy) -> Bool {
  is_failing = outage_rules.is_nearly_all(@round.failures, @round.positions.size, policy)
  match @standing {
    :working => not is_failing
    :too_small => is_failing and @round.positions.size < policy.outage_tests
    :suspected | :confirmed | :cleared =>
      is_failing and @round.positions.size >= policy.outage_tests
  }
}

spec fn Case.is_reported_as(self, outage: Outage) -> Bool {
  outage.machine == @round.machine
    and outage.revision == @round.revision
    and outage.job == @round.job
    and outage.is_after_cut == @round.is_after_cut
    and outage.positions == @round.positions
    and outage.failures == @round.failures
    and outage.elsewhere == @elsewhere
}

spec fn Case.speaks_about(self, machine: Str) -> Bool {
  @standing is :working or @round.machine != machine
}

// Whether the round, at one of these positions, saw something of a test that speaks about a
// machine.
spec fn Case.saw(
  self,
  history: [TestResult],
  positions: [Size],
  seen: Seen,
  revision: Str,
  name: Str,
  machine: Str,
) -> Bool {
  @speaks_about(machine) and @round.revision == revision and any at in positions {
    history.get(at) is some(run) and run.test == name and outage_rules.shows(run, seen)
  }
}

spec fn Testimony.tells(self, seen: Seen, machine: Str) -> Bool {
  if seen is :failure { @failed.covers(machine) } else { @ran.covers(machine) }
}

// Whether the testimonies are the earlier ones, plus what the round saw at these positions.
spec fn has_heard(
  testimonies: Map<(Str, Str), Testimony>,
  earlier: Map<(Str, Str), Testimony>,
  history: [TestResult],
  case: Case,
  positions: [Size],
) -> Bool {
  every key, testimony in testimonies {
    earlier.get(key) is some(before) and every machine: Str {
      every seen: Seen {
        testimony.tells(seen, machine)
          == (before.tells(seen, machine)
            or case.saw(history, positions, seen, key.0, key.1, machine))
      }
    }
  }
}

spec fn witnesses_saw(
  history: [TestResult],
  cases: [Case],
  is_witness: [Bool],
  seen: Seen,
  revision: Str,
  name: Str,
  machine: Str,
) -> Bool {
  any i, case in cases {
    is_witness.get(i) == true
      and case.saw(history, case.round.positions, seen, revision, name, machine)
  }
}

// Whether each testimony tells just what the witnesses saw.
spec fn is_faithful(
  testimonies: Map<(Str, Str), Testimony>,
  history: [TestResult],
  cases: [Case],
  is_witness: [Bool],
) -> Bool {
  every key, testimony in testimonies {
    every machine: Str {
      every seen: Seen {
        testimony.tells(seen, machine)
          == witnesses_saw(history, cases, is_witness, seen, key.0, key.1, machine)
      }
    }
  }
}

// Whether this result has a testimony, if it's a failure.
spec fn is_asked(testimonies: Map<(Str, Str), Testimony>, history: [TestResult], at: Int) -> Bool {
  history.get(at) is some(run)
    and (run.outcome is :passed or testimonies.has((run.revision[..], run.test[..])))
}

spec fn is_told(
  testimonies: Map<(Str, Str), Testimony>,
  history: [TestResult],
  at: Int,
  seen: Seen,
) -> Bool {
  history.get(at) is some(run)
    and run.outcome is :failed
    and testimonies.get((run.revision[..], run.test[..])) is some(testimony)
    and testimony.tells(seen, run.machine)
}

spec fn is_witnessed(
  history: [TestResult],
  cases: [Case],
  is_witness: [Bool],
  at: Int,
  seen: Seen,
) -> Bool {
  history.get(at) is some(run)
    and run.outcome is :failed
    and witnesses_saw(history, cases, is_witness, seen, run.revision, run.test, run.machine)
}

// How many of the failures at these positions the witnesses saw run, or fail.
spec fn witnessed(
  history: [TestResult],
  cases: [Case],
  is_witness: [Bool],
  positions: [Size],
  seen: Seen,
) -> Int {
  opaque

  positions.count(at => is_witnessed(history, cases, is_witness, at, seen))
}

// The standing that these witnesses give a suspected round.
spec fn Case.ruling_of(
  self,
  history: [TestResult],
  cases: [Case],
  is_witness: [Bool],
  policy: Policy,
) -> Standing {
  compared = witnessed(history, cases, is_witness, @round.positions, :any_run)
  reproduced = witnessed(history, cases, is_witness, @round.positions, :failure)
  if compared < min(3, @round.failures) { return :suspected }
  if not outage_rules.is_nearly_all(reproduced, compared, policy) { return :confirmed }

  is_fair_sample = outage_rules.is_nearly_all(reproduced, @round.failures, policy)
    or witnessed(history, cases, is_witness, @new_failures, :failure) >= min(3, @new_failures.size)
  if is_fair_sample { :cleared } else { :suspected }
}

// Whether a round that was suspected has the standing that these witnesses give it, if that's one
// of the rulings and nothing bars it.
spec fn Case.was_ruled_on(
  self,
  history: [TestResult],
  cases: [Case],
  is_witness: [Bool],
  is_credible: [Bool],
  rulings: [Standing],
  policy: Policy,
) -> Bool {
  ruling = @ruling_of(history, cases, is_witness, policy)
  is_barred = ruling is :cleared
    and (@is_contradicted or @ruling_of(history, cases, is_credible, policy) is not :cleared)
  @standing == if rulings.has(ruling) and not is_barred { ruling } else { :suspected }
}

proof fn told_is_witnessed(
  testimonies: Map<(Str, Str), Testimony>,
  history: [TestResult],
  cases: [Case],
  is_witness: [Bool],
  positions: [Size],
) {
  require is_faithful(testimonies, history, cases, is_witness)
  require every at in positions { is_asked(testimonies, history, at) }
  claim every seen: Seen {
    positions.count(at => is_told(testimonies, history, at, seen))
      == witnessed(history, cases, is_witness, positions, seen)
  } by {
    count_same(
      positions,
      at => is_told(testimonies, history, at, seen),
      at => is_witnessed(history, cases, is_witness, at, seen),
    )
  }
}

// Whether the cases are the history's rounds, with no result left out.
spec fn are_the_rounds(cases: [Case], history: [TestResult], policy: Policy) -> Bool {
  (every case in cases {
    case.round.is_of(history, policy)
      and case.fits_its_round(policy)
      and case.new_failures == outage_rules.new_failures_in(history, case.round.positions, policy)
  })
    and every at in 0..history.size {
      any case in cases { case.round.positions.has(at) }
    }
}

spec fn Case.is_unheard(self) -> Bool {
  @standing is :working | :too_small | :suspected and not @is_contradicted
}

spec fn Case.is_judged_fairly(self, history: [TestResult], policy: Policy) -> Bool {
  match @standing {
    :working | :too_small => true
    :cleared => outage_rules.is_reproduced(history, @round.positions, policy)
      and outage_rules.is_fair_sample(history, @round.positions, :those_and_other_machines, policy)
    :suspected | :confirmed => not outage_rules.is_vouched_for(history, @round.positions, policy)
  }
}

spec fn Case.is_confirmed_if_refuted(self, history: [TestResult], policy: Policy) -> Bool {
  @standing is not :suspected
    or not outage_rules.is_well_compared(history, @round.positions, policy)
    or outage_rules.is_reproduced(history, @round.positions, policy)
}

spec fn Case.is_backed_if_cleared(self, history: [TestResult], policy: Policy) -> Bool {
  @standing is not :cleared
    or not (outage_rules.is_discredited(history, @round.positions, policy)
      or outage_rules.lacks_backing(history, @round.positions, policy))
}

spec fn Case.is_marked_if_discredited(self, history: [TestResult], policy: Policy) -> Bool {
  @standing is not :suspected
    or @is_contradicted
    or not outage_rules.is_discredited(history, @round.positions, policy)
}

// What holds of a round from the time that working rounds have been heard.
spec fn Case.is_well_heard(self, history: [TestResult], policy: Policy) -> Bool {
  @is_judged_fairly(history, policy)
    and @is_confirmed_if_refuted(history, policy)
    and @is_backed_if_cleared(history, policy)
    and @is_marked_if_discredited(history, policy)
}

// Whether the cases differ from the earlier ones only in their standings and comparisons.
spec fn are_same_rounds(cases: [Case], earlier: [Case]) -> Bool {
  cases.size == earlier.size and every i, case in cases {
    case.round == earlier[i].round and case.is_contradicted == earlier[i].is_contradicted
  }
}

spec fn passed_in_working_case(
  history: [TestResult],
  cases: [Case],
  revision: Str,
  name: Str,
) -> Bool {
  any case in cases {
    case.standing is :working
      and case.round.revision == revision
      and any at in case.round.positions {
        history.get(at) is some(run) and run.test == name and run.outcome is :passed
      }
  }
}

// Searching the working cases finds every pass that contradicts a failure.
proof fn contradictions_are_in_cases(history: [TestResult], cases: [Case], policy: Policy) {
  require are_the_rounds(cases, history, policy)
  claim every at, run in history {
    if outage_rules.is_contradicted(history, at, policy) {
      passed_in_working_case(history, cases, run.revision, run.test)
    }
  }

  prove every case in cases { case.holds_its_results(history, policy) }
}

// Asking the working cases is the same as searching the history for results in working rounds.
proof fn working_witnesses(
  history: [TestResult],
  cases: [Case],
  is_witness: [Bool],
  round: [Size],
  seen: Seen,
  policy: Policy,
) {
  require are_the_rounds(cases, history, policy)
  require every i, case in cases { is_witness.get(i) == (case.standing is :working) }
  claim witnessed(history, cases, is_witness, round, seen)
    == outage_rules.count_seen(history, round, seen, :working_rounds, policy)

  prove every case in cases { case.holds_its_results(history, policy) }
}

// Whoever is asked, a failing machine isn't heard about itself.
proof fn any_witnesses(
  history: [TestResult],
  cases: [Case],
  is_witness: [Bool],
  round: [Size],
  policy: Policy,
) {
  require are_the_rounds(cases, history, policy)
  claim witnessed(history, cases, is_witness, round, :failure)
    <= outage_rules.count_seen(history, round, :failure, :those_and_other_machines, policy)

  prove every case in cases { case.holds_its_results(history, policy) }
}

// What's reproduced by witnesses that aren't discredited is backed.
proof fn credible_witnesses(
  history: [TestResult],
  cases: [Case],
  is_credible: [Bool],
  round: [Size],
  policy: Policy,
) {
  require are_the_rounds(cases, history, policy)
  require every i, case in cases {
    is_credible.get(i) != true
      or not outage_rules.is_discredited(history, case.round.positions, policy)
  }

  claim witnessed(history, cases, is_credible, round, :failure)
    <= outage_rules.count_backed(history, round, policy)

  prove every case in cases { case.holds_its_results(history, policy) }
}

spec fn Case.holds_its_results(self, history: [TestResult], policy: Policy) -> Bool {
  every at in @round.positions {
    at < history.size
      and history[at].machine == @round.machine
      and history[at].revision == @round.revision
      and outage_rules.is_working(history, at, policy) == (@standing is :working)
  }
}
