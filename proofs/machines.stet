// The terms and lemmas that tie the steps of `diagnose` to the rules in outage_rules.stet.
part of machines

spec fn speaks_about(case: Case, machine: Str) -> Bool {
  case.standing is :working or case.round.machine != machine
}

// Whether the round, at one of these positions, saw something of a test that speaks about a
// machine.
spec fn saw(
  case: Case,
  history: [TestResult],
  positions: [Size],
  seen: Seen,
  revision: Str,
  name: Str,
  machine: Str,
) -> Bool {
  speaks_about(case, machine) and case.round.revision == revision and any at in positions {
    history.get(at) is some(run) and run.test == name and outage_rules.shows(run, seen)
  }
}

spec fn Testimony.tells(self, seen: Seen, machine: Str) -> Bool {
  if seen is :failure { @failed.covers(machine) } else { @ran.covers(machine) }
}

// Whether the testimonies are the earlier ones, plus what the round saw at these positions.
spec fn has_heard(
  testimonies: Map<(Str, Str), Testimony>,
  earlier: Map<(Str, Str), Testimony>,
  history: [TestResult],
  case: Case,
  positions: [Size],
) -> Bool {
  every key, testimony in testimonies {
    earlier.get(key) is some(before) and every machine: Str {
      every seen: Seen {
        testimony.tells(seen, machine)
          == (before.tells(seen, machine)
            or saw(case, history, positions, seen, key.0, key.1, machine))
      }
    }
  }
}

spec fn witnesses_saw(
  history: [TestResult],
  cases: [Case],
  is_witness: [Bool],
  seen: Seen,
  revision: Str,
  name: Str,
  machine: Str,
) -> Bool {
  any i, case in cases {
    is_witness.get(i) == true
      and saw(case, history, case.round.positions, seen, revision, name, machine)
  }
}

// Whether each testimony tells just what the witnesses saw.
spec fn is_faithful(
  testimonies: Map<(Str, Str), Testimony>,
  history: [TestResult],
  cases: [Case],
  is_witness: [Bool],
) -> Bool {
  every key, testimony in testimonies {
    every machine: Str {
      every seen: Seen {
        testimony.tells(seen, machine)
          == witnesses_saw(history, cases, is_witness, seen, key.0, key.1, machine)
      }
    }
  }
}

// Whether this result has a testimony, if it's a failure.
spec fn is_asked(testimonies: Map<(Str, Str), Testimony>, history: [TestResult], at: Int) -> Bool {
  history.get(at) is some(run)
    and (run.outcome is :passed or testimonies.has((run.revision[..], run.test[..])))
}

spec fn is_told(
  testimonies: Map<(Str, Str), Testimony>,
  history: [TestResult],
  at: Int,
  seen: Seen,
) -> Bool {
  history.get(at) is some(run)
    and run.outcome is :failed
    and testimonies.get((run.revision[..], run.test[..])) is some(testimony)
    and testimony.tells(seen, run.machine)
}

spec fn is_witnessed(
  history: [TestResult],
  cases: [Case],
  is_witness: [Bool],
  at: Int,
  seen: Seen,
) -> Bool {
  history.get(at) is some(run)
    and run.outcome is :failed
    and witnesses_saw(history, cases, is_witness, seen, run.revision, run.test, run.machine)
}

// How many of the failures at these positions the witnesses saw run, or fail.
spec fn witnessed(
  history: [TestResult],
  cases: [Case],
  is_witness: [Bool],
  positions: [Size],
  seen: Seen,
) -> Int {
  opaque

  positions.count(at => is_witnessed(history, cases, is_witness, at, seen))
}

// The standing that these witnesses give a suspected round.
spec fn ruling_of(
  case: Case,
  history: [TestResult],
  cases: [Case],
  is_witness: [Bool],
  policy: Policy,
) -> Standing {
  compared = witnessed(history, cases, is_witness, case.round.positions, :any_run)
  reproduced = witnessed(history, cases, is_witness, case.round.positions, :failure)
  if compared < min(3, case.round.failures) { return :suspected }
  if not outage_rules.is_nearly_all(reproduced, compared, policy) { return :confirmed }

  is_fair_sample = outage_rules.is_nearly_all(reproduced, case.round.failures, policy)
    or witnessed(history, cases, is_witness, case.new_failures, :failure)
      >= min(3, case.new_failures.size)
  if is_fair_sample { :cleared } else { :suspected }
}

// Whether a round that was suspected has the standing that these witnesses give it, if that's one
// of the rulings and nothing bars it.
spec fn was_ruled_on(
  case: Case,
  history: [TestResult],
  cases: [Case],
  is_witness: [Bool],
  is_credible: [Bool],
  rulings: [Standing],
  policy: Policy,
) -> Bool {
  ruling = ruling_of(case, history, cases, is_witness, policy)
  is_barred = ruling is :cleared
    and (case.is_contradicted
      or ruling_of(case, history, cases, is_credible, policy) is not :cleared)
  case.standing == if rulings.has(ruling) and not is_barred { ruling } else { :suspected }
}

proof fn told_is_witnessed(
  testimonies: Map<(Str, Str), Testimony>,
  history: [TestResult],
  cases: [Case],
  is_witness: [Bool],
  positions: [Size],
) {
  require is_faithful(testimonies, history, cases, is_witness)
  require every at in positions { is_asked(testimonies, history, at) }
  claim every seen: Seen {
    positions.count(at => is_told(testimonies, history, at, seen))
      == witnessed(history, cases, is_witness, positions, seen)
  } by {
    count_same(
      positions,
      at => is_told(testimonies, history, at, seen),
      at => is_witnessed(history, cases, is_witness, at, seen),
    )
  }
}

spec fn is_judged_fairly(case: Case, history: [TestResult], policy: Policy) -> Bool {
  match case.standing {
    :working | :too_small => true
    :cleared => outage_rules.is_reproduced(history, case.round.positions, policy)
      and outage_rules.is_fair_sample(
        history, case.round.positions, :those_and_other_machines, policy,
      )
    :suspected | :confirmed =>
      not outage_rules.is_vouched_for(history, case.round.positions, policy)
  }
}

spec fn is_confirmed_if_refuted(case: Case, history: [TestResult], policy: Policy) -> Bool {
  case.standing is not :suspected
    or not outage_rules.is_well_compared(history, case.round.positions, policy)
    or outage_rules.is_reproduced(history, case.round.positions, policy)
}

spec fn is_backed_if_cleared(case: Case, history: [TestResult], policy: Policy) -> Bool {
  case.standing is not :cleared
    or not (outage_rules.is_discredited(history, case.round.positions, policy)
      or outage_rules.lacks_backing(history, case.round.positions, policy))
}

spec fn is_marked_if_discredited(case: Case, history: [TestResult], policy: Policy) -> Bool {
  case.standing is not :suspected
    or case.is_contradicted
    or not outage_rules.is_discredited(history, case.round.positions, policy)
}

// What holds of a round from the time that working rounds have been heard.
spec fn is_well_heard(case: Case, history: [TestResult], policy: Policy) -> Bool {
  is_judged_fairly(case, history, policy)
    and is_confirmed_if_refuted(case, history, policy)
    and is_backed_if_cleared(case, history, policy)
    and is_marked_if_discredited(case, history, policy)
}

// Whether the cases differ from the earlier ones only in their standings and comparisons.
spec fn are_same_rounds(cases: [Case], earlier: [Case]) -> Bool {
  cases.size == earlier.size and every i, case in cases {
    case.round == earlier[i].round and case.is_contradicted == earlier[i].is_contradicted
  }
}

spec fn passed_in_working_case(
  history: [TestResult],
  cases: [Case],
  revision: Str,
  name: Str,
) -> Bool {
  any case in cases {
    case.standing is :working
      and case.round.revision == revision
      and any at in case.round.positions {
        history.get(at) is some(run) and run.test == name and run.outcome is :passed
      }
  }
}

// Searching the working cases finds every pass that contradicts a failure.
proof fn contradictions_are_in_cases(history: [TestResult], cases: [Case], policy: Policy) {
  require are_the_rounds(cases, history, policy)
  claim every at, run in history {
    if outage_rules.is_contradicted(history, at, policy) {
      passed_in_working_case(history, cases, run.revision, run.test)
    }
  }

  prove every case in cases { case.holds_its_results(history, policy) }
}

// Asking the working cases is the same as searching the history for results in working rounds.
proof fn working_witnesses(
  history: [TestResult],
  cases: [Case],
  is_witness: [Bool],
  round: [Size],
  seen: Seen,
  policy: Policy,
) {
  require are_the_rounds(cases, history, policy)
  require every i, case in cases { is_witness.get(i) == (case.standing is :working) }
  claim witnessed(history, cases, is_witness, round, seen)
    == outage_rules.count_seen(history, round, seen, :working_rounds, policy)

  prove every case in cases { case.holds_its_results(history, policy) }
}

// Whoever is asked, a failing machine isn't heard about itself.
proof fn any_witnesses(
  history: [TestResult],
  cases: [Case],
  is_witness: [Bool],
  round: [Size],
  policy: Policy,
) {
  require are_the_rounds(cases, history, policy)
  claim witnessed(history, cases, is_witness, round, :failure)
    <= outage_rules.count_seen(history, round, :failure, :those_and_other_machines, policy)

  prove every case in cases { case.holds_its_results(history, policy) }
}

// What's reproduced by witnesses that aren't discredited is backed.
proof fn credible_witnesses(
  history: [TestResult],
  cases: [Case],
  is_credible: [Bool],
  round: [Size],
  policy: Policy,
) {
  require are_the_rounds(cases, history, policy)
  require every i, case in cases {
    is_credible.get(i) != true
      or not outage_rules.is_discredited(history, case.round.positions, policy)
  }

  claim witnessed(history, cases, is_credible, round, :failure)
    <= outage_rules.count_backed(history, round, policy)

  prove every case in cases { case.holds_its_results(history, policy) }
}

spec fn is_reported_as(case: Case, outage: Outage) -> Bool {
  outage.machine == case.round.machine
    and outage.revision == case.round.revision
    and outage.job == case.round.job
    and outage.is_after_cut == case.round.is_after_cut
    and outage.positions == case.round.positions
    and outage.failures == case.round.failures
    and outage.elsewhere == case.elsewhere
}

// Whether the outages are just the rounds that have a blame.
spec fn are_reported_as(cases: [Case], blames: [Blame?], outages: [Outage]) -> Bool {
  blames.size == cases.size
    and (every outage in outages {
      any i, case in cases { blames[i] == outage.blame and is_reported_as(case, outage) }
    })
    and every i, case in cases {
      blames[i] is none
        or any outage in outages { blames[i] == outage.blame and is_reported_as(case, outage) }
    }
}

proof fn relapses_are_reported(
  history: [TestResult],
  cases: [Case],
  blames: [Blame?],
  outages: [Outage],
  policy: Policy,
) {
  require are_the_rounds(cases, history, policy)
  require are_explained(blames, cases) and are_reported_as(cases, blames, outages)
  claim outage_rules.relapses_have_causes(outages, policy)
  claim every case in cases {
    case.standing is not :confirmed | :suspected
      or outage_rules.went_down(case.round.machine, outages)
  }
}

proof fn down_time_is_reported(
  history: [TestResult],
  cases: [Case],
  blames: [Blame?],
  outages: [Outage],
  policy: Policy,
) {
  require are_the_rounds(cases, history, policy)
  require are_explained(blames, cases) and are_reported_as(cases, blames, outages)
  require discounts_down_time(blames, history, cases, policy)
  claim outage_rules.down_time_is_discounted(history, outages, policy)

  prove every case in cases { case.holds_its_results(history, policy) }
}
