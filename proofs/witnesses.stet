// The terms and lemmas that tie the testimonies to what the history says was seen elsewhere.
part of witnesses

spec fn speaks_about(case: Case, machine: Str) -> Bool {
  case.standing is :working or case.round.machine != machine
}

// Whether the round, at one of these positions, saw something of a test that speaks about a
// machine.
spec fn saw(
  case: Case,
  history: [TestResult],
  positions: [Size],
  seen: Seen,
  revision: Str,
  name: Str,
  machine: Str,
) -> Bool {
  speaks_about(case, machine) and case.round.revision == revision and any at in positions {
    history.get(at) is some(run) and run.test == name and outage_rules.shows(run, seen)
  }
}

spec fn Testimony.tells(self, seen: Seen, machine: Str) -> Bool {
  if seen is :failure { @failed.covers(machine) } else { @ran.covers(machine) }
}

// Whether the testimonies are the earlier ones, plus what the round saw at these positions.
spec fn has_testified(
  testimonies: Testimonies,
  earlier: Testimonies,
  history: [TestResult],
  case: Case,
  positions: [Size],
) -> Bool {
  every key, testimony in testimonies {
    earlier.get(key) is some(before) and every machine: Str {
      every seen: Seen {
        testimony.tells(seen, machine)
          == (before.tells(seen, machine)
            or saw(case, history, positions, seen, key.0, key.1, machine))
      }
    }
  }
}

spec fn witnesses_saw(
  history: [TestResult],
  cases: [Case],
  is_witness: [Bool],
  seen: Seen,
  revision: Str,
  name: Str,
  machine: Str,
) -> Bool {
  any i, case in cases {
    is_witness.get(i) == true
      and saw(case, history, case.round.positions, seen, revision, name, machine)
  }
}

// Whether each testimony tells just what the witnesses saw.
spec fn is_faithful(
  testimonies: Testimonies,
  history: [TestResult],
  cases: [Case],
  is_witness: [Bool],
) -> Bool {
  every key, testimony in testimonies {
    every machine: Str {
      every seen: Seen {
        testimony.tells(seen, machine)
          == witnesses_saw(history, cases, is_witness, seen, key.0, key.1, machine)
      }
    }
  }
}

// Whether this result has a testimony, if it's a failure.
spec fn is_asked(testimonies: Testimonies, history: [TestResult], at: Int) -> Bool {
  history.get(at) is some(run)
    and (run.outcome is :passed or testimonies.has((run.revision[..], run.test[..])))
}

spec fn is_told(testimonies: Testimonies, history: [TestResult], at: Int, seen: Seen) -> Bool {
  history.get(at) is some(run)
    and run.outcome is :failed
    and testimonies.get((run.revision[..], run.test[..])) is some(testimony)
    and testimony.tells(seen, run.machine)
}

// Whether a comparison counts what the testimonies tell of the failures at these positions.
spec fn is_tallied(
  comparison: Comparison,
  testimonies: Testimonies,
  history: [TestResult],
  positions: [Size],
) -> Bool {
  comparison.compared == positions.count(at => is_told(testimonies, history, at, :any_run))
    and comparison.reproduced == positions.count(at => is_told(testimonies, history, at, :failure))
    and every at in positions { is_asked(testimonies, history, at) }
}

spec fn is_witnessed(
  history: [TestResult],
  cases: [Case],
  is_witness: [Bool],
  at: Int,
  seen: Seen,
) -> Bool {
  history.get(at) is some(run)
    and run.outcome is :failed
    and witnesses_saw(history, cases, is_witness, seen, run.revision, run.test, run.machine)
}

// How many of the failures at these positions the witnesses saw run, or fail.
pub spec fn witnessed(
  history: [TestResult],
  cases: [Case],
  is_witness: [Bool],
  positions: [Size],
  seen: Seen,
) -> Int {
  opaque

  positions.count(at => is_witnessed(history, cases, is_witness, at, seen))
}

// Whether an account counts just what these witnesses saw of the round's failures.
spec fn is_account_of(
  account: Account,
  case: Case,
  history: [TestResult],
  cases: [Case],
  is_witness: [Bool],
) -> Bool {
  positions = case.round.positions
  account.of_all.compared == witnessed(history, cases, is_witness, positions, :any_run)
    and account.of_all.reproduced == witnessed(history, cases, is_witness, positions, :failure)
    and account.of_new.reproduced
      == witnessed(history, cases, is_witness, case.new_failures, :failure)
}

// Whether each suspected round has these witnesses' account.
pub spec fn are_compared(cases: [Case], history: [TestResult], is_witness: [Bool]) -> Bool {
  every case in cases {
    case.standing is not :suspected or is_account_of(case.account, case, history, cases, is_witness)
  }
}

// An account that's taken from faithful testimonies is the witnesses' own.
pub proof fn told_is_witnessed(
  account: Account,
  case: Case,
  testimonies: Testimonies,
  history: [TestResult],
  cases: [Case],
  is_witness: [Bool],
) {
  require is_faithful(testimonies, history, cases, is_witness)
  require is_tallied(account.of_all, testimonies, history, case.round.positions)
  require is_tallied(account.of_new, testimonies, history, case.new_failures)
  claim is_account_of(account, case, history, cases, is_witness)

  counts_agree(testimonies, history, cases, is_witness, case.round.positions)
  counts_agree(testimonies, history, cases, is_witness, case.new_failures)  // And for the new ones.
}

proof fn counts_agree(
  testimonies: Testimonies,
  history: [TestResult],
  cases: [Case],
  is_witness: [Bool],
  positions: [Size],
) {
  require is_faithful(testimonies, history, cases, is_witness)
  require every at in positions { is_asked(testimonies, history, at) }
  claim every seen: Seen {
    positions.count(at => is_told(testimonies, history, at, seen))
      == witnessed(history, cases, is_witness, positions, seen)
  } by {
    count_same(
      positions,
      at => is_told(testimonies, history, at, seen),
      at => is_witnessed(history, cases, is_witness, at, seen),
    )
  }
}

// What a witness saw doesn't depend on its own account.
proof fn accounts_still_hold(
  history: [TestResult],
  cases: [Case],
  earlier: [Case],
  is_witness: [Bool],
) {
  require cases.size == earlier.size
  require every i, case in cases {
    case.round == earlier[i].round and case.standing == earlier[i].standing
  }

  require every case in cases {
    case.standing is not :suspected
      or is_account_of(case.account, case, history, earlier, is_witness)
  }

  claim are_compared(cases, history, is_witness)

  prove every positions: [Size] {
    every seen: Seen {
      witnessed(history, cases, is_witness, positions, seen)
        == witnessed(history, earlier, is_witness, positions, seen)
    }
  }
}

// Asking the working cases is the same as searching the history for results in working rounds.
pub proof fn working_witnesses(
  history: [TestResult],
  cases: [Case],
  is_witness: [Bool],
  round: [Size],
  seen: Seen,
  policy: Policy,
) {
  require are_the_rounds(cases, history, policy)
  require every i, case in cases { is_witness.get(i) == (case.standing is :working) }
  claim witnessed(history, cases, is_witness, round, seen)
    == outage_rules.count_seen(history, round, seen, :working_rounds, policy)

  prove every case in cases { case.holds_its_results(history, policy) }
}

// Whoever is asked, a failing machine isn't asked about itself.
pub proof fn any_witnesses(
  history: [TestResult],
  cases: [Case],
  is_witness: [Bool],
  round: [Size],
  policy: Policy,
) {
  require are_the_rounds(cases, history, policy)
  claim witnessed(history, cases, is_witness, round, :failure)
    <= outage_rules.count_seen(history, round, :failure, :those_and_other_machines, policy)

  prove every case in cases { case.holds_its_results(history, policy) }
}

// What's reproduced by witnesses that aren't discredited is backed.
pub proof fn credible_witnesses(
  history: [TestResult],
  cases: [Case],
  is_credible: [Bool],
  round: [Size],
  policy: Policy,
) {
  require are_the_rounds(cases, history, policy)
  require every i, case in cases {
    is_credible.get(i) != true
      or not outage_rules.is_discredited(history, case.round.positions, policy)
  }

  claim witnessed(history, cases, is_credible, round, :failure)
    <= outage_rules.count_backed(history, round, policy)

  prove every case in cases { case.holds_its_results(history, policy) }
}

spec fn passed_in_working_case(
  history: [TestResult],
  cases: [Case],
  revision: Str,
  name: Str,
) -> Bool {
  any case in cases {
    case.standing is :working
      and case.round.revision == revision
      and any at in case.round.positions {
        history.get(at) is some(run) and run.test == name and run.outcome is :passed
      }
  }
}

// Searching the working cases finds every pass that contradicts a failure.
pub proof fn contradictions_are_in_cases(history: [TestResult], cases: [Case], policy: Policy) {
  require are_the_rounds(cases, history, policy)
  claim every at, run in history {
    if outage_rules.is_contradicted(history, at, policy) {
      passed_in_working_case(history, cases, run.revision, run.test)
    }
  }

  prove every case in cases { case.holds_its_results(history, policy) }
}
