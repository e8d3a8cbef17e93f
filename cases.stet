// Opens a case for each round: a record of what's known so far about whose fault its failures are.
part proofs/cases

import ./policy { Policy, is_nearly_all }
import ./results { TestResult }
import ./rounds { Round, split }
import ./rules/outage_rules

// What a round shows, leaving aside its machine's earlier rounds.
pub type Standing =
  | working    // It didn't fail nearly everything.
  | too_small  // It did, but ran too few tests for that to point at the machine.
  | suspected
  | confirmed
  | cleared  // Other runs reproduced its failures.

// How many of a round's failed tests also ran elsewhere, and how many of those failed there too.
pub data Comparison { compared: Size = 0, reproduced: Size = 0 }

// What some witnesses saw of a round's failures, and of just the new ones.
pub data Account { of_all: Comparison = Comparison {}, of_new: Comparison = Comparison {} }

pub data Case {
  round: Round,
  standing: Standing,
  // The positions of its failures, apart from those of tests that were already failing.
  new_failures: List<Size>,
  // What the witnesses said when they were last asked. They're only asked while it's suspected, so
  // a confirmed round keeps the account that confirmed it.
  account: Account = Account {},
  // Whether working rounds left it suspected, and one of them passed a test that it failed.
  is_contradicted: Bool = false,
}

// Returns the cases in the order of their first results. Each large failing round is suspected.
pub fn open_cases(history: [TestResult], policy: Policy) -> List<Case> {
  claim are_the_rounds(result, history, policy)
  claim every case in result { case.is_newly_opened() }

  rounds = split(history, policy)
  is_new = mark_new_failures(history, mark_working(history.size, rounds, policy), policy)
  rounds.map(round => Case {
    round,
    standing: first_look(round, policy),
    new_failures: round.positions.filter(at => is_new[at]),
  })
}

pub fn is_large(round: Round, policy: Policy) -> Bool {
  round.positions.size >= policy.outage_tests
}

fn first_look(round: Round, policy: Policy) -> Standing {
  if not is_nearly_all(round.failures, round.positions.size, policy) { return :working }
  if is_large(round, policy) { :suspected } else { :too_small }
}

// Says for each position in a history of this size whether it's in a working round.
fn mark_working(size: Size, rounds: [Round], policy: Policy) -> List<Bool> {
  claim result.size == size
  claim every at in 0..size {
    result[at] == any round in rounds {
      first_look(round, policy) is :working and round.positions.has(at)
    }
  }

  var is_working = List.filled(size, false)
  for round in rounds {
    if first_look(round, policy) is not :working { continue }
    for at in round.positions { is_working[at] = true }
  }

  is_working
}

// Says for each result whether it's a failure of a test that wasn't already failing. Only working
// rounds are believed, or one outage would make every failure in the next look old.
fn mark_new_failures(history: [TestResult], is_working: [Bool], policy: Policy) -> List<Bool> {
  proved require is_working.size == history.size
  proved require every at in 0..history.size {
    is_working[at] == outage_rules.is_working(history, at, policy)
  }

  claim result.size == history.size
  claim every at in 0..history.size {
    result[at] == outage_rules.is_new_failure(history, at, policy)
  }

  var is_new = List<Bool>(), failing = Set<Str>()
  for at, run in history {
    invariant every name: Str {
      failing.has(name) == outage_rules.was_failing(history, name, at, policy)
    }

    is_new.push(run.outcome is :failed and not failing.has(run.test))
    if not is_working[at] { continue }
    if run.outcome is :failed { failing.add(run.test) } else { failing.swap_remove(run.test) }
  }

  is_new
}
