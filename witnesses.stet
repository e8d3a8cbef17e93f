// Gathers what other rounds saw of the tests that a suspected round failed. A round that's asked is
// a witness, and what the witnesses saw of one test on one revision is a testimony. The caller
// chooses the witnesses, and decides what follows from them.
part proofs/witnesses

import ./cases { Account, Case, Comparison, are_the_rounds }
import ./policy { Policy }
import ./results { TestResult }
import ./rules/outage_rules { Seen }

// Asks the witnesses about each suspected round, and keeps their account in its case. It makes no
// ruling. `is_witness` says for each case whether its round is asked.
pub fn compare_suspects(history: [TestResult], edit cases: [Case], is_witness: [Bool]) {
  claim are_compared(cases, history, is_witness)
  claim every i, before in old cases {
    account = if before.standing is :suspected { cases[i].account } else { before.account }
    cases[i] == Case { ..before, account }
  }

  testimonies = gather(history, cases, is_witness)
  for edit case in cases {
    if case.standing is not :suspected { continue }
    case.account = account_of(history, case, testimonies)
    proof told_is_witnessed(case.account, case, testimonies, history, old cases, is_witness)
  }

  proof accounts_still_hold(history, cases, old cases, is_witness)
}

// Which machines a result can speak about. A machine that's failing everything can't vouch for
// itself, so what it alone has seen only speaks about the others.
type Reach = nobody | all_but(Str) | everybody

fn Reach.covers(self, machine: Str) -> Bool {
  match self {
    :nobody => false
    :all_but(witness) => witness != machine
    :everybody => true
  }
}

fn Reach.with_witness(self, case: Case) -> Reach {
  claim every other: Str {
    result.covers(other) == (@covers(other) or speaks_about(case, other))
  }

  machine = case.round.machine
  if case.standing is :working or @covers(machine) { :everybody } else { :all_but(machine) }
}

// What the witnesses saw of one test on one revision.
pub data Testimony { ran: Reach = :nobody, failed: Reach = :nobody }

// The testimonies, by revision and test.
pub type Testimonies = Map<(Str, Str), Testimony>

// Returns a testimony for each revision and test in the suspected rounds.
pub fn gather(history: [TestResult], cases: [Case], is_witness: [Bool]) -> Testimonies {
  claim is_faithful(result, history, cases, is_witness)

  var testimonies = Testimonies()
  for case in cases {
    if case.standing is not :suspected { continue }
    for at in case.round.positions {
      testimonies.put((case.round.revision, history[at].test[..]), Testimony {})
    }
  }

  for i, case in cases {
    invariant is_faithful(testimonies, history, cases[..i], is_witness)

    if is_witness[i] { testify(history, case, edit testimonies) }
  }

  testimonies
}

// Adds what one round saw of the tests that have testimonies.
fn testify(history: [TestResult], case: Case, edit testimonies: Testimonies) {
  from case
  claim has_testified(testimonies, old testimonies, history, case, case.round.positions)

  for i, at in case.round.positions {
    invariant has_testified(testimonies, old testimonies, history, case, case.round.positions[..i])

    edit testimony = testimonies.get((case.round.revision, history[at].test[..])) else continue
    testimony.ran = testimony.ran.with_witness(case)
    if history[at].outcome is :failed { testimony.failed = testimony.failed.with_witness(case) }
  }
}

// Takes one of the suspected rounds that the testimonies were gathered for.
pub fn account_of(history: [TestResult], case: Case, testimonies: Testimonies) -> Account {
  claim is_tallied(result.of_all, testimonies, history, case.round.positions)
  claim is_tallied(result.of_new, testimonies, history, case.new_failures)

  Account {
    of_all: compare(history, case.round.positions, testimonies),
    of_new: compare(history, case.new_failures, testimonies),
  }
}

// Looks up what the witnesses saw of each test that failed at these positions.
fn compare(history: [TestResult], positions: [Size], testimonies: Testimonies) -> Comparison {
  claim is_tallied(result, testimonies, history, positions)

  var elsewhere = Comparison {}
  for at in positions {
    run = history[at]
    if run.outcome is :passed { continue }
    testimony = testimonies[(run.revision[..], run.test[..])]
    if testimony.ran.covers(run.machine) { elsewhere.compared += 1 }
    if testimony.failed.covers(run.machine) { elsewhere.reproduced += 1 }
  }

  elsewhere
}

// Notes which suspected rounds failed a test that passed on their revision in a working round.
pub fn mark_contradicted(history: [TestResult], edit cases: [Case]) {
  claim every i, case in cases {
    before = (old cases)[i]
    case.round == before.round
      and case.standing == before.standing
      and case.new_failures == before.new_failures
  }

  claim every case in cases {
    case.standing is not :suspected or case.is_contradicted or every at in case.round.positions {
      history.get(at) is some(run)
        and (run.outcome is :passed
          or not passed_in_working_case(history, old cases, case.round.revision, run.test))
    }
  }

  passes = passes_beside_suspects(history, cases)
  for edit case in cases {
    case.is_contradicted = case.standing is :suspected and case.round.positions.any(at => {
      history[at].outcome is :failed and passes.has((case.round.revision, history[at].test[..]))
    })
  }
}

// The revision and test of each pass in a working round, on the revisions that have a suspect.
fn passes_beside_suspects(history: [TestResult], cases: [Case]) -> Set<(Str, Str)> {
  claim every case in cases {
    case.standing is not :suspected or every name: Str {
      if passed_in_working_case(history, cases, case.round.revision, name) {
        result.has((case.round.revision, name))
      }
    }
  }

  var revisions = Set<Str>(), passes = Set<(Str, Str)>()
  for i, case in cases {
    invariant every done in cases[..i] {
      done.standing is not :suspected or revisions.has(done.round.revision)
    }

    if case.standing is :suspected { revisions.add(case.round.revision) }
  }

  for i, case in cases {
    invariant every revision in revisions {
      every name: Str {
        if passed_in_working_case(history, cases[..i], revision, name) {
          passes.has((revision, name))
        }
      }
    }

    if case.standing is not :working or not revisions.has(case.round.revision) { continue }
    spec before = passes
    for j, at in case.round.positions {
      invariant every key in before { passes.has(key) }
      invariant every done in case.round.positions[..j] {
        history.get(done) is some(run)
          and (run.outcome is :failed or passes.has((case.round.revision, run.test[..])))
      }

      if history[at].outcome is :passed { passes.add((case.round.revision, history[at].test[..])) }
    }
  }

  passes
}
