// Finds the runs that say more about a machine than about the tests.
//
// A round that fails nearly everything isn't always its machine's fault. The revision may have
// broken everything, or the round may be a retry of just the tests that are broken. So it's
// compared with other runs of the same tests on the same revision, and only counts if they fail
// too.
import ./outage_rules
import ./policy { Policy }
import ./results { TestResult }
import ./rounds as attempts { Round }

// Fewer tests than this could agree or disagree by luck.
const tests_to_compare = 3

// Why a round is discounted.
pub type Blame =
  | confirmed  // Tests that it failed passed elsewhere.
  | suspected  // Too few of those tests have run elsewhere, so it may yet be the revision's fault.
  | not_recovered  // The machine hasn't been seen to work since an earlier outage.

// How many of a round's failed tests also ran elsewhere, and how many of those failed there too.
pub data Comparison { compared: Size = 0, reproduced: Size = 0 }

// A round in which a machine failed nearly everything. None of its results count.
pub data Outage {
  machine: Text,
  revision: Text,
  blame: Blame,
  // Where its results are in the history.
  positions: List<Size>,
  failures: Size,
  elsewhere: Comparison,
}

pub data Diagnosis {
  outages: List<Outage>,
  // The machines that haven't been seen to work since their last outage, by name.
  still_down: List<Text>,
}

// What a round shows, leaving aside its machine's earlier rounds.
type Standing =
  | working    // It didn't fail nearly everything.
  | too_small  // It did, but ran too few tests for that to point at the machine.
  | suspected
  | confirmed
  | cleared  // Other runs reproduced its failures.

data Case { round: Round, standing: Standing, elsewhere: Comparison = Comparison {} }

pub fn diagnose(history: [TestResult], policy: Policy) -> Diagnosis {
  claim every outage in result.outages { outage_rules.is_real(outage, history, policy) }
  claim outage_rules.relapses_have_causes(result.outages)
  claim every machine in result.still_down { outage_rules.went_down(machine, result.outages) }

  cases = examine_rounds(history, policy)
  (blames, still_down) = follow_machines(cases, policy)
  Diagnosis { outages: outages_of(cases, blames), still_down }
}

fn examine_rounds(history: [TestResult], policy: Policy) -> List<Case> {
  claim every case in result { case.round.is_of(history) and case.fits_its_round(policy) }

  var cases =
    attempts.split(history).map(round => Case { round, standing: first_look(round, policy) })

  // Working rounds are heard first, so that two bad machines can't vouch for each other. But if a
  // revision broke everything, the only witnesses will be rounds that failed everything too.
  cross_check(history, edit cases, cases.map(case => case.standing is :working), policy)
  (early_blames, _) = follow_machines(cases, policy)
  cross_check(
    history,
    edit cases,
    early_blames.map(blame => blame is none or blame == :suspected),
    policy,
  )

  cases
}

fn outages_of(cases: [Case], blames: [Blame?]) -> List<Outage> {
  require blames.size == cases.size
  claim every outage in result {
    any i, case in cases { blames[i] == outage.blame and case.is_reported_as(outage) }
  }

  claim every machine: Text {
    if took_down(machine, cases, blames, cases.size) { outage_rules.went_down(machine, result) }
  }

  claim if follow_outages(cases, blames) { outage_rules.relapses_have_causes(result) }

  var outages = List<Outage>()
  for i, case in cases {
    invariant every machine: Text {
      if took_down(machine, cases, blames, i) { outage_rules.went_down(machine, outages) }
    }

    invariant if follow_outages(cases, blames) { outage_rules.relapses_have_causes(outages) }

    blame = blames[i] else continue
    Round { machine, revision, positions, failures } = case.round
    outages.push(Outage {
      machine,
      revision,
      blame,
      positions,
      failures,
      elsewhere: case.elsewhere,
    })
  }

  outages
}

fn is_nearly_all(part: Size, whole: Size, policy: Policy) -> Bool {
  part * 100 >= whole * policy.outage_percent
}

fn is_large(round: Round, policy: Policy) -> Bool { round.positions.size >= policy.outage_tests }

fn first_look(round: Round, policy: Policy) -> Standing {
  if not is_nearly_all(round.failures, round.positions.size, policy) { return :working }
  if is_large(round, policy) { :suspected } else { :too_small }
}

// Which machines a result can speak about. A machine that's failing everything can't vouch for
// itself, so what it alone has seen only speaks about the others.
type Reach = nobody | all_but(Str) | everybody

fn Reach.covers(self, machine: Str) -> Bool {
  match self {
    :nobody => false
    :all_but(witness) => witness != machine
    :everybody => true
  }
}

fn Reach.with_witness(self, case: Case) -> Reach {
  machine = case.round.machine
  if case.standing is :working or @covers(machine) { :everybody } else { :all_but(machine) }
}

// What the witnesses saw of one test on one revision.
data Testimony { ran: Reach = :nobody, failed: Reach = :nobody }

// Confirms or clears each suspected round that the witnesses have seen enough of.
fn cross_check(history: [TestResult], edit cases: [Case], is_witness: [Bool], policy: Policy) {
  claim every i, case in cases {
    before = (old cases)[i]
    case.round == before.round
      and if before.standing is :suspected {
        case.standing is :suspected | :cleared | :confirmed
      } else {
        case == before
      }
  }

  testimonies = hear_witnesses(history, cases, is_witness)
  for edit case in cases {
    if case.standing is not :suspected { continue }

    var elsewhere = Comparison {}
    for at in case.round.positions {
      run = history[at]
      if run.outcome is :passed { continue }
      testimony = testimonies[(run.revision[..], run.test[..])]
      if testimony.ran.covers(run.machine) { elsewhere.compared += 1 }
      if testimony.failed.covers(run.machine) { elsewhere.reproduced += 1 }
    }

    case.elsewhere = elsewhere
    if elsewhere.compared >= min(tests_to_compare, case.round.failures) {
      is_reproduced = is_nearly_all(elsewhere.reproduced, elsewhere.compared, policy)
      case.standing = if is_reproduced { :cleared } else { :confirmed }
    }
  }
}

// Returns a testimony for each revision and test in the suspected rounds.
fn hear_witnesses(
  history: [TestResult],
  cases: [Case],
  is_witness: [Bool],
) -> Map<(Str, Str), Testimony> {
  var testimonies = Map<(Str, Str), Testimony>()
  for case in cases {
    if case.standing is not :suspected { continue }
    for at in case.round.positions {
      testimonies.put((case.round.revision, history[at].test[..]), Testimony {})
    }
  }

  for i, case in cases {
    if not is_witness[i] { continue }
    for at in case.round.positions {
      edit testimony = testimonies.get((case.round.revision, history[at].test[..])) else continue
      testimony.ran = testimony.ran.with_witness(case)
      if history[at].outcome is :failed { testimony.failed = testimony.failed.with_witness(case) }
    }
  }

  testimonies
}

// Goes through the rounds in order, and returns each one's blame and the machines left down. Only
// a large round takes a machine down or brings it back.
fn follow_machines(cases: [Case], policy: Policy) -> (List<Blame?>, List<Text>) {
  claim result.0.size == cases.size
  claim every i, case in cases { may_get(case.standing, result.0[i]) }
  claim follow_outages(cases, result.0)
  claim every machine in result.1 { took_down(machine, cases, result.0, cases.size) }

  var blames = List<Blame?>(), down = Map<Text, Blame>()
  for i, case in cases {
    invariant blames.size == i and follow_outages(cases, blames)
    invariant every machine, _ in down { took_down(machine, cases, blames, i) }

    blame = blame_for(case.standing, down.get(case.round.machine))
    blames.push(blame)
    if not is_large(case.round, policy) { continue }
    match blame {
      none => down.swap_remove(case.round.machine)
      some(:not_recovered) => {}
      some(reason) => down[case.round.machine] = reason
    }
  }

  (blames, down.keys().sorted())
}

// A machine that's known to be bad isn't cleared by failing tests that had already failed
// elsewhere, since a bad machine would fail those retries too.
table blame_for(standing: Standing, down_as: Blame?) -> Blame? {
  :working   | _                => none
  :confirmed | _                => :confirmed
  _          | some(:confirmed) => :not_recovered
  :suspected | _                => :suspected
  :too_small | some(_)          => :not_recovered
  _          | _                => none
}

spec fn Case.fits_its_round(self, policy: Policy) -> Bool {
  is_failing = outage_rules.is_nearly_all(@round.failures, @round.positions.size, policy)
  match @standing {
    :working => not is_failing
    :too_small => is_failing and @round.positions.size < policy.outage_tests
    :suspected | :confirmed | :cleared =>
      is_failing and @round.positions.size >= policy.outage_tests
  }
}

spec fn Case.is_reported_as(self, outage: Outage) -> Bool {
  outage.machine == @round.machine
    and outage.revision == @round.revision
    and outage.positions == @round.positions
    and outage.failures == @round.failures
}

spec fn may_get(standing: Standing, blame: Blame?) -> Bool {
  match blame {
    none => standing is :working | :too_small | :cleared
    some(:confirmed) => standing is :confirmed
    some(:suspected) => standing is :suspected
    some(:not_recovered) => standing is not :working
  }
}

// Whether one of the rounds before `end` is the machine's, and was blamed on its own evidence.
spec fn took_down(machine: Str, cases: [Case], blames: [Blame?], end: Int) -> Bool {
  any i in 0..min(end, min(cases.size, blames.size)) {
    cases[i].round.machine == machine and blames[i] is some(:confirmed | :suspected)
  }
}

spec fn follow_outages(cases: [Case], blames: [Blame?]) -> Bool {
  every i in 0..min(cases.size, blames.size) {
    blames[i] is not some(:not_recovered) or took_down(cases[i].round.machine, cases, blames, i)
  }
}
