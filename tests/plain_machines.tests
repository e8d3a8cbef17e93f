// Compares the outages with a slow, plain reading of README.md and NOTES.md, which shares no code
// with the package.
import flaky { Blame, Comparison, Outage, Policy, TestResult }
import ./worlds { crowded_worlds, worlds }

data Round {
  machine: Text,
  revision: Text,
  job: Text,
  is_after_cut: Bool,
  positions: List<Size>,
  ran: List<Text>,
  failed: List<Text>,
  failed_at: List<Size>,
  newly_failed: List<Text> = [],
  is_large: Bool,
  is_failing: Bool,
  elsewhere: Comparison = Comparison {},
  // None until enough of its failed tests have run elsewhere.
  is_reproduced: Bool? = none,
  // The first of its moments at which a round like it would have begun as not recovered.
  relapsed_at: Size? = none,
}

// The positions of one job's results that come after its cut, if it has one.
fn after_cut(job: [Size], history: [TestResult], policy: Policy) -> List<Size> {
  runs = job.map(at => history[at])
  firsts = runs.group_by(run => copy run.test).values().map(attempts => attempts[0].outcome)
  has_worked =
    firsts.count(outcome => outcome is :failed) * 100 < firsts.size * policy.outage_percent
  ending = job.filter(at => job.all(other => other < at or history[other].outcome is :failed))
  tests = Set.of(ending.map(at => history[at].test)).size
  is_enough = tests >= policy.cut_tests and tests >= policy.outage_tests
  if runs[0].job != "" and has_worked and is_enough { ending } else { [] }
}

fn rounds_of(history: [TestResult], policy: Policy) -> List<Round> {
  all = List.filled_by(history.size, at => Size(at))
  jobs = history.map(run => (copy run.job, copy run.machine, copy run.revision))
  late = all.group_by(at => copy jobs[at]).values().flat_map(job => after_cut(job, history, policy))
  parts = all.map(at => (copy jobs[at], late.has(at)))
  groups = all.group_by(at => {
    attempt = all[..at].count(earlier => {
      history[earlier].test == history[at].test and parts[earlier] == parts[at]
    })

    (copy parts[at], attempt)
  })

  groups.values().map(positions => {
    runs = positions.map(at => history[at])
    failed = runs.filter(run => run.outcome is :failed).map(run => run.test)
    Round {
      machine: runs[0].machine,
      revision: runs[0].revision,
      job: runs[0].job,
      is_after_cut: late.has(positions[0]),
      positions,
      ran: runs.map(run => run.test),
      failed,
      failed_at: positions.filter(at => history[at].outcome is :failed),
      is_large: runs.size >= policy.outage_tests,
      is_failing: failed.size * 100 >= runs.size * policy.outage_percent,
    }
  })
}

// The round's failed tests, apart from those whose last result in a working round was a failure.
fn newly_failed(round: Round, rounds: [Round], history: [TestResult]) -> List<Text> {
  believed =
    rounds.filter(other => not other.is_failing).flat_map(other => other.positions).sorted()
  round.positions
    .filter(at => {
      last =
        believed.last_where(earlier => earlier < at and history[earlier].test == history[at].test)
      history[at].outcome is :failed and last.map(earlier => history[earlier].outcome) != :failed
    })
    .map(at => history[at].test)
}

// Compares each large failing round that's still in doubt with these rounds.
fn ask(witnesses: [Round], edit rounds: [Round], policy: Policy) {
  for edit round in rounds {
    if not round.is_failing or not round.is_large or round.is_reproduced is not none { continue }
    others = witnesses.filter(other => {
      other.revision == round.revision and (not other.is_failing or other.machine != round.machine)
    })

    compared = round.failed.count(name => others.any(other => other.ran.has(name)))
    reproduced = round.failed.count(name => others.any(other => other.failed.has(name)))
    round.elsewhere = Comparison { compared, reproduced }
    if compared < 3 and compared != round.failed.size { continue }

    repeated = round.newly_failed.count(name => others.any(other => other.failed.has(name)))
    if reproduced * 100 < compared * policy.outage_percent {
      round.is_reproduced = false
    } else if repeated >= 3
        or repeated == round.newly_failed.size
        or reproduced * 100 >= round.failed.size * policy.outage_percent {
      round.is_reproduced = true
    }
  }
}

// The positions of its first result and its failures.
fn Round.moments(self) -> List<Size> { [@positions[0]] + @failed_at }

// Its blame, going by what has happened up to this position.
fn Round.blame_at(self, now: Int) -> Blame? {
  if @relapsed_at is some(at) and at <= now { :not_recovered } else { blame_of(self, []) }
}

fn Round.blame(self) -> Blame? { @blame_at(Int.max_value()) }

// Why a machine is down at position `now`: the blames that its large rounds had when they began, or
// had a failure, since it last began one that counts.
fn record_of(machine: Str, now: Int, rounds: [Round]) -> List<Blame> {
  var worked_at = -1, record = List<Blame>()
  for round in rounds {
    if round.machine != machine or not round.is_large { continue }
    if round.blame() is none and round.positions[0] < now { worked_at = round.positions[0] }
  }

  for round in rounds {
    if round.machine != machine or not round.is_large { continue }
    for at in round.moments() {
      if worked_at < at < now and round.blame_at(at) is some(blame) { record.push(blame) }
    }
  }

  record
}

// The blame of a round that begins when its machine has this record.
fn blame_of(round: Round, record: [Blame]) -> Blame? {
  if not round.is_failing { return none }
  if not round.is_large {
    return if record.is_empty() { none } else { :not_recovered }
  }

  if round.is_reproduced == false { return :confirmed }
  if record.any(blame => blame is not :suspected) { return :not_recovered }
  if round.is_reproduced == true { none } else { :suspected }
}

// Finds each round's `relapsed_at`. One relapse can lead to another, so it looks until none does.
fn with_relapses(rounds: [Round]) -> List<Round> {
  var known = copy rounds
  loop {
    next = known.map(round => Round {
      ..round,
      relapsed_at: round.moments().first_where(at => {
        round.is_failing and blame_of(round, record_of(round.machine, at, known)) == :not_recovered
      }),
    })

    if next == known { return known }
    known = next
  }
}

// Whether a test that it failed has a pass on that revision in a round that mostly worked.
fn is_contradicted(round: Round, rounds: [Round]) -> Bool {
  rounds.any(other => {
    not other.is_failing
      and other.revision == round.revision
      and round.failed.any(name => other.ran.has(name) and not other.failed.has(name))
  })
}

// Asks every round that isn't known to be bad, and only keeps the answers that are `wanted`.
fn after_asking_all(rounds: [Round], wanted: Bool, policy: Policy) -> List<Round> {
  var not_known_bad = List<Round>(), may_clear = List<Round>()
  for round in with_relapses(rounds) {
    blame = round.blame()
    if blame is none | some(:suspected) { not_known_bad.push(round) }
    if blame is none or (blame == :suspected and not is_contradicted(round, rounds)) {
      may_clear.push(round)
    }
  }

  var asked = copy rounds, unhelped = copy rounds
  ask(not_known_bad, edit asked, policy)
  ask(may_clear, edit unhelped, policy)
  for i, round in rounds {
    is_barred = wanted and (is_contradicted(round, rounds) or unhelped[i].is_reproduced != true)
    if is_barred or asked[i].is_reproduced != wanted {
      asked[i].is_reproduced = round.is_reproduced
    }
  }

  asked
}

fn when_settled(rounds: [Round], wanted: Bool, policy: Policy) -> List<Round> {
  next = after_asking_all(rounds, wanted, policy)
  if next == rounds { next } else { when_settled(next, wanted, policy) }
}

// Failing rounds are asked to confirm, and then to clear. If they can then confirm more, those are
// taken as confirmed from the start.
fn after_all_rulings(rounds: [Round], policy: Policy) -> List<Round> {
  var confirmed = when_settled(rounds, false, policy)
  cleared = when_settled(confirmed, true, policy)
  asked_again = after_asking_all(cleared, false, policy)
  if asked_again == cleared { return cleared }

  for i, round in asked_again {
    if round.is_reproduced == false { confirmed[i] = round }
  }

  after_all_rulings(confirmed, policy)
}

// Returns the outages, and the machines to avoid.
fn diagnose(history: [TestResult], policy: Policy) -> (List<Outage>, List<Text>) {
  all = rounds_of(history, policy)
  var rounds = all.map(round => Round { ..round, newly_failed: newly_failed(round, all, history) })
  ask(rounds.filter(round => not round.is_failing), edit rounds, policy)

  rounds = with_relapses(after_all_rulings(rounds, policy))
  var outages = List<Outage>()
  for round in rounds {
    outages.push(Outage {
      machine: round.machine,
      revision: round.revision,
      job: round.job,
      is_after_cut: round.is_after_cut,
      blame: round.blame() else continue,
      positions: round.positions,
      failures: round.failed.size,
      elsewhere: round.elsewhere,
    })
  }

  machines = Set.of(history.map(run => run.machine)).keys().sorted()
  (outages, machines.filter(machine => not record_of(machine, history.size, rounds).is_empty()))
}

test "the outages and the machines to avoid match a plain model" (seed: Int) {
  set_time_limit(120s)

  for world in worlds(seed, 10) + crowded_worlds(seed, 10) {
    report = world.report()
    expect (report.outages, report.machines_to_avoid) == diagnose(world.history, world.policy)
  }
}

// This only looks at the report, and not at the order in which its rulings were made.
test "each suspected or cleared round is borne out by the runs that aren't known to be bad" (
  seed: Int,
) {
  set_time_limit(120s)

  for world in crowded_worlds(seed, 40) {
    outages = world.report().outages
    rounds = rounds_of(world.history, world.policy)
    blames =
      rounds.map(round => outages.first_where(outage => outage.positions == round.positions)?.blame)
    var witnesses = List<Round>()
    for i, round in rounds {
      if blames[i] is none | some(:suspected) { witnesses.push(round) }
    }

    var asked = copy rounds
    ask(witnesses, edit asked, world.policy)
    for i, round in asked {
      if blames[i] == :suspected { expect round.is_reproduced != false }
      if blames[i] is none and round.is_large and round.is_failing {
        expect round.elsewhere.reproduced >= 3
      }
    }
  }
}
