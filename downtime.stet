// Follows each machine through the history as it goes down and recovers, to find the rounds that
// are discounted for coming while it was down.
part proofs/downtime

import ./cases { Case, Standing, are_the_rounds, is_large }
import ./policy { Policy }
import ./results { TestResult }
import ./rules/outage_rules

// Why a round is discounted.
pub type Blame =
  | confirmed      // Tests that it failed passed elsewhere.
  | suspected      // Other runs haven't settled it, so it may yet be the revision's fault.
  | not_recovered  // The machine hasn't been seen to work since an earlier outage.

// Returns each round's blame, and the machines left down. Only a large round takes a machine down
// or brings it back.
pub fn follow_machines(
  history: [TestResult],
  cases: [Case],
  policy: Policy,
) -> (List<Blame?>, List<Text>) {
  proved require are_the_rounds(cases, history, policy)
  claim are_explained(result.0, cases)
  claim discounts_down_time(result.0, history, cases, policy)
  claim every machine in result.1 {
    any case in cases {
      case.round.machine == machine and case.standing is :confirmed | :suspected
    }
  }

  events = events_of(history, cases, policy)
  var blames = cases.map(case => own_blame(case.standing))

  // Confirmed outages go first, since a round that they discount mustn't lift a suspicion.
  known_bad = follow_confirmed(events, cases, edit blames, policy)
  under_suspicion = follow_suspected(events, cases, edit blames)
  proof events_cover_down_time(blames, history, cases, events, policy)
  (blames, known_bad.union(under_suspicion).keys().sorted())
}

table own_blame(standing: Standing) -> Blame? {
  :confirmed                         => :confirmed
  :suspected                         => :suspected
  :working or :too_small or :cleared => none
}

// The position of a round's first result, or of a failure in a failing round, and that round's
// index. A round can span others, so its machine may go down or recover between its events.
data Event { at: Size, index: Size }

// Returns the events in the history's order. A small working round changes nothing, and has none.
fn events_of(history: [TestResult], cases: [Case], policy: Policy) -> List<Event> {
  claim are_events_in_order(result, cases)
  claim are_the_events(result, history, cases, policy)

  var events = List<Event>()
  for index, case in cases {
    invariant are_the_events(events, history, cases[..index], policy)

    positions = case.round.positions
    if case.standing is :working {
      if is_large(case.round, policy) { events.push(Event { at: positions[0], index }) }
      continue
    }

    for i, at in positions {
      if i == 0 or history[at].outcome is :failed { events.push(Event { at, index }) }
    }
  }

  events.sort_by_int(event => event.at)
  events
}

// Discounts each failing round that has an event while its machine is known to be bad, and returns
// the machines that still are. Even a cleared round is discounted, since a bad machine would fail
// the retries of broken tests too.
fn follow_confirmed(
  events: [Event],
  cases: [Case],
  edit blames: [Blame?],
  policy: Policy,
) -> Set<Text> {
  proved require are_events_in_order(events, cases) and are_explained(blames, cases)
  proved require not blames.has(:not_recovered)
  proved require every case in cases { case.fits_its_round(policy) }
  claim are_explained(blames, cases)
  claim discounts_known_bad(blames, cases, events, events.size)
  claim every machine in result { has_event(machine, :confirmed, cases, events, events.size) }

  var down = Set<Text>()
  for i, event in events {
    invariant are_explained(blames, cases) and discounts_known_bad(blames, cases, events, i)
    invariant every machine in down { has_event(machine, :confirmed, cases, events, i) }
    invariant every j, case in cases {
      blames[j] != :not_recovered or has_event(case.round.machine, :confirmed, cases, events, i)
    }

    invariant every machine: Text {
      if is_known_bad(machine, cases, events, i) { down.has(machine) }
    }

    Case { round, standing, .. } = cases[event.index]
    edit blame = blames[event.index]
    if standing is :working {
      down.swap_remove(round.machine)
      continue
    }

    if standing is not :confirmed and down.has(round.machine) { blame = :not_recovered }
    if is_large(round, policy) and blame is some(:confirmed | :not_recovered) {
      down.add(round.machine)
    }
  }

  down
}

// Discounts each small failing round that has an event while its machine is under suspicion, and
// returns the machines that still are.
fn follow_suspected(events: [Event], cases: [Case], edit blames: [Blame?]) -> Set<Text> {
  proved require are_events_in_order(events, cases) and are_explained(blames, cases)
  claim are_explained(blames, cases)
  claim every i, blame in blames { blame == (old blames)[i] or blame == :not_recovered }
  claim every machine in result { has_event(machine, :suspected, cases, events, events.size) }

  var down = Set<Text>()
  for i, event in events {
    invariant every machine in down { has_event(machine, :suspected, cases, events, i) }

    Case { round, standing, .. } = cases[event.index]
    edit blame = blames[event.index]
    match standing {
      :too_small => if down.has(round.machine) { blame = :not_recovered }
      :suspected => down.add(round.machine)
      :working | :cleared => if blame is none and event.at == round.positions[0] {
        down.swap_remove(round.machine)
      }
      :confirmed => {}
    }
  }

  down
}
