// The terms and lemmas that tie `follow_machines` to the rules about when a machine is down.
part of downtime

spec fn has_event_at(case: Case, history: [TestResult], at: Int, policy: Policy) -> Bool {
  if case.standing is :working {
    case.round.positions.size >= policy.outage_tests and case.round.positions.first() == at
  } else {
    any i, position in case.round.positions {
      position == at and (i == 0 or history.get(at)?.outcome == :failed)
    }
  }
}

// Whether these are all of the cases' events, and no others.
spec fn are_the_events(
  events: [Event],
  history: [TestResult],
  cases: [Case],
  policy: Policy,
) -> Bool {
  (every event in events {
    cases.get(event.index) is some(case) and has_event_at(case, history, event.at, policy)
  })
    and every index, case in cases {
      every at in case.round.positions {
        if has_event_at(case, history, at, policy) {
          any event in events { event.at == at and event.index == index }
        }
      }
    }
}

spec fn are_events_in_order(events: [Event], cases: [Case]) -> Bool {
  every i, event in events {
    cases.get(event.index) is some(case)
      and case.round.positions.has(event.at)
      and every j in 0..i { events[j].at <= event.at }
  }
}

// Whether this event is of one of the machine's rounds that has this standing.
spec fn is_event_of(
  machine: Str,
  standing: Standing,
  cases: [Case],
  events: [Event],
  i: Int,
) -> Bool {
  events.get(i) is some(event)
    and cases.get(event.index) is some(case)
    and case.round.machine == machine
    and case.standing == standing
}

spec fn has_event(
  machine: Str,
  standing: Standing,
  cases: [Case],
  events: [Event],
  end: Int,
) -> Bool {
  any i in 0..end { is_event_of(machine, standing, cases, events, i) }
}

// Whether the events before `end` have one of a confirmed round, and then none of a working one.
spec fn is_known_bad(machine: Str, cases: [Case], events: [Event], end: Int) -> Bool {
  any i in 0..end {
    is_event_of(machine, :confirmed, cases, events, i)
      and every j in i..end { not is_event_of(machine, :working, cases, events, j) }
  }
}

// Whether the failing rounds are discounted that had an event, before `end`, while known to be bad.
spec fn discounts_known_bad(blames: [Blame?], cases: [Case], events: [Event], end: Int) -> Bool {
  every i, event in events {
    if i < end
        and cases.get(event.index) is some(case)
        and case.standing is not :working
        and is_known_bad(case.round.machine, cases, events, i) {
      blames.get(event.index) is some(some(:confirmed | :not_recovered))
    }
  }
}

// Whether an outage like the cause can keep the other round from counting.
spec fn may_discount(cause: Case, other: Case) -> Bool {
  cause.round.machine == other.round.machine
    and outage_rules.began_by_end_of(cause.round.positions, other.round.positions)
    and (cause.standing is :confirmed
      or (cause.standing is :suspected and other.standing is :too_small))
}

// Whether each round's blame comes from its own standing, or from another round of its machine.
pub spec fn are_explained(blames: [Blame?], cases: [Case]) -> Bool {
  blames.size == cases.size and every i, case in cases {
    match blames[i] {
      none => case.standing is :working | :too_small | :cleared
      some(:confirmed) => case.standing is :confirmed
      some(:suspected) => case.standing is :suspected
      some(:not_recovered) => case.standing is not :working | :confirmed
        and any cause in cases { may_discount(cause, case) }
    }
  }
}

// Whether this result is a failure in the round, and came while the confirmed one had its machine
// down.
spec fn failed_after(
  case: Case,
  cause: Case,
  history: [TestResult],
  at: Int,
  policy: Policy,
) -> Bool {
  case.standing is not :working
    and cause.standing is :confirmed
    and cause.round.machine == case.round.machine
    and history.get(at)?.outcome == :failed
    and outage_rules.is_unmended(history, case.round.machine, cause.round.positions, at, policy)
}

pub spec fn discounts_down_time(
  blames: [Blame?],
  history: [TestResult],
  cases: [Case],
  policy: Policy,
) -> Bool {
  opaque

  every i, case in cases {
    every cause in cases {
      every at in case.round.positions {
        if failed_after(case, cause, history, at, policy) {
          blames.get(i) is some(some(:confirmed | :not_recovered))
        }
      }
    }
  }
}

// Going through the events finds every failure that came while its machine was down.
proof fn events_cover_down_time(
  blames: [Blame?],
  history: [TestResult],
  cases: [Case],
  events: [Event],
  policy: Policy,
) {
  require are_the_rounds(cases, history, policy)
  require are_events_in_order(events, cases) and are_the_events(events, history, cases, policy)
  require discounts_known_bad(blames, cases, events, events.size)
  claim discounts_down_time(blames, history, cases, policy)

  prove every case in cases { case.holds_its_results(history, policy) }
  prove every event in events {
    case = cases[event.index]
    case.standing is not :working
      or outage_rules.is_recovery(history, case.round.machine, event.at, policy)
  }

  prove every i, event in events {
    every cause in cases {
      case = cases[event.index]
      if failed_after(case, cause, history, event.at, policy) {
        is_known_bad(case.round.machine, cases, events, i)
      }
    }
  }
}
