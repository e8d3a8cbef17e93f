// Scores the requested reruns by what README.md says they're for, and compares them with the best
// plan there is. This shares no code with the package.
import flaky { Evidence, Policy, Streak }
import ./odds { chance_broken, weight_of_luck }
import ./worlds { World, worlds }

// What 0, 1, 2... reruns of an undecided test are worth, as far as the number that's sure to settle
// it, or the budget.
fn values_of(evidence: Evidence, budget: Size, policy: Policy) -> List<F64> {
  Evidence { background, streak, on_revision, .. } = evidence
  worth = if on_revision.failures == 0 { policy.unrun_worth } else { 1.0 }
  luck = weight_of_luck(background, streak, policy)
  var values: List<F64> = [0.0]

  // If these failures would make it broken but for a discounted pass, it gets no more reruns.
  is_past_doubt = streak.here + streak.nearby >= 2
    and chance_broken(background, streak, policy) >= policy.confidence
  if on_revision.failures > 0 and is_past_doubt { return values }

  for reruns in 1..=budget {
    longer = Streak { here: streak.here + reruns, nearby: streak.nearby }
    is_sure = chance_broken(background, longer, policy) >= policy.confidence
    if is_sure and longer.here + longer.nearby >= 2 { return values + [worth] }

    // Otherwise only a pass settles it, which takes a test that isn't broken and whose luck turns.
    luck_turns = luck - weight_of_luck(background, longer, policy)
    values.push(worth * luck_turns / (policy.breakage_rate + luck))
  }

  values
}

fn best_possible(cases: [List<F64>], budget: Size) -> F64 {
  var best = List.filled(budget + 1, 0.0)
  for values in cases {
    best = List.filled_by(budget + 1, room => {
      var most = 0.0
      for reruns, value in values.first_items(room + 1) {
        most = max(most, value + best[room - reruns])
      }

      most
    })
  }

  best[budget]
}

// How much less the requested reruns are worth than the best plan.
fn shortfall(world: World, budget: Size) -> F64 {
  report = world.report(budget)
  undecided = report.findings.filter(finding => finding.verdict is :undecided)
  cases = undecided.map(finding => values_of(finding.evidence, budget, world.policy))
  var planned = 0.0
  for i, finding in undecided {
    times: Int = report.reruns.first_where(rerun => rerun.test == finding.test)?.times else 0
    expect times < cases[i].size  // No rerun is asked for past the one that's sure to settle it.
    planned += cases[i][times]
  }

  names = report.reruns.map(rerun => rerun.test)
  expect names == Set.of(names).keys().sorted()
  best_possible(cases, budget) - planned
}

test "the reruns are worth as much as any plan's" (seed: Int) {
  for world in worlds(seed, 4) {
    for budget in [1, 2, 5, 13, 40] { expect shortfall(world, budget).abs() < 1e-9 }
  }
}

// This policy is so hard to convince that a few tests can use hundreds of reruns.
test "they're the best up to a budget of 250, and within one test of it above" (seed: Int) {
  policy = Policy { confidence: 0.999, breakage_rate: 0.001, unrun_worth: 1.0 }
  world = World { ..worlds(seed, 1)[0], policy }
  expect shortfall(world, 250).abs() < 1e-9
  expect shortfall(world, 300) < 1.0
}
