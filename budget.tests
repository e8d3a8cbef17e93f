// Each rerun settles `share` in 257 of what's still open, and the last one settles all of it.
data Curve { share: u8, reruns: Int where 1 <= it <= 5 }
type Curves = List<Curve> where it.size <= 5
type Budget = Int where 0 <= it <= 26

fn gains_of(curve: Curve) -> Gains {
  still_open = 1.0 - F64(Int(curve.share) + 1) / 257.0
  List.filled_by(curve.reruns, n => 1.0 - still_open.powi(n)) + [1.0]
}

// Tries every way to share the budget out.
fn best_possible(cases: [Gains], budget: Int) -> F64 {
  first = cases.first() else return 0.0
  var best = 0.0
  for reruns, gain in first {
    if reruns <= budget {
      best = max(best, gain + best_possible(cases[1..], budget - reruns))
    }
  }

  best
}

fn total_gain(cases: [Gains], counts: [Size]) -> F64 {
  var total = 0.0
  for case, count in counts { total += cases[case][count] }
  total
}

test "a small budget gains as much as any plan could" (curves: Curves, budget: Budget) {
  cases = curves.map(gains_of)
  counts = allocate(cases, budget)
  expect counts.sum() == min(budget, curves.sum(curve => curve.reruns))
  expect (total_gain(cases, counts) - best_possible(cases, budget)).abs() < 1e-9
}

test "a large budget is within one case of the best" (curves: Curves, budget: Budget) {
  cases = curves.map(gains_of)
  counts = allocate(cases, budget, limit: each(0, 3))
  expect counts.sum() == min(budget, curves.sum(curve => curve.reruns))
  expect total_gain(cases, counts) > best_possible(cases, budget) - 1.0
}

test "a case that's sure to be settled beats a better first rerun" {
  cases: List<Gains> = [[0.0, 0.3, 0.5, 0.6, 0.65, 1.0], [0.0, 0.05, 0.1, 1.0]]
  expect allocate(cases, 2) == [2, 0]
  expect allocate(cases, 3, limit: each(0, 250)) == [0, 3]
}

// The first case has by far the best rate, so even one greedy step would lose the second.
test "the plan is the best for a budget of 250" {
  cases: List<Gains> = [[0.0, 0.5], List.filled(250, 0.0) + [1.0]]
  expect allocate(cases, 250) == [0, 250]
}

test "the earlier of two equal cases is served first" {
  expect allocate([[0.0, 1.0], [0.0, 1.0]], 1, limit: each(0, 250)) == [1, 0]
}

test "no more is spent than can be used" {
  expect allocate([[0.0, 0.5, 1.0], [0.0]], Int.max_value()) == [2, 0]
}
