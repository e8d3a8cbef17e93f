// Shares a budget out among cases so that their gains add up to the most.
//
// Reruns have diminishing returns, except for a case's last, which settles it either way. So taking
// the best next rerun each time would miss a case that three more are sure to settle. This is a
// knapsack problem, and is solved exactly for any budget up to `exact_limit`.

// The exact search takes time and memory in proportion to the budget times the cases.
const exact_limit: u8 = 250

// What a case gains from 0, 1, 2... reruns. It starts at 0, and each rerun but the last adds no
// more than the one before it did.
pub type Gains = List<F64> where it.size >= 1

// Returns how many reruns each case gets. Of two equal cases, the earlier one is served first.
pub fn allocate(cases: [Gains], budget: Int, limit: u8 = exact_limit) -> List<Size> {
  require budget >= 0
  claim result.size == cases.size and result.sum() <= budget

  var counts = List.filled(cases.size, Size(0))
  left = spend_greedily(cases, edit counts, budget, limit)
  spend_exactly(cases, edit counts, min(left, Int(limit)))
  counts
}

// Some more reruns for one case.
data Step { case: Size, reruns: Size, gain_per_rerun: F64 }

fn is_better(a: Step, b: Step) -> Bool {
  a.gain_per_rerun > b.gain_per_rerun or (a.gain_per_rerun == b.gain_per_rerun and a.case < b.case)
}

// Given the shape of the gains, the best rate comes from either one rerun or all that remain.
fn best_step(case: Size, gains: Gains, count: Size, left: Int) -> Step? {
  remaining = gains.size - 1 - count
  if remaining <= 0 { return none }
  one = Step { case, reruns: 1, gain_per_rerun: gains[count + 1] - gains[count] }
  rate = (gains[count + remaining] - gains[count]) / F64(remaining)
  rest = Step { case, reruns: remaining, gain_per_rerun: rate }
  if remaining <= left and is_better(rest, one) { rest } else { one }
}

// Takes the steps with the best rates until no more than `reserve` is left, and returns what is.
// That can cost at most one case's gain, when the best step is too large for what's left.
fn spend_greedily(cases: [Gains], edit counts: [Size], budget: Int, reserve: Int) -> Int {
  require budget >= 0
  claim result >= 0 and counts.sum() + result == (old counts).sum() + budget

  var left = budget, steps = Heap<Step>()
  for case, gains in cases {
    if best_step(case, gains, counts[case], left) is some(step) { steps.push(step, is_better) }
  }

  while left > reserve {
    Step { case, reruns, .. } = steps.pop(is_better) else break
    if reruns <= left {
      counts[case] += reruns
      left -= reruns
    }

    if best_step(case, cases[case], counts[case], left) is some(step) {
      steps.push(step, is_better)
    }
  }

  left
}

// Adds to the counts in the best way that there is.
fn spend_exactly(cases: [Gains], edit counts: [Size], budget: Int) {
  require budget >= 0
  claim counts.sum() <= (old counts).sum() + budget

  // best[room] is the most that the cases so far can gain from that many reruns, and
  // choices[case][room] is how many of them go to that case.
  var best = List.filled(budget + 1, 0.0), choices = List<List<u8>>()
  for case, gains in cases {
    invariant every row in choices {
      every room, reruns in row { reruns <= room }
    }

    count = counts[case]
    var choice = List.filled(budget + 1, u8(0))
    for room in reverse 0..budget + 1 {
      for reruns in 1..min(room + 1, gains.size - count) {
        gain = best[room - reruns] + (gains[count + reruns] - gains[count])
        if gain > best[room] {
          best[room] = gain
          choice[room] = u8(reruns)
        }
      }
    }

    choices.push(choice)
  }

  var left = budget
  for case, choice in reverse choices {
    reruns = Int(choice[left])
    counts[case] += reruns
    left -= reruns
  }
}
