// Works out what rerunning an undecided test is worth.
import ./budget { Gains }
import ./policy { Policy }
import ./rates
import ./verdicts { Evidence }

// The chance that 0, 1, 2... reruns would settle an undecided test, times what that's worth. A pass
// settles it, and so does a streak that makes it broken. The list stops there, or at the budget.
pub fn gains_of(evidence: Evidence, budget: Int, policy: Policy) -> Gains {
  worth = if evidence.on_revision.failures > 0 { 1.0 } else { policy.unrun_worth }
  background = evidence.background
  luck_so_far = rates.chance_of_streak(background, evidence.streak)
  var gains: Gains = [0.0]
  for reruns in 1..=budget {
    streak = evidence.streak + reruns
    if rates.is_breakage(background, streak, policy) {
      gains.push(worth)
      break
    }

    keeps_failing = rates.chance_of_streak(background, streak) / luck_so_far
    gains.push(worth * (1.0 - evidence.chance_broken) * (1.0 - keeps_failing))
  }

  gains
}
