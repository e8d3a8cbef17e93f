// Works out what rerunning an undecided test is worth.
import ./budget { Gains }
import ./policy { Policy }
import ./rates { Streak }
import ./verdicts { Evidence }

// The chance that 0, 1, 2... reruns would settle an undecided test, times what that's worth. A pass
// settles it, and so does a streak that makes it broken. The list stops there, or at the budget.
pub fn gains_of(evidence: Evidence, budget: Int, policy: Policy) -> Gains {
  worth = if evidence.on_revision.failures > 0 { 1.0 } else { policy.unrun_worth }
  background = evidence.background
  var gains: Gains = [0.0]
  for reruns in 1..=budget {
    streak = Streak { ..evidence.streak, here: evidence.streak.here + reruns }
    if rates.is_breakage(background, streak, policy) {
      gains.push(worth)
      break
    }

    // This is Bayes' rule, given that a broken test is sure to fail them all.
    chance_all_fail = evidence.chance_broken / rates.chance_broken(background, streak, policy)
    gains.push(worth * (1.0 - chance_all_fail))
  }

  gains
}
