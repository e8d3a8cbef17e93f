// Finds the runs that say more about a machine than about the tests.
//
// A round that fails nearly everything isn't always its machine's fault. The revision may have
// broken everything, or the round may be a retry of just the tests that are broken. So it's
// compared with other runs of the same tests on the same revision, and only counts if they fail
// too.
//
// The steps borrow their words from a court, and each has a module:
// - rounds.stet splits the history into rounds.
// - cases.stet opens a *case* for each. Its *standing* is what the round shows so far. One that
//   didn't fail nearly everything is *working*, and a large one that did is a *suspect*.
// - witnesses.stet asks other rounds, the *witnesses*, about a suspect's failed tests. What they
//   saw of one test is a *testimony*, and those add up to their *account* of the suspect. A suspect
//   is *contradicted* if a working round passed a test that it failed, and is then not *credible*.
// - rulings.stet chooses the witnesses, and makes a *ruling* from their account. The suspect is
//   *confirmed* as its machine's fault, or *cleared*, or stays suspected.
// - downtime.stet follows each machine as it goes down and recovers. That and a round's standing
//   give its *blame*, and a round that has one is an outage.
part proofs/machines

import ./cases { Case, Comparison, are_the_rounds }
import ./downtime { Blame, are_explained, discounts_down_time, follow_machines }
import ./policy { Policy }
import ./results { TestResult }
import ./rounds { Round }
import ./rules/outage_rules
import ./rules/round_rules { round_of }
import ./rulings { are_well_ruled, rule_on_rounds }

// A round in which a machine failed nearly everything. None of its results count.
pub data Outage {
  machine: Text,
  revision: Text,
  // The name of its job, which is empty if its results name none.
  job: Text = "",
  // Whether the job went bad partway, and this round came after its last pass.
  is_after_cut: Bool = false,
  blame: Blame,
  // Where its results are in the history.
  positions: List<Size>,
  failures: Size,
  elsewhere: Comparison,
}

pub data Diagnosis {
  outages: List<Outage>,
  // The machines that haven't been seen to work since their last outage, by name.
  still_down: List<Text>,
}

pub fn diagnose(history: [TestResult], policy: Policy) -> Diagnosis {
  claim outage_rules.outages_are_real(history, result.outages, policy)
  claim outage_rules.bad_rounds_are_outages(history, result.outages, policy)
  claim outage_rules.vouched_rounds_count(history, result.outages, policy)
  claim outage_rules.contradictions_stand(history, result.outages, policy)
  claim outage_rules.no_suspect_is_refuted(result.outages, policy)
  claim outage_rules.down_time_is_discounted(history, result.outages, policy)
  claim outage_rules.relapses_have_causes(result.outages, policy)
  claim outage_rules.all_went_down(result.still_down, result.outages)

  cases = rule_on_rounds(history, policy)
  (blames, still_down) = follow_machines(history, cases, policy)
  outages = outages_of(cases, blames)
  proof rulings_are_reported(history, cases, blames, outages, policy)
  proof down_time_is_reported(history, cases, blames, outages, policy)
  Diagnosis { outages, still_down }
}

fn outages_of(cases: [Case], blames: [Blame?]) -> List<Outage> {
  require blames.size == cases.size
  claim are_reported_as(cases, blames, result)

  var outages = List<Outage>()
  for i, case in cases {
    blame = blames[i] else continue
    Round { machine, revision, job, is_after_cut, positions, failures } = case.round
    outages.push(Outage {
      machine,
      revision,
      job,
      is_after_cut,
      blame,
      positions,
      failures,
      elsewhere: case.account.of_all,
    })
  }

  outages
}
