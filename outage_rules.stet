// The words in which the rules about bad machines are claimed. None of this is compiled.
import ./machines { Outage }
import ./policy { Policy }
import ./results { TestResult }
import ./rounds { is_round }

pub spec fn is_nearly_all(part: Int, whole: Int, policy: Policy) -> Bool {
  100 * part >= policy.outage_percent * whole
}

// Whether an outage is one whole round of its own machine and revision, which failed nearly
// everything. Only a machine that's already down can be blamed for a small one.
pub spec fn is_real(outage: Outage, history: [TestResult], policy: Policy) -> Bool {
  is_round(history, outage.machine, outage.revision, outage.positions, outage.failures)
    and is_nearly_all(outage.failures, outage.positions.size, policy)
    and (outage.positions.size >= policy.outage_tests or outage.blame is :not_recovered)
}

// Whether one of these outages is the machine's, and was blamed on its own evidence.
pub spec fn went_down(machine: Str, outages: [Outage]) -> Bool {
  any outage in outages {
    outage.machine == machine and outage.blame is not :not_recovered
  }
}

pub spec fn relapses_have_causes(outages: [Outage]) -> Bool {
  every i, outage in outages {
    outage.blame is not :not_recovered or went_down(outage.machine, outages[..i])
  }
}
