// Puts the pauses and the vector code together, and answers questions about the result.

import ./fleet { Fleet }
import ./pauses { Pause, Report, find_pauses }
import ./plan { Outcome, Plan }
import ./vectors

// The phone `numbers[i]` has the outcome `outcomes[i]`. The numbers are borrowed from the fleet.
pub type Decision {
  pub readonly numbers: [u64],
  pub readonly outcomes: List<Outcome>,
  pub readonly pauses: List<Pause>,
} where outcomes.size == numbers.size

pub fn decide(fleet: Fleet, plan: Plan, reports: [Report]) -> Decision {
  from fleet

  pauses = find_pauses(reports, plan.failure_limit)
  Decision { numbers: fleet.numbers, outcomes: vectors.outcomes(fleet, plan, pauses), pauses }
}
