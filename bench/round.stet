// The work that the benchmarks time as a whole round.

import rollout { AttemptLog, Fleet, Outcome, Phone, Plan, Report, decide }
import /test/samples { no_log }

// Builds the fleet, decides, and lists the phones for every outcome.
pub fn run(
  phones: [Phone],
  plan: Plan,
  reports: [Report] = [],
  log: AttemptLog = no_log,
) -> List<List<u64>> {
  fleet = Fleet(phones)
  decision = decide(fleet, plan, reports, [], log)
  Outcome.all.map(outcome => decision.phones_with(outcome))
}
