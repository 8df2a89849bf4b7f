// The plan, phone and log that the tests of the public calls start from.

import rollout {
  AttemptLog, AttemptState, BasisPoints, FailureLimit, Fleet, Hours, LogEntry, Model, Outcome,
  Phone, Plan, Report, decide,
}
import ./samples

// The plan in README.md's example. It includes phones 1007, 1006, 1002, 1001, 1003 and 1004, which
// stand in line in that order, and not 1005 or 1009.
pub const example_plan = Plan {
  version: 42,
  seed: 2027,
  share: 7500,
  min_battery: 30,
  min_free_mb: 2000,
  hours: Hours { first: 22, last: 4 },
  failure_limit: FailureLimit { min_failures: 10, max_rate: 500 },
}

pub fn with_share(share: BasisPoints) -> Plan { Plan { ..example_plan, share } }

pub fn with_cap(cap: u32?) -> Plan { Plan { ..example_plan, cap } }

pub fn with_ceiling(ceiling: u32, max_rate: BasisPoints = 500) -> Plan {
  failure_limit = FailureLimit { ..example_plan.failure_limit, max_rate, ceiling }
  Plan { ..example_plan, failure_limit }
}

pub fn with_fleet_limit(ceiling: u32? = none) -> Plan {
  Plan { ..example_plan, fleet_limit: FailureLimit { min_failures: 10, max_rate: 500, ceiling } }
}

// It meets all of the example plan's conditions.
pub fn ready(number: u64, model: Model = 1) -> Phone {
  Phone { number, model, version: 41, battery: 90, free_mb: 8000, local_hour: 23 }
}

pub fn report(model: Model, successes: u32, failures: u32) -> Report {
  Report { model, successes, failures }
}

pub fn logged(number: u64, start: u32, state: AttemptState, model: Model = 1) -> LogEntry {
  LogEntry { number, model, start, state }
}

pub fn log_at(now: u32, entries: [LogEntry], wait: u32 = 60, limit: u32 = 3) -> AttemptLog {
  AttemptLog { entries, now, timeout: 120, wait, limit }
}

// One round's outcomes, in order of number.
pub fn outcomes(
  phones: [Phone],
  plan: Plan = example_plan,
  reports: [Report] = [],
  log: AttemptLog = samples.no_log,
) -> List<Outcome> {
  fleet = Fleet(phones)
  decide(fleet, plan, reports, log: log).outcomes
}
