// Decides which phones of a fleet should get an update now.

pub module

must not panic

import ./src/attempts
import ./src/decision
import ./src/fleet
import ./src/line
import ./src/pause_rules
import ./src/plan
import ./src/totals

// The phones
pub type Phone = fleet.Phone
pub type Model = fleet.Model
pub type Percent = fleet.Percent
pub type Hour = fleet.Hour
pub type Fleet = fleet.Fleet

// The rollout
pub type Plan = plan.Plan
pub type BasisPoints = line.BasisPoints
pub type Hours = plan.Hours
pub type FailureLimit = pause_rules.FailureLimit
pub type Report = totals.Report

// The attempts to install
pub type AttemptLog = attempts.AttemptLog
pub type LogEntry = attempts.LogEntry
pub type AttemptState = attempts.AttemptState

// The answer
pub type Decision = decision.Decision
pub type Outcome = plan.Outcome
pub type Pause = pause_rules.Pause
pub type Total = totals.Total
pub type Place = line.Place

// Gives each phone one outcome. `reports` and `log` are for this plan's version, and should cover
// the whole rollout so far, since nothing is remembered between calls. They're added up, so put
// each install in just one of them. A pause only outlasts the failures that call for it if its
// model is passed in `held`, which pauses any model.
pub fn decide(
  fleet: Fleet,
  plan: Plan,
  reports: [Report],
  held: [Model] = [],
  log: AttemptLog = attempts.no_log,
) -> Decision {
  from fleet

  claim terminates

  decision.decide(fleet, plan, reports, held, log)
}

// A rollout with this seed includes the phone once its share is greater than the result.
pub fn place_in_line(number: u64, seed: u32) -> Place {
  claim terminates

  line.place_in_line(number, seed)
}
