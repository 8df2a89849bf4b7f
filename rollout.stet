// Decides which phones of a fleet should get an update now.

pub module

must only panic explicitly

import ./src/decision
import ./src/fleet
import ./src/line
import ./src/pauses
import ./src/plan

pub type Total = pauses.Total
pub type Plan = plan.Plan
pub type Hours = plan.Hours
pub type Outcome = plan.Outcome
pub type Decision = decision.Decision

// Gives each phone one outcome. `reports` are for this plan's version, and should cover the whole
// rollout so far, since nothing is remembered between calls.
pub fn decide(fleet: Fleet, plan: Plan, reports: [Report]) -> Decision {
  from fleet

  decision.decide(fleet, plan, reports)
}

pub type BasisPoints = line.BasisPoints
pub type Place = line.Place
pub type Percent = fleet.Percent
pub type Hour = fleet.Hour
pub type Phone = fleet.Phone
pub type Fleet = fleet.Fleet
pub type ConflictingEntries = fleet.ConflictingEntries
pub type Model = pauses.Model
pub type Report = pauses.Report
pub type FailureLimit = pauses.FailureLimit
pub type Pause = pauses.Pause

// A rollout with this seed includes the phone once its share is greater than the result.
pub fn place_in_line(number: u64, seed: u32) -> Place { line.place_in_line(number, seed) }
