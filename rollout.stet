// Decides which phones of a fleet should get an update now.

pub module

must only panic explicitly

import ./src/fleet
import ./src/line
import ./src/pauses

pub type Total = pauses.Total

pub type BasisPoints = line.BasisPoints
pub type Place = line.Place
pub type Percent = fleet.Percent
pub type Hour = fleet.Hour
pub type Phone = fleet.Phone
pub type Fleet = fleet.Fleet
pub type ConflictingEntries = fleet.ConflictingEntries
pub type Model = pauses.Model
pub type Report = pauses.Report
pub type FailureLimit = pauses.FailureLimit
pub type Pause = pauses.Pause

// A rollout with this seed includes the phone once its share is greater than the result.
pub fn place_in_line(number: u64, seed: u32) -> Place { line.place_in_line(number, seed) }
