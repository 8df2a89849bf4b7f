// What an administrator asks for, and the answers that a phone can get.

import ./fleet { Hour, Percent }
import ./line { BasisPoints }
import ./pauses { FailureLimit }

pub data Plan {
  version: u32,
  seed: u32,  // Keep this for the whole of a rollout. A new one puts other phones first.
  share: BasisPoints,
  min_battery: Percent,
  min_free_mb: u32,
  hours: Hours,
  failure_limit: FailureLimit,
}

// Both ends are included, and they may cross midnight: 22 and 4 run from 22:00 to 04:59.
pub data Hours { first: Hour, last: Hour }

// A phone gets the first of these that applies to it.
pub type Outcome =
  | up_to_date
  | model_paused
  | not_included
  | low_battery
  | low_storage
  | outside_hours
  | update
