// What an administrator asks for, and the answers that a phone can get.

import ./attempts { AttemptLog }
import ./fleet { Hour, Percent, Phone }
import ./line { BasisPoints, place_in_line }
import ./pause_rules { FailureLimit }

pub data Plan {
  version: u32,
  seed: u32,  // Keep this for the whole of a rollout. A new one puts other phones first.
  share: BasisPoints,
  min_battery: Percent,
  min_free_mb: u32,
  hours: Hours,
  failure_limit: FailureLimit,
  cap: u32? = none,                   // How many phones may install at once. 0 updates nobody.
  fleet_limit: FailureLimit? = none,  // For the sum of every model's totals.
}

// Both ends are included, and they may cross midnight: 22 and 4 run from 22:00 to 04:59.
pub data Hours { first: Hour, last: Hour }

// A phone gets the first of these that applies to it.
//
// To add one, put it in the same place here, in `outcome_for`, in test/plain.stet and in
// README.md's table. Give it to phones in a pass after the vector loop, as `pause_rollout` in
// decision.stet does.
pub type Outcome =
  | conflicting_entries
  | up_to_date
  | reported_installed
  | installing
  | gave_up
  | model_paused
  | rollout_paused
  | not_included
  | waiting_to_retry
  | low_battery
  | low_storage
  | outside_hours
  | queued
  | update

// The rule for one phone when there's no cap, which the vector code has to follow.
pub spec fn outcome_for(
  phone: Phone,
  plan: Plan,
  is_model_paused: Bool,
  is_rollout_paused: Bool,
  has_conflict: Bool,
  log: AttemptLog,
) -> Outcome {
  if has_conflict { return :conflicting_entries }
  if phone.version >= plan.version { return :up_to_date }
  if log.has_attempt(phone.number, :succeeded) { return :reported_installed }
  if log.has_attempt(phone.number, :started) { return :installing }
  if log.has_reached_limit(phone.number) { return :gave_up }
  if is_model_paused { return :model_paused }
  if is_rollout_paused { return :rollout_paused }
  if place_in_line(phone.number, plan.seed) >= plan.share { return :not_included }
  if log.is_within_delay(phone.number) { return :waiting_to_retry }
  if phone.battery < plan.min_battery { return :low_battery }
  if phone.free_mb < plan.min_free_mb { return :low_storage }
  if not is_within(phone.local_hour, plan.hours) { return :outside_hours }
  :update
}

pub spec fn is_within(hour: Hour, hours: Hours) -> Bool {
  if hours.first <= hours.last {
    hours.first <= hour <= hours.last
  } else {
    hour >= hours.first or hour <= hours.last
  }
}
