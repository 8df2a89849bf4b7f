// Puts the pauses, the vector code, the log and the cap together, and answers questions about the
// result.

part proofs/decision

import ./attempts { AttemptLog, no_log }
import ./fleet { Fleet, Model }
import ./logged_rows { LoggedRow, find_logged_rows, logged_outcome }
import ./pause_rules { Pause, are_pauses_for, fleet_fails_too_often }
import ./pauses { Pauses, find_pauses }
import ./plan { Outcome, Plan, outcome_for }
import ./proofs/sets { same_keys_give_same_size }
import ./queue { apply_cap, follows_cap, without_cap }
import ./room { find_room, is_up_to_date, numbers_taking_room, room_for, show_who_is_up_to_date }
import ./selection
import ./totals { Report }
import ./vectors

// The phone `numbers[i]` has the outcome `outcomes[i]`. The numbers are borrowed from the fleet.
pub type Decision {
  pub readonly numbers: [u64],
  pub readonly outcomes: List<Outcome>,
  pub readonly pauses: List<Pause>,
  pub readonly is_rollout_paused: Bool,  // By the plan's `fleet_limit`.
} where outcomes.size == numbers.size
  claim every later in 0..@numbers.size {
    every earlier in 0..later { @numbers[earlier] < @numbers[later] }
  }

// The rule for one phone, applied to a row of the fleet.
spec fn uncapped_outcome(
  row: Int,
  fleet: Fleet,
  plan: Plan,
  pauses: [Pause],
  is_rollout_paused: Bool,
  log: AttemptLog,
) -> Outcome {
  require 0 <= row < fleet.numbers.size

  is_model_paused = pauses.any(pause => pause.model == fleet.models[row])
  has_conflict = fleet.conflicting_rows.has(row)
  outcome_for(fleet.phone(row), plan, is_model_paused, is_rollout_paused, has_conflict, log)
}

pub fn decide(
  fleet: Fleet,
  plan: Plan,
  reports: [Report],
  held: [Model],
  log: AttemptLog,
) -> Decision {
  from fleet

  claim result.numbers == fleet.numbers
  claim are_pauses_for(result.pauses, reports, log, plan.failure_limit, held)
  claim result.is_rollout_paused == fleet_fails_too_often(reports, log, plan.fleet_limit)
  claim follows_cap(result.outcomes, fleet.numbers, plan.seed, room_for(fleet, plan, log))
  claim every row, outcome in result.outcomes {
    without_cap(outcome)
      == uncapped_outcome(row, fleet, plan, result.pauses, result.is_rollout_paused, log)
  }

  histories = log.histories()
  Pauses { of_models, is_rollout_paused } =
    find_pauses(reports, log, histories, plan.failure_limit, plan.fleet_limit, held)

  // This comes after the pauses, so that it can reuse the memory that they were counted in.
  logged_rows = find_logged_rows(fleet.numbers, log, histories)

  var outcomes = outcomes_before_log(fleet, plan, of_models, is_rollout_paused)
  proof log_can_be_applied_last(fleet, plan, of_models, is_rollout_paused, log)
  apply_log(edit outcomes, logged_rows)
  if find_room(fleet, plan, log, histories, logged_rows, outcomes) is some(room) {
    apply_cap(edit outcomes, fleet.numbers, plan.seed, room)
  }

  Decision { numbers: fleet.numbers, outcomes, pauses: of_models, is_rollout_paused }
}

// The outcomes that the phones would have if none had been tried, and there were no cap.
fn outcomes_before_log(
  fleet: Fleet,
  plan: Plan,
  pauses: [Pause],
  is_rollout_paused: Bool,
) -> List<Outcome> {
  claim result.size == fleet.size()
  claim every row, outcome in result {
    outcome == uncapped_outcome(row, fleet, plan, pauses, is_rollout_paused, no_log)
  }

  var outcomes = vectors.outcomes(fleet, plan, pauses)
  if is_rollout_paused { pause_rollout(edit outcomes) }
  for row in fleet.conflicting_rows { outcomes[row] = :conflicting_entries }

  outcomes
}

// This is a pass of its own because it would slow the vector loop down (see `vectors.outcomes_by`).
fn pause_rollout(edit outcomes: [Outcome]) {
  claim every row, outcome in outcomes { outcome == first_of((old outcomes)[row], :rollout_paused) }

  for edit outcome in outcomes { outcome = first_of(outcome, :rollout_paused) }
}

// Gives each phone the outcome that its attempts call for, if that comes before the one it has.
fn apply_log(edit outcomes: [Outcome], logged_rows: [LoggedRow]) {
  proved require logged_rows.strictly_sorted((a, b) => a.row < b.row)
  proved require every each in logged_rows { each.row < outcomes.size }
  claim every each in logged_rows {
    outcomes[each.row] == first_of((old outcomes)[each.row], each.outcome)
  }

  claim every row, outcome in outcomes {
    outcome == (old outcomes)[row] or logged_rows.any(each => each.row == row)
  }

  for logged in logged_rows {
    outcomes[logged.row] = first_of(outcomes[logged.row], logged.outcome)
  }
}

// This relies on Outcome's cases being declared in the order in which they apply.
fn first_of(a: Outcome, b: Outcome) -> Outcome {
  if Int(a) <= Int(b) { a } else { b }
}

// Returns the numbers of the phones to update now, lowest first.
pub fn Decision.to_update(self) -> List<u64> {
  claim terminates
  claim every row, number in @numbers { result.has(number) == (@outcomes[row] == :update) }
  claim every number in result { @numbers.has(number) }
  claim result.size == @outcomes.count(each => each == :update)
  claim result.strictly_sorted((a, b) => a < b)

  @phones_with(:update)
}

// Returns the numbers of the phones that have this outcome, lowest first.
pub fn Decision.phones_with(self, outcome: Outcome) -> List<u64> {
  claim terminates
  claim every row, number in @numbers { result.has(number) == (@outcomes[row] == outcome) }
  claim every number in result { @numbers.has(number) }
  claim result.size == @outcomes.count(each => each == outcome)
  claim result.strictly_sorted((a, b) => a < b)

  proof selection.selecting_keeps_order(@numbers.size, @numbers, @outcomes, outcome)
  selection.select(@numbers, @outcomes, outcome)
}

// Returns none if the phone isn't in the fleet.
pub fn Decision.outcome_of(self, number: u64) -> Outcome? {
  claim terminates
  claim (result is none) == not @numbers.has(number)
  claim every row, each in @numbers { each != number or result == @outcomes[row] }

  row = @numbers.partition_point(each => each < number)
  if @numbers.get(row) == number { @outcomes[row] } else { none }
}
