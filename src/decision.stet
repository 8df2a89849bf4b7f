// Puts the pauses, the vector code, the log and the cap together, and answers questions about the
// result.

part proofs/decision

import ./attempts { AttemptLog, History, no_log }
import ./fleet { Fleet, Model, Phone }
import ./pause_rules { Pause, are_pauses_for, fleet_fails_too_often, should_pause }
import ./pauses { Pauses, find_pauses }
import ./plan { Outcome, Plan, outcome_for }
import ./proofs/sets { distinct_keys_give_size }
import ./queue { apply_cap, follows_cap, is_up_to_date, numbers_taking_room, room_for, without_cap }
import ./selection
import ./totals { Report }
import ./vectors

// The phone `numbers[i]` has the outcome `outcomes[i]`. The numbers are borrowed from the fleet.
pub type Decision {
  pub readonly numbers: [u64],
  pub readonly outcomes: List<Outcome>,
  pub readonly pauses: List<Pause>,
  pub readonly is_rollout_paused: Bool,  // By the plan's `fleet_limit`.
} where outcomes.size == numbers.size
  claim every later in 0..@numbers.size {
    every earlier in 0..later { @numbers[earlier] < @numbers[later] }
  }

pub fn decide(
  fleet: Fleet,
  plan: Plan,
  reports: [Report],
  held: [Model],
  log: AttemptLog,
) -> Decision {
  from fleet

  claim result.numbers == fleet.numbers
  claim every row, outcome in result.outcomes {
    is_paused = should_pause(fleet.models[row], reports, log, plan.failure_limit, held)
    without_cap(outcome) == outcome_for(
      fleet.phone(row),
      plan,
      is_paused,
      result.is_rollout_paused,
      fleet.conflicting_rows.has(row),
      log,
    )
  }

  claim follows_cap(result.outcomes, fleet.numbers, plan.seed, room_for(fleet, plan, log))
  claim are_pauses_for(result.pauses, reports, log, plan.failure_limit, held)
  claim result.is_rollout_paused == fleet_fails_too_often(reports, log, plan.fleet_limit)

  histories = log.histories()
  Pauses { of_models, is_rollout_paused } =
    find_pauses(reports, log, histories, plan.failure_limit, plan.fleet_limit, held)
  var outcomes = outcomes_before_log(fleet, plan, of_models, is_rollout_paused)
  proof counts_give_room_taken(fleet, plan.version, log, outcomes)
  room_taken = apply_histories(edit outcomes, fleet.numbers, log, histories)
  prove every row, outcome in outcomes {
    is_paused = should_pause(fleet.models[row], reports, log, plan.failure_limit, held)
    outcome == outcome_for(
      fleet.phone(row),
      plan,
      is_paused,
      is_rollout_paused,
      fleet.conflicting_rows.has(row),
      log,
    )
  } by {
    log_can_be_applied_last(
      fleet.phone(row),
      plan,
      should_pause(fleet.models[row], reports, log, plan.failure_limit, held),
      is_rollout_paused,
      fleet.conflicting_rows.has(row),
      log,
    )
  }

  if plan.cap is some(cap) {
    apply_cap(edit outcomes, fleet.numbers, plan.seed, max(cap - room_taken, 0))
  }

  Decision { numbers: fleet.numbers, outcomes, pauses: of_models, is_rollout_paused }
}

// The outcomes that the phones would have if none had been tried, and there were no cap.
fn outcomes_before_log(
  fleet: Fleet,
  plan: Plan,
  pauses: [Pause],
  is_rollout_paused: Bool,
) -> List<Outcome> {
  claim result.size == fleet.size()
  claim every row, outcome in result {
    is_paused = pauses.any(pause => pause.model == fleet.models[row])
    has_conflict = fleet.conflicting_rows.has(row)
    outcome
      == outcome_for(fleet.phone(row), plan, is_paused, is_rollout_paused, has_conflict, no_log)
  }

  var outcomes = vectors.outcomes(fleet, plan, pauses)
  if is_rollout_paused { pause_rollout(edit outcomes) }
  for row in fleet.conflicting_rows { outcomes[row] = :conflicting_entries }

  outcomes
}

fn pause_rollout(edit outcomes: [Outcome]) {
  claim every row, outcome in outcomes { outcome == first_of((old outcomes)[row], :rollout_paused) }

  for edit outcome in outcomes { outcome = first_of(outcome, :rollout_paused) }
}

// Gives each phone the outcome that its attempts call for, if that comes before the one it has.
// Returns how many numbers take room under a cap, which would otherwise need each looked up again.
fn apply_histories(
  edit outcomes: [Outcome],
  numbers: [u64],
  log: AttemptLog,
  histories: Map<u64, History>,
) -> Int {
  require outcomes.size == numbers.size
  proved require log.has_histories(histories)
  claim every row, number in numbers {
    outcomes[row] == first_of((old outcomes)[row], logged_outcome(number, log))
  }

  claim result
    == log.installing_numbers().size() - finished_before(numbers.size, numbers, old outcomes, log)

  proof histories_give_installing(log, histories)
  if histories.is_empty() { return 0 }

  var finished: Size = 0
  for row, number in numbers {
    invariant finished == finished_before(row, numbers, old outcomes, log)

    logged = outcome_after(histories.get(number) else History {}, log)
    if logged == :installing and outcomes[row] == :up_to_date { finished += 1 }
    outcomes[row] = first_of(outcomes[row], logged)
  }

  histories.count((_, history) => history.is_installing and not history.has_succeeded) - finished
}

// The outcome of a phone that nothing but its attempts could hold back.
fn outcome_after(history: History, log: AttemptLog) -> Outcome {
  if history.has_succeeded { return :reported_installed }
  if history.is_installing { return :installing }
  if history.failures >= max(log.limit, 1) { return :gave_up }
  if history.is_waiting(log.now, log.wait) { return :waiting_to_retry }
  :update
}

fn first_of(a: Outcome, b: Outcome) -> Outcome {
  if Int(a) <= Int(b) { a } else { b }
}

// Returns the numbers of the phones to update now, lowest first.
pub fn Decision.to_update(self) -> List<u64> {
  claim terminates
  claim every row, number in @numbers { result.has(number) == (@outcomes[row] == :update) }
  claim every number in result { @numbers.has(number) }
  claim result.size == @outcomes.count(each => each == :update)
  claim result.strictly_sorted((a, b) => a < b)

  @phones_with(:update)
}

// Returns the numbers of the phones that have this outcome, lowest first.
pub fn Decision.phones_with(self, outcome: Outcome) -> List<u64> {
  claim terminates
  claim every row, number in @numbers { result.has(number) == (@outcomes[row] == outcome) }
  claim every number in result { @numbers.has(number) }
  claim result.size == @outcomes.count(each => each == outcome)
  claim result.strictly_sorted((a, b) => a < b)

  proof selection.selecting_keeps_order(@numbers.size, @numbers, @outcomes, outcome)
  selection.select(@numbers, @outcomes, outcome)
}

// Returns none if the phone isn't in the fleet.
pub fn Decision.outcome_of(self, number: u64) -> Outcome? {
  claim terminates
  claim (result is none) == not @numbers.has(number)
  claim every row, each in @numbers { each != number or result == @outcomes[row] }

  row = @numbers.partition_point(each => each < number)
  if @numbers.get(row) == number { @outcomes[row] } else { none }
}
