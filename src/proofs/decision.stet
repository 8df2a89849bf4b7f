// Why the vector code can leave the log out, and why two counts give the room that's taken.

part of decision

// The outcome of a phone that nothing but the log could hold back.
spec fn logged_outcome(number: u64, log: AttemptLog) -> Outcome {
  if log.has_attempt(number, :succeeded) { return :reported_installed }
  if log.has_attempt(number, :started) { return :installing }
  if log.has_reached_limit(number) { return :gave_up }
  if log.is_within_delay(number) { :waiting_to_retry } else { :update }
}

proof fn log_can_be_applied_last(
  phone: Phone,
  plan: Plan,
  is_paused: Bool,
  is_rollout_paused: Bool,
  has_conflict: Bool,
  log: AttemptLog,
) {
  claim outcome_for(phone, plan, is_paused, is_rollout_paused, has_conflict, log) == first_of(
    outcome_for(phone, plan, is_paused, is_rollout_paused, has_conflict, no_log),
    logged_outcome(phone.number, log),
  )
}

// How many of the rows before `end` are up to date, though the log has them still installing.
spec fn finished_before(end: Int, numbers: [u64], outcomes: [Outcome], log: AttemptLog) -> Int {
  selection.selected_before(end, numbers, outcomes, :up_to_date)
    .count(number => log.installing_numbers().has(number))
}

proof fn histories_give_installing(log: AttemptLog, histories: Map<u64, History>) {
  require log.has_histories(histories)
  claim log.installing_numbers().size()
    == histories.count((_, history) => history.is_installing and not history.has_succeeded)

  spec installing =
    histories.entry_list().filter(each => each.value.is_installing and not each.value.has_succeeded)
  distinct_keys_give_size(installing, each => each.key, log.installing_numbers())
}

proof fn counts_give_room_taken(fleet: Fleet, version: u32, log: AttemptLog, outcomes: [Outcome]) {
  require outcomes.size == fleet.numbers.size
  require every row, outcome in outcomes {
    (outcome == :up_to_date)
      == (not fleet.conflicting_rows.has(row) and fleet.versions[row] >= version)
  }

  claim numbers_taking_room(fleet, version, log).size()
    == log.installing_numbers().size()
      - finished_before(outcomes.size, fleet.numbers, outcomes, log)

  selection.selecting_keeps_order(outcomes.size, fleet.numbers, outcomes, :up_to_date)
  spec up_to_date = selection.selected_before(outcomes.size, fleet.numbers, outcomes, :up_to_date)
  prove every number: u64 {
    up_to_date.has(number) == is_up_to_date(number, fleet, version)
  }

  spec finished = up_to_date.filter(number => log.installing_numbers().has(number))
  distinct_keys_give_size(
    numbers_taking_room(fleet, version, log).keys() + finished,
    number => number,
    log.installing_numbers(),
  )
}
