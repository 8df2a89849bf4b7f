// Why the vector code can leave the log out, and why a caller can work out the room from a
// decision.

part of decision

proof fn log_can_be_applied_last(
  fleet: Fleet,
  plan: Plan,
  pauses: [Pause],
  is_rollout_paused: Bool,
  log: AttemptLog,
) {
  claim every row, number in fleet.numbers {
    untried = uncapped_outcome(row, fleet, plan, pauses, is_rollout_paused, no_log)
    uncapped_outcome(row, fleet, plan, pauses, is_rollout_paused, log)
      == first_of(untried, logged_outcome(number, log))
  }
}

pub proof fn up_to_date_list_gives_room_taken(
  fleet: Fleet,
  plan: Plan,
  reports: [Report],
  held: [Model],
  log: AttemptLog,
) {
  spec up_to_date = SpecSet.of(decide(fleet, plan, reports, held, log).phones_with(:up_to_date))
  spec taking_room = numbers_taking_room(fleet, plan.version, log)
  claim log.installing_numbers().difference(up_to_date).size() == taking_room.size()

  prove show_who_is_up_to_date(
    decide(fleet, plan, reports, held, log).outcomes,
    fleet,
    plan.version,
  )
  prove every number: u64 {
    up_to_date.has(number) == is_up_to_date(number, fleet, plan.version)
  }

  same_keys_give_same_size(log.installing_numbers().difference(up_to_date), taking_room)
}
