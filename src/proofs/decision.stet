// Why the vector code can leave the log out.

part of decision

proof fn log_can_be_applied_last(
  fleet: Fleet,
  plan: Plan,
  pauses: [Pause],
  is_rollout_paused: Bool,
  log: AttemptLog,
) {
  claim every row, number in fleet.numbers {
    untried = uncapped_outcome(row, fleet, plan, pauses, is_rollout_paused, no_log)
    uncapped_outcome(row, fleet, plan, pauses, is_rollout_paused, log)
      == first_of(untried, logged_outcome(number, log))
  }
}
