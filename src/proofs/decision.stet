// Why the vector code can leave the log out.

part of decision

proof fn log_can_be_applied_last(
  phone: Phone,
  plan: Plan,
  is_paused: Bool,
  is_rollout_paused: Bool,
  has_conflict: Bool,
  log: AttemptLog,
) {
  claim outcome_for(phone, plan, is_paused, is_rollout_paused, has_conflict, log) == first_of(
    outcome_for(phone, plan, is_paused, is_rollout_paused, has_conflict, no_log),
    logged_outcome(phone.number, log),
  )
}
