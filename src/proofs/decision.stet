// Why the vector code can leave out the log, and a pause of the whole rollout.

part of decision

// The outcome of a phone that nothing but the log could hold back.
spec fn logged_outcome(number: u64, log: AttemptLog) -> Outcome {
  if log.has_attempt(number, :succeeded) { return :reported_installed }
  if log.has_attempt(number, :started) { return :installing }
  if log.has_reached_limit(number) { return :gave_up }
  if log.is_within_delay(number) { :waiting_to_retry } else { :update }
}

proof fn log_can_be_applied_last(
  phone: Phone,
  plan: Plan,
  is_paused: Bool,
  is_rollout_paused: Bool,
  log: AttemptLog,
) {
  claim outcome_for(phone, plan, is_paused, is_rollout_paused, false, log) == first_of(
    first_of(
      outcome_for(phone, plan, is_paused, false, false, no_log),
      if is_rollout_paused { :rollout_paused } else { :update },
    ),
    logged_outcome(phone.number, log),
  )
}
