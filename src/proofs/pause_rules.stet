// Why the order of the reports and the log makes no difference to the fleet's pause.

part of pause_rules

pub proof fn any_order_judges_fleet_alike(
  reports: [Report],
  log: AttemptLog,
  reordered: [Report],
  relogged: AttemptLog,
  limit: FailureLimit?,
) {
  require is_permutation(reports, reordered), are_same_log(log, relogged)
  claim fleet_fails_too_often(reports, log, limit)
    == fleet_fails_too_often(reordered, relogged, limit)

  same_log_counts_alike(log, relogged)
  sum_same(
    all_models(),
    model => total_successes(model, reports, log),
    model => total_successes(model, reordered, relogged),
  )
  sum_same(
    all_models(),
    model => total_failures(model, reports, log),
    model => total_failures(model, reordered, relogged),
  )
}
