// Why the order of the reports, the held models and the log makes no difference to any pause.

part of pause_rules

pub spec fn have_same_models(some_models: [Model], others: [Model]) -> Bool {
  every model: Model { some_models.has(model) == others.has(model) }
}

pub proof fn any_order_gives_same_pauses(
  pauses: [Pause],
  reports: [Report],
  held: [Model],
  log: AttemptLog,
  other_pauses: [Pause],
  reordered: [Report],
  held_again: [Model],
  relogged: AttemptLog,
  limit: FailureLimit,
) {
  require are_pauses_for(pauses, reports, log, limit, held)
  require are_pauses_for(other_pauses, reordered, relogged, limit, held_again)
  require is_permutation(reports, reordered), have_same_models(held, held_again)
  require are_same_log(log, relogged)
  claim pauses == other_pauses

  same_log_counts_alike(log, relogged)

  prove every pause in pauses { other_pauses.has(pause) }
  prove every pause in other_pauses { pauses.has(pause) }
}

pub proof fn any_order_judges_fleet_alike(
  reports: [Report],
  log: AttemptLog,
  reordered: [Report],
  relogged: AttemptLog,
  limit: FailureLimit?,
) {
  require is_permutation(reports, reordered), are_same_log(log, relogged)
  claim fleet_fails_too_often(reports, log, limit)
    == fleet_fails_too_often(reordered, relogged, limit)

  same_log_counts_alike(log, relogged)
  sum_same(
    all_models(),
    model => total_successes(model, reports, log),
    model => total_successes(model, reordered, relogged),
  )
  sum_same(
    all_models(),
    model => total_failures(model, reports, log),
    model => total_failures(model, reordered, relogged),
  )
}
