// Decides which models get no more updates: those that fail too often, and those that are held.
// The whole rollout is paused if the models fail too often between them.

import ./attempts { AttemptLog, History }
import ./fleet { Model }
import ./pause_rules { FailureLimit, Pause, are_pauses_for, calls_for_pause, fleet_fails_too_often }
import ./totals {
  InstallCount, ModelTotals, Report, models_add_up_to_fleet, sum_of_models, total_failures,
  totals_by_model,
}

pub data Pauses { of_models: List<Pause>, is_rollout_paused: Bool }

pub fn find_pauses(
  reports: [Report],
  log: AttemptLog,
  histories: Map<u64, History>,
  limit: FailureLimit,
  fleet_limit: FailureLimit?,
  held: [Model],
) -> Pauses {
  proved require log.has_histories(histories)
  claim are_pauses_for(result.of_models, reports, log, limit, held)
  claim result.is_rollout_paused == fleet_fails_too_often(reports, log, fleet_limit)

  // Whatever the limit is, only a hold can pause a model that has never failed.
  claim every pause in result.of_models {
    held.has(pause.model) or total_failures(pause.model, reports, log) > 0
  }

  by_model = totals_by_model(reports, log, histories)
  proof models_add_up_to_fleet(by_model, reports, log)
  Pauses {
    of_models: model_pauses(by_model, limit, held),
    is_rollout_paused: fleet_limit is some(given) and is_fleet_failing(by_model, given),
  }
}

fn model_pauses(
  by_model: Map<Model, ModelTotals>,
  limit: FailureLimit,
  held: [Model],
) -> List<Pause> {
  claim result.strictly_sorted((a, b) => a.model < b.model)
  claim every model: Model {
    result.any(pause => pause.model == model)
      == (held.has(model) or is_failing(model, by_model, limit))
  }

  claim every pause in result {
    totals = by_model.get(pause.model) else ModelTotals {}
    pause.successes == totals.successes
      and pause.failures == totals.failures
      and pause.is_called_for == is_failing(pause.model, by_model, limit)
  }

  var models = by_model.keys().filter(
    model => has_too_many_failures(by_model[model].successes, by_model[model].failures, limit)
  )
  prove every model: Model { models.has(model) == is_failing(model, by_model, limit) }

  models.extend(held)
  models.sort()
  models.dedup()
  prove every model: Model {
    models.has(model) == (held.has(model) or is_failing(model, by_model, limit))
  }

  models.map(model => {
    totals = by_model.get(model) else ModelTotals {}
    Pause {
      model,
      successes: totals.successes,
      failures: totals.failures,
      is_called_for: has_too_many_failures(totals.successes, totals.failures, limit),
    }
  })
}

spec fn is_failing(model: Model, by_model: Map<Model, ModelTotals>, limit: FailureLimit) -> Bool {
  by_model.get(model) is some(totals) and calls_for_pause(totals.successes, totals.failures, limit)
}

fn is_fleet_failing(by_model: Map<Model, ModelTotals>, limit: FailureLimit) -> Bool {
  proved require by_model.size <= 65_536

  (successes, failures) = sum_of_models(by_model.values())
  has_too_many_failures(successes, failures, limit)
}

fn has_too_many_failures(
  successes: InstallCount,
  failures: InstallCount,
  limit: FailureLimit,
) -> Bool {
  if limit.ceiling is some(ceiling) and failures >= max(ceiling, 1) { return true }

  installs = successes + failures
  failures >= limit.min_failures and failures * 10_000 > installs * limit.max_rate
}
