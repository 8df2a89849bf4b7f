// Decides which models get no more updates: those that fail too often, and those that are held.
// The whole rollout is paused if the models fail too often between them.

part proofs/pauses

import ./attempts { AttemptLog, History, are_same_log, same_log_counts_alike }
import ./fleet { Model }
import ./line { BasisPoints }
import ./totals {
  InstallCount, ModelTotals, Report, Total, all_models, sum_of_models, total_failures,
  total_successes, totals_by_model, values_sum_all_models,
}

// How many failures are too many, for one model or for the whole fleet. They call for a pause once
// there are at least `min_failures`, and they're more than `max_rate` of the installs. The minimum
// keeps one unlucky install from pausing a rollout that has hardly started.
pub data FailureLimit {
  min_failures: u32,
  max_rate: BasisPoints,
  ceiling: u32? = none,  // This many failures call for a pause, whatever else is true. 0 acts as 1.
}

// A paused model, with the totals of its reports and its logged phones.
pub data Pause {
  model: Model,
  successes: Total,
  failures: Total,
  is_called_for: Bool,  // By these totals. If not, the model would restart if it were released.
}

pub data Pauses { of_models: List<Pause>, is_rollout_paused: Bool }

pub spec fn Pause.has_totals_of(self, reports: [Report], log: AttemptLog) -> Bool {
  @successes == total_successes(@model, reports, log)
    and @failures == total_failures(@model, reports, log)
}

pub spec fn fails_too_often(
  model: Model,
  reports: [Report],
  log: AttemptLog,
  limit: FailureLimit,
) -> Bool {
  calls_for_pause(total_successes(model, reports, log), total_failures(model, reports, log), limit)
}

pub spec fn fleet_fails_too_often(
  reports: [Report],
  log: AttemptLog,
  limit: FailureLimit?,
) -> Bool {
  successes = all_models().sum(model => total_successes(model, reports, log))
  failures = all_models().sum(model => total_failures(model, reports, log))
  limit is some(given) and calls_for_pause(successes, failures, given)
}

spec fn calls_for_pause(successes: Int, failures: Int, limit: FailureLimit) -> Bool {
  installs = successes + failures
  if limit.ceiling is some(ceiling) and failures >= ceiling and failures > 0 { return true }
  failures >= limit.min_failures and failures * 10_000 > installs * limit.max_rate
}

pub spec fn should_pause(
  model: Model,
  reports: [Report],
  log: AttemptLog,
  limit: FailureLimit,
  held: [Model],
) -> Bool {
  held.has(model) or fails_too_often(model, reports, log, limit)
}

// Adds up each model's reports and logged phones, and returns the pauses in order of model.
pub fn find_pauses(
  reports: [Report],
  log: AttemptLog,
  histories: Map<u64, History>,
  limit: FailureLimit,
  fleet_limit: FailureLimit?,
  held: [Model],
) -> Pauses {
  proved require log.has_histories(histories)

  claim every model: Model {
    result.of_models.any(pause => pause.model == model)
      == should_pause(model, reports, log, limit, held)
  }

  claim every pause in result.of_models {
    pause.has_totals_of(reports, log)
      and pause.is_called_for == fails_too_often(pause.model, reports, log, limit)
  }

  claim result.of_models.strictly_sorted((a, b) => a.model < b.model)

  // Whatever the limit is, only a hold can pause a model that has never failed.
  claim every pause in result.of_models {
    held.has(pause.model) or total_failures(pause.model, reports, log) > 0
  }

  claim result.is_rollout_paused == fleet_fails_too_often(reports, log, fleet_limit)

  by_model = totals_by_model(reports, log, histories)
  var models = by_model.keys()
    .filter(model => limit.is_breached_by(by_model[model].successes, by_model[model].failures))
  prove every model: Model {
    models.has(model) == fails_too_often(model, reports, log, limit)
  }

  models.extend(held)
  prove every model: Model {
    models.has(model) == should_pause(model, reports, log, limit, held)
  }

  models.sort()
  models.dedup()
  prove every model: Model {
    models.has(model) == should_pause(model, reports, log, limit, held)
  }

  of_models = models.map(model => {
    totals = by_model.get(model) else ModelTotals {}
    Pause {
      model,
      successes: totals.successes,
      failures: totals.failures,
      is_called_for: limit.is_breached_by(totals.successes, totals.failures),
    }
  })

  proof values_sum_all_models(
    by_model,
    totals => totals.successes,
    model => total_successes(model, reports, log),
  )
  proof values_sum_all_models(
    by_model,
    totals => totals.failures,
    model => total_failures(model, reports, log),
  )
  given = fleet_limit else return Pauses { of_models, is_rollout_paused: false }
  (successes, failures) = sum_of_models(by_model.values())
  Pauses { of_models, is_rollout_paused: given.is_breached_by(successes, failures) }
}

fn FailureLimit.is_breached_by(self, successes: InstallCount, failures: InstallCount) -> Bool {
  if @ceiling is some(ceiling) and failures >= max(ceiling, 1) { return true }

  installs = successes + failures
  failures >= @min_failures and failures * 10_000 > installs * @max_rate
}
