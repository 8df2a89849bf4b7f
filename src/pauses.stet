// Decides which models get no more updates: those that fail too often, and those that are held.
// The whole rollout is paused if the models fail too often between them.

part proofs/pauses

import ./attempts {
  AttemptLog, History, are_same_log, distinct_keys_give_size, same_log_counts_alike,
}
import ./fleet { Model }
import ./line { BasisPoints }

// How some of a model's installs of this update have ended. Reports are added up, so count each
// install in just one of them.
pub data Report { model: Model, successes: u32, failures: u32 }

// How many failures are too many, for one model or for the whole fleet. They call for a pause once
// there are at least `min_failures`, and they're more than `max_rate` of the installs. The minimum
// keeps one unlucky install from pausing a rollout that has hardly started.
pub data FailureLimit {
  min_failures: u32,
  max_rate: BasisPoints,
  ceiling: u32? = none,  // This many failures call for a pause, whatever else is true. 0 acts as 1.
}

// A paused model, with the totals of its reports and its logged phones.
pub data Pause {
  model: Model,
  successes: Total,
  failures: Total,
  is_called_for: Bool,  // By these totals. If not, the model would restart if it were released.
}

pub data Pauses { of_models: List<Pause>, is_rollout_paused: Bool }

// A model's successes or its failures. It's wide enough for any list of reports and any log.
pub type Total = i128 where 0 <= it <= 1 << 88

type ModelTotals { successes: Total = 0, failures: Total = 0 }

// Any number of installs that a limit may judge, up to the sum of a Total for each model.
type InstallCount = i128 where 0 <= it <= 1 << 104

// One model's row in `add_up_in_table`. It's narrower than its totals, so it's quicker to add to.
type TableRow { successes: u64 = 0, failures: u64 = 0 }

pub spec fn successes_of(model: Model, reports: [Report]) -> Int {
  reports.sum(report => if report.model == model { Int(report.successes) } else { 0 })
}

pub spec fn failures_of(model: Model, reports: [Report]) -> Int {
  reports.sum(report => if report.model == model { Int(report.failures) } else { 0 })
}

pub spec fn total_successes(model: Model, reports: [Report], log: AttemptLog) -> Int {
  successes_of(model, reports) + log.succeeded_numbers(model).size()
}

pub spec fn total_failures(model: Model, reports: [Report], log: AttemptLog) -> Int {
  failures_of(model, reports) + log.failed_numbers(model).size()
}

pub spec fn Pause.has_totals_of(self, reports: [Report], log: AttemptLog) -> Bool {
  @successes == total_successes(@model, reports, log)
    and @failures == total_failures(@model, reports, log)
}

pub spec fn fails_too_often(
  model: Model,
  reports: [Report],
  log: AttemptLog,
  limit: FailureLimit,
) -> Bool {
  calls_for_pause(total_successes(model, reports, log), total_failures(model, reports, log), limit)
}

pub spec fn fleet_fails_too_often(
  reports: [Report],
  log: AttemptLog,
  limit: FailureLimit?,
) -> Bool {
  successes = all_models().sum(model => total_successes(model, reports, log))
  failures = all_models().sum(model => total_failures(model, reports, log))
  limit is some(given) and calls_for_pause(successes, failures, given)
}

// Every possible id, once.
pub spec fn all_models() -> [Model] {
  opaque

  claim result.size == 65_536
  claim every model: Model { result[model] == model }

  range_list(0, 65_536).map(id => u16.wrap(id))
}

spec fn calls_for_pause(successes: Int, failures: Int, limit: FailureLimit) -> Bool {
  installs = successes + failures
  if limit.ceiling is some(ceiling) and failures >= ceiling and failures > 0 { return true }
  failures >= limit.min_failures and failures * 10_000 > installs * limit.max_rate
}

pub spec fn should_pause(
  model: Model,
  reports: [Report],
  log: AttemptLog,
  limit: FailureLimit,
  held: [Model],
) -> Bool {
  held.has(model) or fails_too_often(model, reports, log, limit)
}

// Adds up each model's reports and logged phones, and returns the pauses in order of model.
pub fn find_pauses(
  reports: [Report],
  log: AttemptLog,
  histories: Map<u64, History>,
  limit: FailureLimit,
  fleet_limit: FailureLimit?,
  held: [Model],
) -> Pauses {
  proved require log.has_histories(histories)

  claim every model: Model {
    result.of_models.any(pause => pause.model == model)
      == should_pause(model, reports, log, limit, held)
  }

  claim every pause in result.of_models {
    pause.has_totals_of(reports, log)
      and pause.is_called_for == fails_too_often(pause.model, reports, log, limit)
  }

  claim result.of_models.strictly_sorted((a, b) => a.model < b.model)

  // Whatever the limit is, only a hold can pause a model that has never failed.
  claim every pause in result.of_models {
    held.has(pause.model) or total_failures(pause.model, reports, log) > 0
  }

  claim result.is_rollout_paused == fleet_fails_too_often(reports, log, fleet_limit)

  by_model = add_up_with_log(reports, log, histories)
  var models = by_model.keys()
    .filter(model => limit.is_breached_by(by_model[model].successes, by_model[model].failures))
  prove every model: Model {
    models.has(model) == fails_too_often(model, reports, log, limit)
  }

  models.extend(held)
  prove every model: Model {
    models.has(model) == should_pause(model, reports, log, limit, held)
  }

  models.sort()
  models.dedup()
  prove every model: Model {
    models.has(model) == should_pause(model, reports, log, limit, held)
  }

  of_models = models.map(model => {
    totals = by_model.get(model) else ModelTotals {}
    Pause {
      model,
      successes: totals.successes,
      failures: totals.failures,
      is_called_for: limit.is_breached_by(totals.successes, totals.failures),
    }
  })

  proof values_sum_all_models(
    by_model,
    totals => totals.successes,
    model => total_successes(model, reports, log),
  )
  proof values_sum_all_models(
    by_model,
    totals => totals.failures,
    model => total_failures(model, reports, log),
  )
  is_rollout_paused = fleet_limit is some(given) and given.is_breached_by_sum(by_model.values())
  Pauses { of_models, is_rollout_paused }
}

fn FailureLimit.is_breached_by(self, successes: InstallCount, failures: InstallCount) -> Bool {
  if @ceiling is some(ceiling) and failures >= max(ceiling, 1) { return true }

  installs = successes + failures
  failures >= @min_failures and failures * 10_000 > installs * @max_rate
}

fn FailureLimit.is_breached_by_sum(self, all_totals: [ModelTotals]) -> Bool {
  proved require all_totals.size <= 65_536

  var successes: InstallCount = 0, failures: InstallCount = 0
  for at, totals in all_totals {
    invariant max(successes, failures) <= at * (1 << 88)
    invariant successes == all_totals[..at].sum(each => each.successes)
    invariant failures == all_totals[..at].sum(each => each.failures)

    successes += totals.successes
    failures += totals.failures
  }

  @is_breached_by(successes, failures)
}

// Each logged number counts once for each model that its entries name.
fn add_up_with_log(
  reports: [Report],
  log: AttemptLog,
  histories: Map<u64, History>,
) -> Map<Model, ModelTotals> {
  proved require log.has_histories(histories)
  claim every model: Model {
    totals = result.get(model) else ModelTotals {}
    totals.successes == total_successes(model, reports, log)
      and totals.failures == total_failures(model, reports, log)
  }

  var by_model = add_up_reports(reports)
  proof reports_leave_room(by_model, reports)
  named = Set.of(log.entries.map(entry => (entry.number, entry.model))).into_list()
  for at, (number, model) in named {
    invariant holds_counts(by_model, reports, log, named[..at])
    invariant every _, so_far in by_model {
      max(so_far.successes, so_far.failures) <= reports.size * 0xffff_ffff + at
    }

    history = histories[number]
    edit totals = by_model.get_or_insert(model, ModelTotals {})
    if history.failures > 0 {
      totals.failures += 1
    } else if history.has_succeeded {
      totals.successes += 1
    }
  }

  prove every model: Model {
    count_in(log.succeeded_numbers(model), model, named) == log.succeeded_numbers(model).size()
      and count_in(log.failed_numbers(model), model, named) == log.failed_numbers(model).size()
  } by {
    pairs_count_each_once(log.succeeded_numbers(model), model, named)
    pairs_count_each_once(log.failed_numbers(model), model, named)
  }

  by_model
}

fn add_up_reports(reports: [Report]) -> Map<Model, ModelTotals> {
  claim holds_reports(result, reports)

  if suits_table(reports.size) { add_up_in_table(reports) } else { add_up_in_map(reports) }
}

// Fewer reports might not repay clearing the table, and more could overflow it.
fn suits_table(count: Size) -> Bool { 4096 <= count < 1 << 30 }

// A table with a row for each model id needs no hashing, which is most of what a Map costs.
fn add_up_in_table(reports: [Report]) -> Map<Model, ModelTotals> {
  require reports.size < 1 << 30
  claim holds_reports(result, reports)

  var rows = List<TableRow>()
  for at, report in reports {
    invariant rows_hold_reports(rows, reports[..at])

    // This is why no row can overflow.
    invariant every row in rows { max(row.successes, row.failures) <= at * (1 << 32) }

    if report.model >= rows.size { rows.grow_to(Int(report.model) + 1, TableRow {}) }
    edit row = rows[report.model]
    row.successes += report.successes
    row.failures += report.failures
  }

  var by_model = Map<Model, ModelTotals>()
  for model, row in rows {
    invariant every each: Model {
      totals = by_model.get(each) else ModelTotals {}
      copied = if each < model { rows[each] } else { TableRow {} }
      totals.successes == copied.successes and totals.failures == copied.failures
    }

    if row != TableRow {} {
      by_model[u16(model)] = ModelTotals { successes: row.successes, failures: row.failures }
    }
  }

  by_model
}

fn add_up_in_map(reports: [Report]) -> Map<Model, ModelTotals> {
  claim holds_reports(result, reports)

  var by_model = Map<Model, ModelTotals>()
  for at, report in reports {
    invariant holds_reports(by_model, reports[..at])
    invariant every _, totals in by_model {
      max(totals.successes, totals.failures) <= at * (1 << 32)
    }

    edit totals = by_model.get_or_insert(report.model, ModelTotals {})
    totals.successes += report.successes
    totals.failures += report.failures
  }

  by_model
}

spec fn holds_reports(by_model: Map<Model, ModelTotals>, reports: [Report]) -> Bool {
  every model: Model {
    totals = by_model.get(model) else ModelTotals {}
    totals.successes == successes_of(model, reports)
      and totals.failures == failures_of(model, reports)
  }
}

spec fn rows_hold_reports(rows: [TableRow], reports: [Report]) -> Bool {
  every model: Model {
    row = rows.get(model) else TableRow {}
    row.successes == successes_of(model, reports) and row.failures == failures_of(model, reports)
  }
}
