// Counts each model's successes and failures, from the reports and the log, and the whole fleet's.

part report_sums, proofs/totals

import ./attempts { AttemptLog, History }
import ./fleet { Model }
import ./proofs/sets { distinct_keys_give_size }

// How some of a model's installs of this update have ended. Reports are added up, so count each
// install in just one of them.
pub data Report { model: Model, successes: u32, failures: u32 }

// A model's successes or its failures. It's wide enough for any list of reports and any log.
pub type Total = i128 where 0 <= it <= 1 << 88

pub data ModelTotals { successes: Total = 0, failures: Total = 0 }

// Any number of installs that a limit may judge, up to the sum of a Total for each model.
pub type InstallCount = i128 where 0 <= it <= 1 << 104

pub spec fn successes_of(model: Model, reports: [Report]) -> Int {
  reports.sum(report => if report.model == model { Int(report.successes) } else { 0 })
}

pub spec fn failures_of(model: Model, reports: [Report]) -> Int {
  reports.sum(report => if report.model == model { Int(report.failures) } else { 0 })
}

pub spec fn total_successes(model: Model, reports: [Report], log: AttemptLog) -> Int {
  successes_of(model, reports) + log.succeeded_numbers(model).size()
}

pub spec fn total_failures(model: Model, reports: [Report], log: AttemptLog) -> Int {
  failures_of(model, reports) + log.failed_numbers(model).size()
}

pub spec fn holds_totals(
  by_model: Map<Model, ModelTotals>,
  reports: [Report],
  log: AttemptLog,
) -> Bool {
  every model: Model {
    totals = by_model.get(model) else ModelTotals {}
    totals.successes == total_successes(model, reports, log)
      and totals.failures == total_failures(model, reports, log)
  }
}

// Every possible id, once.
pub spec fn all_models() -> [Model] {
  opaque

  claim result.size == 65_536
  claim every model: Model { result[model] == model }

  range_list(0, 65_536).map(id => u16.wrap(id))
}

// Each logged number counts once for each model that its entries name.
pub fn totals_by_model(
  reports: [Report],
  log: AttemptLog,
  histories: Map<u64, History>,
) -> Map<Model, ModelTotals> {
  proved require log.has_histories(histories)
  claim holds_totals(result, reports, log)

  var by_model = add_up_reports(reports)
  proof reports_leave_room(by_model, reports)
  named = Set.of(log.entries.map(entry => (entry.number, entry.model))).into_list()
  for at, (number, model) in named {
    invariant holds_counts(by_model, reports, log, named[..at])
    invariant every _, so_far in by_model {
      max(so_far.successes, so_far.failures) <= reports.size * 0xffff_ffff + at
    }

    history = histories[number]
    edit totals = by_model.get_or_insert(model, ModelTotals {})
    if history.failures > 0 {
      totals.failures += 1
    } else if history.has_succeeded {
      totals.successes += 1
    }
  }

  prove every model: Model {
    count_in(log.succeeded_numbers(model), model, named) == log.succeeded_numbers(model).size()
      and count_in(log.failed_numbers(model), model, named) == log.failed_numbers(model).size()
  } by {
    pairs_count_each_once(log.succeeded_numbers(model), model, named)
    pairs_count_each_once(log.failed_numbers(model), model, named)
  }

  by_model
}

// Returns the whole fleet's successes and failures.
pub fn sum_of_models(all_totals: [ModelTotals]) -> (InstallCount, InstallCount) {
  proved require all_totals.size <= 65_536
  claim result.0 == all_totals.sum(each => each.successes)
  claim result.1 == all_totals.sum(each => each.failures)

  var successes: InstallCount = 0, failures: InstallCount = 0
  for at, totals in all_totals {
    invariant max(successes, failures) <= at * (1 << 88)
    invariant successes == all_totals[..at].sum(each => each.successes)
    invariant failures == all_totals[..at].sum(each => each.failures)

    successes += totals.successes
    failures += totals.failures
  }

  (successes, failures)
}
