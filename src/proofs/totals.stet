// Why counting distinct pairs of a number and a model counts each phone once, and why adding up the
// models that have totals adds up every model.

part of totals

// How many of the pairs have this model and one of these numbers.
spec fn count_in(numbers: SpecSet<u64>, model: Model, pairs: [(u64, Model)]) -> Int {
  pairs.count(pair => pair.1 == model and numbers.has(pair.0))
}

spec fn holds_counts(
  by_model: Map<Model, ModelTotals>,
  reports: [Report],
  log: AttemptLog,
  pairs: [(u64, Model)],
) -> Bool {
  every model: Model {
    totals = by_model.get(model) else ModelTotals {}
    succeeded = count_in(log.succeeded_numbers(model), model, pairs)
    failed = count_in(log.failed_numbers(model), model, pairs)
    totals.successes == successes_of(model, reports) + succeeded
      and totals.failures == failures_of(model, reports) + failed
  }
}

proof fn pairs_count_each_once(numbers: SpecSet<u64>, model: Model, pairs: [(u64, Model)]) {
  require pairs.all_distinct(pair => pair)
  require every number: u64 {
    if numbers.has(number) { pairs.has((number, model)) }
  }

  claim count_in(numbers, model, pairs) == numbers.size()

  spec own = pairs.filter(pair => pair.1 == model and numbers.has(pair.0))
  distinct_keys_give_size(own, pair => pair.0, numbers)
}

// So a Total has room for one more for each entry of the longest log.
proof fn reports_leave_room(by_model: Map<Model, ModelTotals>, reports: [Report]) {
  require holds_reports(by_model, reports)
  claim every _, totals in by_model {
    max(totals.successes, totals.failures) <= reports.size * 0xffff_ffff
  }
}

pub proof fn models_add_up_to_fleet(
  by_model: Map<Model, ModelTotals>,
  reports: [Report],
  log: AttemptLog,
) {
  require holds_totals(by_model, reports, log)
  claim by_model.size <= 65_536
  claim by_model.values().sum(totals => totals.successes)
    == all_models().sum(model => total_successes(model, reports, log))
  claim by_model.values().sum(totals => totals.failures)
    == all_models().sum(model => total_failures(model, reports, log))

  values_sum_all_models(
    by_model,
    totals => totals.successes,
    model => total_successes(model, reports, log),
  )
  values_sum_all_models(
    by_model,
    totals => totals.failures,
    model => total_failures(model, reports, log),
  )
}

proof fn values_sum_all_models(
  by_model: Map<Model, ModelTotals>,
  field: fn(ModelTotals) -> Int,
  total: fn(Model) -> Int,
) {
  require every model: Model {
    total(model) == if by_model.get(model) is some(totals) { field(totals) } else { 0 }
  }

  claim by_model.size <= 65_536
  claim by_model.values().sum(field) == all_models().sum(total)

  pigeonhole_in_range(by_model.keys(), model => Int(model), 0, 65_536)
  listed_models_give_sum(by_model.keys(), by_model.values(), field, total)
}

proof fn listed_models_give_sum(
  models: [Model],
  values: [ModelTotals],
  field: fn(ModelTotals) -> Int,
  total: fn(Model) -> Int,
) {
  require models.all_distinct(model => model), values.size == models.size
  require every at, model in models { field(values[at]) == total(model) }
  claim values.sum(field)
    == all_models().sum(model => if models.has(model) { total(model) } else { 0 })

  last = models.size - 1
  if last >= 0 {
    listed_models_give_sum(models[..last], values[..last], field, total)
    sum_differs_at(
      all_models(),
      models[last],
      model => if models.has(model) { total(model) } else { 0 },
      model => if models[..last].has(model) { total(model) } else { 0 },
    )
  }
}
