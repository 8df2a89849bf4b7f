// Why counting distinct pairs of a number and a model counts each phone once.

part of pauses

// How many of the pairs have this model and one of these numbers.
spec fn count_in(numbers: SpecSet<u64>, model: Model, pairs: [(u64, Model)]) -> Int {
  pairs.count(pair => pair.1 == model and numbers.has(pair.0))
}

spec fn holds_counts(
  by_model: Map<Model, Totals>,
  reports: [Report],
  log: AttemptLog,
  pairs: [(u64, Model)],
) -> Bool {
  every model: Model {
    totals = by_model.get(model) else Totals {}
    succeeded = count_in(log.succeeded_numbers(model), model, pairs)
    failed = count_in(log.failed_numbers(model), model, pairs)
    totals.successes == successes_of(model, reports) + succeeded
      and totals.failures == failures_of(model, reports) + failed
  }
}

proof fn pairs_count_each_once(numbers: SpecSet<u64>, model: Model, pairs: [(u64, Model)]) {
  require pairs.all_distinct(pair => pair)
  require every number: u64 {
    if numbers.has(number) { pairs.has((number, model)) }
  }

  claim count_in(numbers, model, pairs) == numbers.size()

  spec own = pairs.filter(pair => pair.1 == model and numbers.has(pair.0))
  distinct_keys_give_size(own, pair => pair.0, numbers)
}

// So a Total has room for one more for each entry of the longest log.
proof fn reports_leave_room(by_model: Map<Model, Totals>, reports: [Report]) {
  require holds_totals(by_model, reports)
  claim every _, totals in by_model {
    max(totals.successes, totals.failures) <= reports.size * 0xffff_ffff
  }
}
