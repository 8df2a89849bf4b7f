// Adds up the reports for each model: in a Map if they're few, and in a table if they're many.

part of totals

// One model's row in `add_up_in_table`. It's narrower than its totals, so it's quicker to add to.
type TableRow { successes: u64 = 0, failures: u64 = 0 }

fn add_up_reports(reports: [Report]) -> Map<Model, ModelTotals> {
  claim holds_reports(result, reports)

  if suits_table(reports.size) { add_up_in_table(reports) } else { add_up_in_map(reports) }
}

// Fewer reports might not repay clearing the table, and more could overflow it.
fn suits_table(count: Size) -> Bool { 4096 <= count < 1 << 30 }

// A table with a row for each model id needs no hashing, which is most of what a Map costs.
fn add_up_in_table(reports: [Report]) -> Map<Model, ModelTotals> {
  require reports.size < 1 << 30
  claim holds_reports(result, reports)

  var rows = List<TableRow>()
  for at, report in reports {
    invariant rows_hold_reports(rows, reports[..at])

    // This is why no row can overflow.
    invariant every row in rows { max(row.successes, row.failures) <= at * (1 << 32) }

    if report.model >= rows.size { rows.grow_to(Int(report.model) + 1, TableRow {}) }
    edit row = rows[report.model]
    row.successes += report.successes
    row.failures += report.failures
  }

  var by_model = Map<Model, ModelTotals>()
  for model, row in rows {
    invariant every each: Model {
      totals = by_model.get(each) else ModelTotals {}
      copied = if each < model { rows[each] } else { TableRow {} }
      totals.successes == copied.successes and totals.failures == copied.failures
    }

    if row != TableRow {} {
      by_model[u16(model)] = ModelTotals { successes: row.successes, failures: row.failures }
    }
  }

  by_model
}

fn add_up_in_map(reports: [Report]) -> Map<Model, ModelTotals> {
  claim holds_reports(result, reports)

  var by_model = Map<Model, ModelTotals>()
  for at, report in reports {
    invariant holds_reports(by_model, reports[..at])
    invariant every _, totals in by_model {
      max(totals.successes, totals.failures) <= at * (1 << 32)
    }

    edit totals = by_model.get_or_insert(report.model, ModelTotals {})
    totals.successes += report.successes
    totals.failures += report.failures
  }

  by_model
}

spec fn holds_reports(by_model: Map<Model, ModelTotals>, reports: [Report]) -> Bool {
  every model: Model {
    totals = by_model.get(model) else ModelTotals {}
    totals.successes == successes_of(model, reports)
      and totals.failures == failures_of(model, reports)
  }
}

spec fn rows_hold_reports(rows: [TableRow], reports: [Report]) -> Bool {
  every model: Model {
    row = rows.get(model) else TableRow {}
    row.successes == successes_of(model, reports) and row.failures == failures_of(model, reports)
  }
}
