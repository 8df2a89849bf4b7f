test "the table adds up to the same totals as the Map" (reports: List<Report>) {
  twice = reports + reports
  var expected = add_up_in_map(twice)
  expected.retain((_, totals) => totals != ModelTotals {})
  expect add_up_in_table(twice) == expected
}
