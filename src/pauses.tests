import ./attempts { no_log }

const five_percent = FailureLimit { min_failures: 3, max_rate: 500 }

fn pauses_for(reports: [Report], limit: FailureLimit) -> List<Pause> {
  find_pauses(reports, no_log, no_log.histories(), limit, fleet_limit: none, held: []).of_models
}

fn is_model_paused(successes: u32, failures: u32, limit: FailureLimit = five_percent) -> Bool {
  not pauses_for([Report { model: 1, successes, failures }], limit).is_empty()
}

test "a rate that's exactly at the limit is allowed" {
  expect not is_model_paused(95, 5)
  expect is_model_paused(94, 5)
}

test "a few early failures don't pause a model" {
  expect not is_model_paused(0, 2)
  expect is_model_paused(0, 3)
}

test "the strictest limit pauses at the first failure, and not before" {
  strictest = FailureLimit { min_failures: 0, max_rate: 0 }
  expect pauses_for([], strictest).is_empty()
  expect not is_model_paused(0, 0, strictest)
  expect not is_model_paused(100, 0, strictest)
  expect is_model_paused(u32.max_value(), 1, strictest)
}

test "a model's reports are added up before they're judged" {
  reports = [
    Report { model: 9, successes: 0, failures: 2 },
    Report { model: 5, successes: 0, failures: 4 },
    Report { model: 2, successes: 1, failures: 3 },
    Report { model: 9, successes: 1, failures: 2 },
    Report { model: 5, successes: 96, failures: 0 },
  ]

  expect pauses_for(reports, five_percent) == [
    Pause { model: 2, successes: 1, failures: 3, is_called_for: true },
    Pause { model: 9, successes: 1, failures: 4, is_called_for: true },
  ]
}

test "totals whose products don't fit in 64 bits are still judged exactly" {
  most = u32.max_value()
  reports = List.filled(300_000, Report { model: 1, successes: most, failures: most })
  expect pauses_for(reports, FailureLimit { min_failures: 1, max_rate: 5000 }).size == 0
  expect pauses_for(reports, FailureLimit { min_failures: 1, max_rate: 4999 }).size == 1
}

test "failures that add up past 32 bits reach the highest ceiling" {
  most = u32.max_value()
  limit = FailureLimit { min_failures: most, max_rate: 10_000, ceiling: most }
  report = Report { model: 1, successes: 0, failures: most - 1 }
  expect pauses_for([report], limit).size == 0
  expect pauses_for([report, report], limit).size == 1
}

test "the fleet's totals are judged exactly, with the largest reports for every model" {
  most = u32.max_value()
  reports =
    List.filled_by(5 * 65_536, i => Report { model: u16.wrap(i), successes: most, failures: most })
  limit = FailureLimit { min_failures: 1, max_rate: each(4999, 5000) }
  lenient = FailureLimit { min_failures: 1, max_rate: 10_000 }
  found = find_pauses(reports, no_log, no_log.histories(), lenient, limit, held: [])
  expect found.is_rollout_paused == (limit.max_rate == 4999)
}
