fn entry(start: u32, state: AttemptState, number: u64 = 1) -> LogEntry {
  LogEntry { number, model: 1, start, state }
}

fn history_at(now: u32, entries: [LogEntry], timeout: u32 = 120) -> History {
  AttemptLog { entries, now, timeout, wait: 60, limit: 3 }.histories()[1]
}

test "within an attempt, failed beats succeeded, which beats started" {
  states = [each(AttemptState.all), each(AttemptState.all), each(AttemptState.all)]
  expected = if states.has(:failed) {
    History { failures: 1 }
  } else if states.has(:succeeded) {
    History { has_succeeded: true }
  } else {
    History { is_installing: true }
  }

  expect history_at(0, states.map(state => entry(0, state))) == expected
}

test "entries that name different models can be one attempt" {
  entries = [entry(0, :started), LogEntry { ..entry(0, :succeeded), model: 2 }]
  expect history_at(1000, entries) == History { has_succeeded: true }
}

test "an attempt that has only started is open until its timeout, and has failed from then on" {
  timeout = each(u32(0), 120)
  entries = [entry(100, :started)]
  expect history_at(each(u32(0), 99 + timeout), entries, timeout)
    == History { is_installing: true, latest_start: 100 }
  expect history_at(100 + timeout, entries, timeout) == History { failures: 1, latest_start: 100 }
}

test "a timeout that ends past the clock's range never comes" {
  most = u32.max_value()
  expect history_at(most, [entry(each(u32(1), most), :started)], timeout: most).is_installing
}

test "a history sums up all of its own number's attempts, and no others" {
  entries = [
    entry(0, :failed),
    entry(950, :started),
    entry(999, :failed, number: 2),
    entry(500, :succeeded),
    entry(200, :started),
  ]
  expect history_at(1000, entries)
    == History { has_succeeded: true, is_installing: true, failures: 2, latest_start: 950 }
}
