// Tests of how a phone's own attempts hold it back. What the log adds to a model's totals is in
// pauses.tests, and the room that it takes is in cap.tests.

import random
import rollout { AttemptLog, AttemptState, Fleet, LogEntry, Pause, Phone, decide }
import ./fixtures { example_plan, log_at, logged, outcomes, ready }
import ./plain
import ./samples

// The log's outcomes

test "a phone that's installing or has installed isn't told again" {
  fleet = Fleet([
    ready(1001),
    ready(1002),
    ready(1003),
    Phone { ..ready(1004), version: 42 },
    ready(1006),
  ])
  entries = [
    logged(1001, 881, :started),
    logged(1002, 880, :started),
    logged(1003, 800, :succeeded),
    logged(1003, 800, :started),
    logged(1004, 990, :started),
    logged(1006, 5000, :started),
  ]
  log = log_at(1000, entries)
  expect decide(fleet, example_plan, [], [], log).outcomes
    == [:installing, :update, :reported_installed, :up_to_date, :installing]

  holding = decide(fleet, example_plan, [], [1], log)
  expect holding.outcomes
    == [:installing, :model_paused, :reported_installed, :up_to_date, :installing]
  expect holding.pauses == [Pause { model: 1, successes: 1, failures: 1, is_called_for: false }]
}

test "the log's outcomes take their places among the others" {
  phones = [
    Phone { ..ready(1001), battery: 12 },
    Phone { ..ready(1002), battery: 80 },
    Phone { ..ready(1002), battery: 79 },
    ready(1005),
    ready(1009),
  ]
  entries = [
    logged(1001, 990, :failed),
    logged(1002, 990, :started),
    logged(1005, 990, :failed),
    logged(1009, 990, :started),
  ]
  expect outcomes(phones, log: log_at(1000, entries))
    == [:waiting_to_retry, :conflicting_entries, :not_included, :installing]
  expect outcomes(phones, log: log_at(1050, entries))
    == [:low_battery, :conflicting_entries, :not_included, :installing]
}

test "random logs match the plain version, in any order and with repeats" (seed: u32, size: u8) {
  var rng = random.new(seed)
  phones = samples.phones(edit rng, 20)
  plan = samples.plan(edit rng)
  reports = samples.reports(edit rng)
  held = samples.held(edit rng)
  entries = samples.log_entries(edit rng, phones, size / 2)
  log = samples.log(edit rng, entries)

  listed = samples.with_conflicts(edit rng, phones, 1)
  fleet = Fleet(listed)
  decided = decide(fleet, plan, reports, held, log)
  expect decided.outcomes == plain.outcomes(plain.rows(listed), plan, reports, held, log)
  expect decided.pauses == plain.pauses(plan, reports, held, log)

  var relogged = entries + rng.sample(entries, entries.size / 2)
  rng.shuffle(edit relogged)
  again = decide(fleet, plan, reports, held, AttemptLog { ..log, entries: relogged })
  expect again.outcomes == decided.outcomes
  expect again.pauses == decided.pauses
}

// The delay before a retry

test "a phone waits twice as long after each failure, until it reaches the limit" {
  phones = [ready(1001)]
  var entries: List<LogEntry> = [logged(1001, 100, :failed)]
  expect outcomes(phones, log: log_at(159, entries)) == [:waiting_to_retry]
  expect outcomes(phones, log: log_at(160, entries)) == [:update]
  expect outcomes(phones, log: log_at(160, entries, limit: 0)) == [:gave_up]

  entries.push(logged(1001, 160, :failed))
  expect outcomes(phones, log: log_at(279, entries)) == [:waiting_to_retry]
  expect outcomes(phones, log: log_at(280, entries)) == [:update]

  entries.push(logged(1001, 280, :started))
  expect outcomes(phones, log: log_at(399, entries)) == [:installing]
  expect outcomes(phones, log: log_at(400, entries)) == [:gave_up]
}

test "with a wait of 0, a phone waits a minute after each failure, until it reaches the limit" {
  (state, timeout) = each((AttemptState.failed, u32(120)), (AttemptState.started, u32(0)))
  phones = [ready(1001)]
  entries = [logged(1001, 1000, state), logged(1001, 1001, state), logged(1001, 1002, state)]
  log = AttemptLog { entries, now: 1002, timeout, wait: 0, limit: 3 }
  for at, latest in entries[..2] {
    so_far = AttemptLog { ..log, entries: entries[..at + 1], now: latest.start }
    expect outcomes(phones, log: so_far) == [:waiting_to_retry]
    expect outcomes(phones, log: AttemptLog { ..so_far, now: latest.start + 1 }) == [:update]
  }

  expect outcomes(phones, log: log) == [:gave_up]
}

test "a failure whose start is later than now holds its phone back, even with a wait of 0" {
  entries = [logged(1001, 5000, :failed)]
  expect outcomes([ready(1001)], log: log_at(4999, entries, wait: 0)) == [:waiting_to_retry]
  expect outcomes([ready(1001)], log: log_at(5000, entries, wait: 0)) == [:waiting_to_retry]
  expect outcomes([ready(1001)], log: log_at(5001, entries, wait: 0)) == [:update]
}

test "no timeout or delay wraps round at the end of the clock" {
  phones = [ready(1001), ready(1002)]
  entries = List.filled_by(70, start => logged(1001, u32(start), :failed))
    + [logged(1002, 4_294_967_290, :started)]
  expect outcomes(phones, log: log_at(4_294_967_295, entries, limit: 100))
    == [:waiting_to_retry, :installing]
  expect outcomes(phones, log: log_at(4_294_967_295, entries, wait: 0, limit: 100))
    == [:update, :installing]
}

test "the shortest wait outlasts the clock at the 33rd failure, and the longest never overflows" {
  most = u32.max_value()
  phones = [ready(1001)]
  early = List.filled_by(33, i => logged(1001, u32(i), :failed))
  expect outcomes(phones, log: log_at(most, early[..32], wait: 1, limit: most)) == [:update]
  expect outcomes(phones, log: log_at(most, early, wait: 1, limit: most)) == [:waiting_to_retry]

  late = List.filled_by(each(1, 33, 34, 65, 129), i => logged(1001, most - u32(i), :failed))
  expect outcomes(phones, log: log_at(most, late, wait: most, limit: most)) == [:waiting_to_retry]
}
