// Tests of what pauses a model or the whole rollout, and what lets it go on.

import random
import rollout {
  AttemptLog, AttemptState, Decision, FailureLimit, Fleet, LogEntry, Model, Pause, Phone, Plan,
  Report, decide,
}
import ./fixtures {
  example_plan, log_at, logged, outcomes, ready, report, with_ceiling, with_fleet_limit, with_share,
}
import ./samples

// A model's rate and ceiling

test "a pause stops its own model and no other" {
  failing = [report(7, 0, 10)]
  expect outcomes([ready(1001, model: 7)], reports: failing) == [:model_paused]
  expect outcomes([ready(1001, model: each(u16(6), 8, 39))], reports: failing) == [:update]
}

test "any number of models can be paused" {
  fleet = Fleet(List.filled_by(8, i => ready(u64(i), model: u16(i))))
  reports = List.filled_by(each(0..=8), i => report(u16(7 - i), 0, 10))
  expect decide(fleet, with_share(10_000), reports).phones_with(:model_paused)
    == fleet.numbers.last_items(reports.size)
}

test "failures that add up to the ceiling pause a model, whatever its successes" {
  fleet = Fleet([ready(1001)])
  below = report(1, 100_000, 199)
  expect decide(fleet, with_ceiling(200), [below]).outcomes == [:update]

  reached = decide(fleet, with_ceiling(200), [below, report(1, 0, 1)])
  expect reached.outcomes == [:model_paused]
  expect reached.pauses
    == [Pause { model: 1, successes: 100_000, failures: 200, is_called_for: true }]
}

test "below the ceiling, or with none, the rate decides" {
  expect outcomes([ready(1001)], with_ceiling(200), [report(1, 80, 20)]) == [:model_paused]
  expect outcomes([ready(1001)], example_plan, [report(1, 100_000, 5263)]) == [:update]
  expect outcomes([ready(1001)], example_plan, [report(1, 100_000, 5264)]) == [:model_paused]
}

test "the ceiling is for each model, and overrides the minimum and the rate" {
  fleet = Fleet([ready(1001)])
  plan = with_ceiling(3, max_rate: 10_000)
  expect decide(fleet, plan, [report(1, 50, 3)]).outcomes == [:model_paused]

  spread = decide(fleet, plan, [report(1, 50, 2), report(2, 50, 2)])
  expect spread.outcomes == [:update]
  expect spread.pauses == []
}

test "a ceiling of 0 acts as 1" {
  fleet = Fleet([ready(1001)])
  unfailing = decide(fleet, with_ceiling(0), List.filled(each(0, 1), report(1, 50, 0)))
  expect unfailing.outcomes == [:update]
  expect unfailing.pauses == []
  expect decide(fleet, with_ceiling(0), [report(1, 50, 1)]).outcomes == [:model_paused]
}

test "a ceiling doesn't limit how many phones are told before the pause" {
  fleet = Fleet(List.filled_by(1000, i => ready(u64(i + 1))))
  plan = Plan { ..with_ceiling(2), share: 10_000 }
  expect decide(fleet, plan, [], [], log_at(1000, [])).to_update() == fleet.numbers

  entries = fleet.numbers.map(number => logged(number, 1000, :started))
  open = decide(fleet, plan, [], [], log_at(1119, entries))
  expect open.phones_with(:installing) == fleet.numbers
  expect open.pauses == []

  timed_out = decide(fleet, plan, [], [], log_at(1120, entries))
  expect timed_out.phones_with(:model_paused) == fleet.numbers
  expect timed_out.pauses == [Pause { model: 1, successes: 0, failures: 1000, is_called_for: true }]
}

// Held models

test "a pause that's carried over lasts until the model is released" {
  fleet = Fleet([ready(1003, model: 2)])
  first = decide(fleet, example_plan, [report(2, 80, 20)])
  expect first.pauses == [Pause { model: 2, successes: 80, failures: 20, is_called_for: true }]

  reports = [report(2, 80, 20), report(2, 300, 0)]
  second = decide(fleet, example_plan, reports, held: first.pauses.map(pause => pause.model))
  expect second.outcomes == [:model_paused]
  expect second.pauses == [Pause { model: 2, successes: 380, failures: 20, is_called_for: false }]

  third = decide(fleet, example_plan, reports)
  expect third.outcomes == [:update]
  expect third.pauses == []
}

test "each held model is paused once, even with no reports or no phones" {
  fleet = Fleet([
    ready(1001),
    ready(1002, model: 3),
    ready(1003, model: 2),
    Phone { ..ready(1004, model: 3), version: 42 },
  ])
  reports = [report(2, 80, 20)]
  called_for = Pause { model: 2, successes: 80, failures: 20, is_called_for: true }

  holding = decide(fleet, example_plan, reports, held: [65_535, 3, 2, 3])
  expect holding.outcomes == [:update, :model_paused, :model_paused, :up_to_date]
  expect holding.pauses == [
    called_for,
    Pause { model: 3, successes: 0, failures: 0, is_called_for: false },
    Pause { model: 65_535, successes: 0, failures: 0, is_called_for: false },
  ]

  released = decide(fleet, example_plan, reports)
  expect released.outcomes == [:update, :update, :model_paused, :up_to_date]
  expect released.pauses == [called_for]
}

// How the log counts in a model's totals

test "a phone counts once, however often it has failed" {
  fleet = Fleet([ready(1001), ready(1002)])
  reports = [report(1, 50, 0)]
  var entries = List.filled_by(12, start => logged(1001, u32(start), :failed))
    + List.filled(3, logged(1002, 0, :failed))
  if each(false, true) { entries.reverse() }
  log = log_at(1000, entries)

  decided = decide(fleet, example_plan, reports, [], log)
  expect decided.outcomes == [:gave_up, :update]
  expect decided.pauses == []

  holding = decide(fleet, example_plan, reports, [1], log)
  expect holding.outcomes == [:gave_up, :model_paused]
  expect holding.pauses == [Pause { model: 1, successes: 50, failures: 2, is_called_for: false }]
}

test "unlisted phones that go silent pause their model, and a late success can lift that" {
  fleet = Fleet([ready(1003, model: 2)])
  reports = [report(2, 80, 1)]
  var entries = List.filled_by(9, i => logged(u64(2001 + i), 0, :started, model: 2))
  expect decide(fleet, example_plan, reports, [], log_at(119, entries)).outcomes == [:update]

  timed_out = decide(fleet, example_plan, reports, [], log_at(120, entries))
  expect timed_out.outcomes == [:model_paused]
  expect timed_out.pauses == [Pause { model: 2, successes: 80, failures: 10, is_called_for: true }]

  entries.push(logged(2001, 0, :succeeded, model: 2))
  lifted = decide(fleet, each(example_plan, with_ceiling(10)), reports, [], log_at(120, entries))
  expect lifted.outcomes == [:update]
  expect lifted.pauses == []
  expect decide(fleet, example_plan, reports, [2], log_at(120, entries)).pauses
    == [Pause { model: 2, successes: 81, failures: 9, is_called_for: false }]
}

test "a phone that has ever failed counts as a failure, even if it then succeeds" {
  fleet = Fleet([ready(1001), ready(1002)])
  entries = [
    logged(1001, 100, :failed),
    logged(1001, 100, :succeeded),
    logged(1002, 0, :failed),
    logged(1002, 100, :succeeded),
  ]
  decided = decide(fleet, example_plan, [], [], log_at(130, entries))
  expect decided.outcomes == [:waiting_to_retry, :reported_installed]
  expect decided.pauses == []

  reached = decide(fleet, with_ceiling(2), [], [], log_at(130, entries))
  expect reached.outcomes == [:model_paused, :reported_installed]
  expect reached.pauses == [Pause { model: 1, successes: 0, failures: 2, is_called_for: true }]
}

test "a phone that falls back counts as a success until its attempt is logged as failed" {
  fleet = Fleet([ready(1001), ready(1002), ready(1003)])
  var entries: List<LogEntry> = [logged(1002, 0, :succeeded), logged(1003, 0, :succeeded)]
  expect decide(fleet, with_ceiling(2), [], [], log_at(each(u32(1000), 50_000), entries)).outcomes
    == [:update, :reported_installed, :reported_installed]

  entries.push(logged(1002, 0, :failed))
  expect decide(fleet, with_ceiling(2), [], [], log_at(1000, entries)).outcomes
    == [:update, :update, :reported_installed]

  entries.push(logged(1003, 0, :failed))
  decided = decide(fleet, with_ceiling(2), [], [], log_at(1000, entries))
  expect decided.outcomes == [:model_paused, :model_paused, :model_paused]
  expect decided.pauses == [Pause { model: 1, successes: 0, failures: 2, is_called_for: true }]
}

test "a phone counts for each model that its entries name, whatever the list says" {
  fleet = Fleet([Phone { ..ready(1001), version: 42 }])
  entries = [logged(1001, 0, :failed, model: 2), logged(1001, 100, :succeeded, model: 3)]
  decided = decide(fleet, with_ceiling(1), [], [], log_at(1000, entries))
  expect decided.outcomes == [:up_to_date]
  expect decided.pauses == [
    Pause { model: 2, successes: 0, failures: 1, is_called_for: true },
    Pause { model: 3, successes: 0, failures: 1, is_called_for: true },
  ]
}

test "giving one phone a fresh start can lift its model's pause, unless the model is held" {
  fleet = Fleet([ready(1001), ready(1002)])
  numbers = [u64(1002)] + List.filled_by(9, i => u64(2001 + i))
  var entries =
    numbers.flat_map(number => [u32(0), 100, 300].map(start => logged(number, start, :failed)))
  paused = decide(fleet, example_plan, [], [], log_at(1000, entries))
  expect paused.outcomes == [:model_paused, :gave_up]
  expect paused.pauses == [Pause { model: 1, successes: 0, failures: 10, is_called_for: true }]

  entries.retain(entry => entry.number != 1002)
  lifted = decide(fleet, example_plan, [], [], log_at(1000, entries))
  expect lifted.outcomes == [:update, :update]
  expect lifted.pauses == []

  holding = decide(fleet, example_plan, [], [1], log_at(1000, entries))
  expect holding.outcomes == [:model_paused, :model_paused]
  expect holding.pauses == [Pause { model: 1, successes: 0, failures: 9, is_called_for: false }]
}

// The fleet's limit

test "an update that fails on every phone of its first stage goes no further" {
  fleet = Fleet(List.filled_by(200_000, i => ready(u64(i + 1), model: u16((i + 1) % 400))))
  first_stage = decide(fleet, with_share(100), []).to_update()
  expect first_stage.size == 1990
  entries = first_stage.map(number => logged(number, 0, :failed, model: u16(number % 400)))
  log = log_at(1000, entries)

  unlimited = decide(fleet, with_share(10_000), [], [], log)
  expect unlimited.pauses.size == 11
  expect unlimited.phones_with(:model_paused).size == 5500
  expect unlimited.to_update().size == 194_500

  limited = decide(fleet, Plan { ..with_fleet_limit(), share: 10_000 }, [], [], log)
  expect limited.pauses == unlimited.pauses
  expect limited.to_update().size == 0
  expect limited.phones_with(:rollout_paused) == unlimited.to_update()
}

test "the fleet's limit judges every model's totals, even a held or unlisted one's" {
  fleet = Fleet([
    ready(1001),
    Phone { ..ready(1002), version: 42 },
    ready(1003, model: 2),
    ready(1004),
    ready(1005),
  ])
  entries = [logged(1004, 990, :started), logged(2001, 0, :failed, model: 4)]
  log = log_at(1000, entries)
  var reports: List<Report> = [report(2, 100, 4), report(3, 89, 5)]

  paused = decide(fleet, with_fleet_limit(), reports, [2], log)
  expect paused.is_rollout_paused
  expect paused.outcomes
    == [:rollout_paused, :up_to_date, :model_paused, :installing, :rollout_paused]
  expect paused.pauses == [Pause { model: 2, successes: 100, failures: 4, is_called_for: false }]

  nobody = Fleet([])
  expect decide(nobody, with_fleet_limit(), reports, [2], log).is_rollout_paused

  reports.push(report(3, 1, 0))
  lifted = decide(fleet, with_fleet_limit(), reports, [2], log)
  expect not lifted.is_rollout_paused
  expect lifted.outcomes == [:update, :up_to_date, :model_paused, :installing, :not_included]
  expect lifted.pauses == paused.pauses

  reached = decide(fleet, with_fleet_limit(ceiling: 10), reports, [2], log)
  expect reached.is_rollout_paused
  expect reached.outcomes == paused.outcomes
  expect reached.pauses == paused.pauses
}

test "a cap of 0 keeps a rollout stopped after late successes lift its pause" {
  fleet = Fleet([ready(1001)])
  plan = Plan { ..with_fleet_limit(), cap: 0 }
  reports = [report(2, 0, 5), report(3, 0, 5), report(4, 190, 0)]
  expect decide(fleet, plan, reports[..2]).outcomes == [:rollout_paused]
  expect decide(fleet, plan, reports).outcomes == [:queued]
}

test "a phone that's logged under two models counts twice for the fleet" {
  fleet = Fleet([ready(1001)])
  entries = [logged(2001, 0, :failed, model: 0), logged(2001, 0, :failed, model: 65_535)]
  plan = with_fleet_limit(ceiling: 2)
  expect decide(fleet, plan, [], [], log_at(1000, entries[..1])).outcomes == [:update]
  expect decide(fleet, plan, [], [], log_at(1000, entries)).outcomes == [:rollout_paused]
}

test "the fleet's pause takes its place among the other outcomes" {
  fleet = Fleet([
    ready(1001),
    Phone { ..ready(1001), battery: 89 },
    ready(1002),
    ready(1003),
    ready(1004),
    Phone { ..ready(1006), battery: 12 },
  ])
  entries = [logged(1002, 0, :succeeded), logged(1004, 990, :failed)]
    + [u32(0), 100, 300].map(start => logged(1003, start, :failed))
  var plan = Plan { ..example_plan, fleet_limit: FailureLimit { min_failures: 2, max_rate: 500 } }
  paused = decide(fleet, plan, [], [], log_at(1000, entries))
  expect paused.is_rollout_paused
  expect paused.outcomes
    == [:conflicting_entries, :reported_installed, :gave_up, :rollout_paused, :rollout_paused]
  expect paused.pauses == []

  plan.fleet_limit = FailureLimit { min_failures: 3, max_rate: 500 }
  running = decide(fleet, plan, [], [], log_at(1000, entries))
  expect not running.is_rollout_paused
  expect running.outcomes
    == [:conflicting_entries, :reported_installed, :gave_up, :waiting_to_retry, :low_battery]
  expect running.pauses == []
}

test "one timeout reaches the fleet's ceiling of 0, until a late success takes it back" {
  plan = with_fleet_limit(ceiling: 0)
  var entries: List<LogEntry> = [logged(2001, 900, :started, model: 2)]
  expect outcomes([ready(1001)], plan, log: log_at(1019, entries)) == [:update]
  expect outcomes([ready(1001)], plan, log: log_at(1020, entries)) == [:rollout_paused]

  entries.push(logged(2001, 900, :succeeded, model: 2))
  expect outcomes([ready(1001)], plan, log: log_at(1020, entries)) == [:update]
}

// Resuming a model

// The entries that README.md's steps for resuming a model keep. Change the two together.
fn entries_after_fix(model: Model, before: Decision, log: AttemptLog) -> List<LogEntry> {
  by_number = log.entries.group_by(each => each.number)
  log.entries.filter(each => {
    own = by_number[each.number]
    if own.all(other => other.model != model) { return true }
    match before.outcome_of(each.number) {
      some(:installing) => attempt_state(each.start, own, log) == :started
      some(:reported_installed) => attempt_state(each.start, own, log) == :succeeded
      else => false
    }
  })
}

// `own` is one number's entries. An attempt that's still `started` is open.
fn attempt_state(start: u32, own: [LogEntry], log: AttemptLog) -> AttemptState {
  if own.any(each => each.start == start and each.state == :failed) { return :failed }
  if own.any(each => each.start == start and each.state == :succeeded) { return :succeeded }
  if log.now < Int(start) + log.timeout { :started } else { :failed }
}

test "a bad fix is paused at ten failures, despite 100,000 successes before it" {
  updated = List.filled_by(100_000, i => Phone { ..ready(u64(100_001 + i)), version: 42 })
  fleet = Fleet(updated + [ready(1001), ready(1002), ready(1003)])
  old_entries = updated.map(phone => logged(phone.number, 0, :succeeded))
    + [logged(1001, 0, :failed), logged(1002, 0, :succeeded), logged(1003, 990, :started)]
  old_log = log_at(1000, old_entries)

  var entries = entries_after_fix(1, decide(fleet, example_plan, [], [1], old_log), old_log)
  expect decide(fleet, example_plan, [], [], log_at(1000, entries)).outcomes[..3]
    == [:update, :reported_installed, :installing]

  for number in u64(2001)..=2010 { entries.push(logged(number, 1000, :failed)) }
  decided = decide(fleet, example_plan, [], [], log_at(1000, entries))
  expect decided.outcome_of(1001) == :model_paused
  expect decided.pauses == [Pause { model: 1, successes: 1, failures: 10, is_called_for: true }]
}

test "a resumed model starts its totals afresh, and no phone is told twice" (seed: u32, size: u8) {
  var rng = random.new(seed)
  phones = List.filled_by(20, i => Phone { ..ready(u64(i)), version: u32(41 + rng.below(2)) })
  fleet = Fleet(phones)
  old_entries = samples.log_entries(edit rng, phones, size / 4)
  old_log = samples.log(edit rng, old_entries)
  before = decide(fleet, example_plan, [], [1], old_log)
  installing = before.phones_with(:installing)
  installed = before.phones_with(:reported_installed)

  entries = entries_after_fix(1, before, old_log)
  after = decide(fleet, example_plan, [], [1], AttemptLog { ..old_log, entries })
  expect after.phones_with(:installing) == installing
  expect after.phones_with(:reported_installed) == installed

  // Some sample entries name another model, and count for that one.
  named = entries.filter(each => each.model == 1).map(each => each.number)
  successes = installed.count(number => named.has(number))
  expect after.pauses.filter(pause => pause.model == 1)
    == [Pause { model: 1, successes, failures: 0, is_called_for: false }]

  // Only a phone that was installing can still time out.
  ended = AttemptLog { ..old_log, entries, now: u32.max_value(), timeout: 0 }
  expect decide(fleet, example_plan, [], [1], ended).pauses.any(
    pause => pause.model == 1 and pause.failures == installing.count(number => named.has(number))
  )
}

test "resuming a model can bring on the fleet's pause" {
  fleet = Fleet([ready(1001), ready(1003, model: 2)])
  reports = [report(1, 1000, 20), report(2, 0, 5), report(3, 0, 5)]
  expect decide(fleet, with_fleet_limit(), reports, held: [1]).outcomes == [:model_paused, :update]

  resumed = decide(fleet, with_fleet_limit(), reports[1..])
  expect resumed.outcomes == [:rollout_paused, :rollout_paused]
  expect resumed.pauses == []
}
