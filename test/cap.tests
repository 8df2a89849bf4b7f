// Tests of the plan's cap on how many phones install at once.

import random
import rollout {
  AttemptState, BasisPoints, Fleet, LogEntry, Outcome, Pause, Phone, Plan, decide, place_in_line,
}
import ./fixtures { example_plan, log_at, logged, outcomes, ready, report, with_cap }
import ./plain
import ./samples

// Who is queued

test "the ready phones that don't fit under the cap are queued" {
  phones = [ready(1001), ready(1002), ready(1003)]
  expect outcomes(phones, with_cap(none)) == [:update, :update, :update]
  expect outcomes(phones, with_cap(each(u32(3), 4_294_967_295))) == [:update, :update, :update]
  expect outcomes(phones, with_cap(2)) == [:update, :update, :queued]
  expect outcomes(phones, with_cap(0)) == [:queued, :queued, :queued]
}

test "a cap of 5,000 updates the first 5,000 in line of 200,000 phones" {
  fleet = Fleet(List.filled_by(200_000, i => ready(u64(i + 1))))
  decided = decide(fleet, Plan { ..with_cap(5000), share: 10_000 }, [])
  var in_line = copy fleet.numbers
  in_line.sort_by_int(number => place_in_line(number, example_plan.seed))
  expect decided.to_update() == in_line[..5000].sorted()
  expect decided.phones_with(:queued) == in_line[5000..].sorted()
}

test "a cap can split any place, and its lowest numbers go first" {
  place = each(0, 5000, 9999)
  tied = List
    .filled_by(100_000, i => u64(i))
    .filter(number => place_in_line(number, example_plan.seed) == place)
  expect tied.size >= 3

  fleet = Fleet(tied.reversed().map(number => ready(number)))
  for cap in 0..=tied.size {
    decided = decide(fleet, Plan { ..with_cap(u32(cap)), share: 10_000 }, [])
    expect decided.to_update() == tied[..cap]
  }
}

test "a phone's conflict gives its turn to the next in line" {
  phones: List<Phone> = [ready(1001), ready(1002), ready(1003)]
  expect outcomes(phones, with_cap(1)) == [:queued, :update, :queued]
  expect outcomes(phones + [ready(1002, model: 2)], with_cap(1))
    == [:update, :conflicting_entries, :queued]
}

test "a phone that's due a retry goes by its place in line" {
  phones = [ready(1001), ready(1002), ready(1003)]
  entries = [logged(1002, 950, :failed), logged(1003, 0, :failed)]
  expect outcomes(phones, with_cap(1), log: log_at(1009, entries))
    == [:update, :waiting_to_retry, :queued]
  expect outcomes(phones, with_cap(1), log: log_at(1010, entries)) == [:queued, :update, :queued]
}

// What takes room

test "a phone that isn't ready takes no room, and keeps its outcome" {
  phones = [
    Phone { ..ready(1001), battery: 12 },
    Phone { ..ready(1002), version: 42 },
    ready(1003),
    Phone { ..ready(1004), local_hour: 12 },
    ready(1005),
    Phone { ..ready(1006), free_mb: 1999 },
    Phone { ..ready(1007), battery: 80 },
    Phone { ..ready(1007), battery: 79 },
  ]
  var expected: List<Outcome> = [
    :low_battery,
    :up_to_date,
    :update,
    :outside_hours,
    :not_included,
    :low_storage,
    :conflicting_entries,
  ]
  expect outcomes(phones, with_cap(1)) == expected

  expected[2] = :queued
  expect outcomes(phones, with_cap(0)) == expected
}

test "each installing phone takes room once, even if it isn't included" {
  phones = [ready(1001), ready(1002), ready(1003), ready(1005)]
  entries = [logged(1001, 900, :started), logged(1001, 910, :started), logged(1005, 950, :started)]
  log = log_at(1000, entries)
  expect outcomes(phones, with_cap(each(u32(1), 2)), log: log)
    == [:installing, :queued, :queued, :installing]
  expect outcomes(phones, with_cap(3), log: log) == [:installing, :update, :queued, :installing]
  expect outcomes(phones, with_cap(4), log: log) == [:installing, :update, :update, :installing]
}

test "an attempt gives its room back when it times out or succeeds" {
  phones = [ready(1001), ready(1002)]
  var entries: List<LogEntry> = [logged(1001, 0, :started)]
  expect outcomes(phones, with_cap(1), log: log_at(119, entries, limit: 1))
    == [:installing, :queued]
  expect outcomes(phones, with_cap(1), log: log_at(120, entries, limit: 1)) == [:gave_up, :update]

  entries.push(logged(1001, 0, :succeeded))
  expect outcomes(phones, with_cap(1), log: log_at(119, entries, limit: 1))
    == [:reported_installed, :update]
}

test "an open attempt takes no room if its phone is up to date, but does if it isn't listed" {
  phones = [ready(1001), Phone { ..ready(1002), version: 42 }]
  entries = [logged(1002, 990, :started), logged(2001, 990, :started)]
  expect outcomes(phones, with_cap(1), log: log_at(1000, entries)) == [:queued, :up_to_date]
  expect outcomes(phones, with_cap(2), log: log_at(1000, entries)) == [:update, :up_to_date]
}

test "a conflict's open attempt takes room, even if each of its entries is up to date" {
  phones = [ready(1001), Phone { ..ready(1002), version: 42 }, Phone { ..ready(1002), version: 43 }]
  entries = [logged(1002, 990, :started)]
  expect outcomes(phones, with_cap(1), log: log_at(1000, entries))
    == [:queued, :conflicting_entries]
}

test "a start that's far in the future holds room until its attempt ends" {
  var entries: List<LogEntry> = [logged(2001, 60_000, :started)]
  expect outcomes([ready(1001)], with_cap(1), log: log_at(each(u32(0), 60_119), entries))
    == [:queued]
  expect outcomes([ready(1001)], with_cap(1), log: log_at(60_120, entries)) == [:update]

  entries.push(logged(2001, 60_000, each(AttemptState.failed, :succeeded)))
  expect outcomes([ready(1001)], with_cap(1), log: log_at(1000, entries)) == [:update]
}

test "an open attempt takes room once, even if its phone is unlisted or in conflict" {
  conflict = [ready(1001), Phone { ..ready(1001), battery: 89 }]
  fleet = Fleet(conflict[..each(0, 2)] + [ready(1002)])
  var entries: List<LogEntry> = [logged(1001, 980, :started), logged(1001, 990, :started)]
  expect decide(fleet, with_cap(1), [], [], log_at(1000, entries)).outcome_of(1002) == :queued
  expect decide(fleet, with_cap(2), [], [], log_at(1000, entries)).to_update() == [1002]
  expect decide(fleet, with_cap(1), [], [], log_at(1110, entries)).to_update() == [1002]

  updated = [Phone { ..ready(1001), version: 42 }, ready(1002)]
  expect outcomes(updated, with_cap(1), log: log_at(1000, entries)) == [:up_to_date, :update]

  entries.push(logged(1001, 990, :succeeded))
  expect decide(fleet, with_cap(1), [], [], log_at(1000, entries)).to_update() == [1002]
}

test "an open attempt takes room after a failure, but not after a success or once up to date" {
  fleet = Fleet([
    ready(1001),
    Phone { ..ready(1002), version: 42 },
    Phone { ..ready(1003), version: 42 },
    ready(1004),
  ])
  entries = [u64(1002), 1003, 2001, 2002].map(number => logged(number, 990, :started))
    + [logged(1003, 0, :succeeded), logged(2001, 0, :failed), logged(2002, 0, :succeeded)]
  log = log_at(1000, entries)
  expect decide(fleet, with_cap(1), [], [], log).outcomes
    == [:queued, :up_to_date, :up_to_date, :queued]
  expect decide(fleet, with_cap(2), [], [], log).outcomes
    == [:update, :up_to_date, :up_to_date, :queued]
  expect decide(fleet, with_cap(3), [], [], log).outcomes
    == [:update, :up_to_date, :up_to_date, :update]
}

test "rounds that each list one model share the cap" {
  plan = Plan { ..with_cap(5000), share: 10_000 }
  phones = List.filled_by(200_000, i => ready(u64(i + 1), model: u16((i + 1) % 40)))
  by_model = phones.group_by(phone => phone.model)
  var entries = List<LogEntry>()
  for model in u16(0)..40 {
    fleet = Fleet(by_model[model])
    decided = decide(fleet, plan, [], [], log_at(1000, entries))
    expect decided.to_update().size == if model == 0 { 5000 } else { 0 }
    expect decided.phones_with(:queued).size == if model == 0 { 0 } else { 5000 }
    for number in decided.to_update() { entries.push(logged(number, 1000, :started, model)) }
  }
}

test "a paused model's phone takes room only while it's installing" {
  fleet = Fleet([ready(1001), ready(1002), ready(1006, model: 2), ready(1007, model: 2)])
  idle = decide(fleet, with_cap(2), [], [2])
  expect idle.outcomes == [:update, :update, :model_paused, :model_paused]
  expect idle.pauses == [Pause { model: 2, successes: 0, failures: 0, is_called_for: false }]

  entries = [logged(1007, 990, :started, model: 2)]
  busy = decide(fleet, with_cap(2), [], [2], log_at(1000, entries))
  expect busy.outcomes == [:queued, :update, :model_paused, :installing]
  expect busy.pauses == idle.pauses
}

// Random rollouts

test "a capped rollout reaches every phone, though some always fail or go silent" (seed: u32) {
  var rng = random.new(seed), entries = List<LogEntry>(), latest = List<Outcome>()
  cap = u32(2 + rng.below(4))
  plan = Plan { ..with_cap(cap), seed, share: 10_000 }
  fleet = Fleet(List.filled_by(12, i => ready(u64(i))))
  endings = List.filled_by(12, _ => AttemptState.all[rng.below(3)])
  for hour in 0..48 {
    now = u32(60 * hour)
    decided = decide(fleet, plan, [report(1, 1000, 0)], [], log_at(now, entries))
    expect decided.to_update().size + decided.phones_with(:installing).size <= cap
    for number in decided.to_update() { entries.push(logged(number, now, endings[Int(number)])) }
    latest = decided.outcomes
  }

  for row, ending in endings {
    expect latest[row] == if ending == :succeeded { :reported_installed } else { :gave_up }
  }
}

test "random caps match the plain version, and widening takes nobody's turn" (
  seed: u32,
  size: u8,
  a: BasisPoints,
  b: BasisPoints,
) {
  var rng = random.new(seed)
  phones = samples.phones(edit rng, size)
    .map(phone => if rng.chance(0.7) { ready(phone.number) } else { phone })
  entries = samples.log_entries(edit rng, phones, size / 16)
  log = samples.log(edit rng, entries)
  listed = samples.with_conflicts(edit rng, phones, rng.below(1 + size / 4))
  fleet = Fleet(listed)
  var plan = Plan { ..example_plan, seed, share: min(a, b) }
  plan.cap = samples.cap(edit rng, decide(fleet, plan, [], [], log).outcomes)

  narrow = decide(fleet, plan, [], [], log)
  expect narrow.outcomes == plain.outcomes(plain.rows(listed), plan, [], [], log)

  wide = decide(fleet, Plan { ..plan, share: max(a, b) }, [], [], log)
  for row, before in narrow.outcomes {
    expect before == :not_included or wide.outcomes[row] == before
  }
}
