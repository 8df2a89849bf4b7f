// Tests of a plain round, through the public calls. Pauses, the log and the cap have their own, in
// test/pauses.tests, test/log.tests and test/cap.tests.

import random
import ./test/fixtures { example_plan, outcomes, ready, report, with_share }
import ./test/plain
import ./test/samples

// A phone's conditions

test "each condition holds a phone back at its edge" {
  barely = Phone { ..ready(1001), battery: 30, free_mb: 2000, local_hour: 22 }
  expect outcomes([barely]) == [:update]
  expect outcomes([Phone { ..barely, version: 42 }]) == [:up_to_date]
  expect outcomes([Phone { ..barely, version: 43 }]) == [:up_to_date]
  expect outcomes([Phone { ..barely, battery: 29 }]) == [:low_battery]
  expect outcomes([Phone { ..barely, free_mb: 1999 }]) == [:low_storage]
  expect outcomes([Phone { ..barely, local_hour: 21 }]) == [:outside_hours]
  expect outcomes([Phone { ..barely, local_hour: 4 }]) == [:update]
  expect outcomes([Phone { ..barely, local_hour: 5 }]) == [:outside_hours]

  at_place_8620 = Phone { ..barely, number: 490_154_203_237_518 }
  expect outcomes([at_place_8620], with_share(8620)) == [:not_included]
  expect outcomes([at_place_8620], with_share(8621)) == [:update]
}

test "the first reason that applies is given" {
  unfit = Phone { ..ready(1001), battery: 0, free_mb: 0, local_hour: 12 }
  nobody = with_share(0)
  failing = [report(1, 0, 10)]
  expect outcomes([Phone { ..unfit, version: 42 }], nobody, failing) == [:up_to_date]
  expect outcomes([unfit], nobody, failing) == [:model_paused]
  expect outcomes([unfit], nobody) == [:not_included]
  expect outcomes([unfit]) == [:low_battery]
  expect outcomes([Phone { ..unfit, battery: 100 }]) == [:low_storage]
}

test "every window of hours matches the plain version" {
  phones = List.filled_by(24, hour => Phone { ..ready(u64(hour)), local_hour: u8(hour) })
  fleet = Fleet(phones)
  for first in 0..24 {
    for last in 0..24 {
      plan = Plan { ..with_share(10_000), hours: Hours { first: u8(first), last: u8(last) } }
      expect decide(fleet, plan, []).outcomes == plain.outcomes(plain.rows(phones), plan, [])
    }
  }
}

test "random fleets match the plain version" (seed: u32, size: u8) {
  var rng = random.new(seed)
  phones = samples.phones(edit rng, size)
  plan = samples.plan(edit rng)
  reports = samples.reports(edit rng)
  held = samples.held(edit rng)

  listed = samples.with_conflicts(edit rng, phones, rng.below(1 + size / 8))
  fleet = Fleet(listed)
  decided = decide(fleet, plan, reports, held)
  expect decided.numbers == phones.map(phone => phone.number)
  expect decided.outcomes == plain.outcomes(plain.rows(listed), plan, reports, held)
  expect decided.pauses.map(pause => pause.model)
    == plain.paused_models(plan, reports, held).keys().sorted()
  expect decided.pauses.filter(pause => pause.is_called_for).map(pause => pause.model)
    == plain.paused_models(plan, reports).keys().sorted()
}

// The claims take these ranges as given, and would still hold if a range grew.
test "a number from outside is accepted only if it's in range" {
  n = each(Int.min_value(), -1, 0, 23, 24, 100, 101, 255, 256, 10_000, 10_001, Int.max_value())
  expect (Hour.of(n) is not none) == (0 <= n <= 23)
  expect (Percent.of(n) is not none) == (0 <= n <= 100)
  expect (BasisPoints.of(n) is not none) == (0 <= n <= 10_000)
}

// Conflicts

test "a conflict holds back only its own phone" {
  phones: List<Phone> = [
    Phone { ..ready(1004), battery: 80 },
    ready(1001),
    ready(1002),
    ready(1003),
    ready(1003),
    ready(1002, model: 2),
    Phone { ..ready(1004), battery: 79 },
    Phone { ..ready(1004), battery: 80 },
  ]
  expect Fleet(phones.reversed()) == Fleet(phones)

  fleet = Fleet(if each(true, false) { phones.reversed() } else { phones })
  decided = decide(fleet, example_plan, [])
  expect decided.numbers == [1001, 1002, 1003, 1004]
  expect decided.to_update() == [1001, 1003]
  expect decided.phones_with(:conflicting_entries) == [1002, 1004]
  expect decided.outcome_of(1004) == :conflicting_entries
  expect decided.pauses == []
}

test "a conflict comes first, even if each entry alone would get the same outcome" {
  fleet = Fleet([
    Phone { ..ready(1001), version: 42 },
    Phone { ..ready(1001), version: 43 },
    ready(1003, model: 2),
    Phone { ..ready(1003, model: 2), free_mb: 7999 },
    ready(1005),
    Phone { ..ready(1005), local_hour: 0 },
  ])
  decided = decide(fleet, example_plan, [report(2, 80, 20)])
  expect decided.phones_with(:conflicting_entries) == [1001, 1003, 1005]
  expect Outcome.all.filter(each => not decided.phones_with(each).is_empty())
    == [:conflicting_entries]
  expect decided.pauses == [Pause { model: 2, successes: 80, failures: 20, is_called_for: true }]
  expect decided.outcome_of(1002) is none
}

test "a conflict isn't confused with a phone whose readings really are all 0" {
  zeros = Phone { number: 1001, model: 0, version: 0, battery: 0, free_mb: 0, local_hour: 0 }
  fleet = Fleet([zeros, ready(1002), ready(1002, model: 2)])
  lenient = Plan { ..example_plan, min_battery: 0, min_free_mb: 0 }
  expect decide(fleet, lenient, []).outcomes == [:update, :conflicting_entries]
}

// Order and widening

test "the order of the lists makes no difference" (seed: u32, size: u8) {
  var rng = random.new(seed)
  var phones = samples.phones(edit rng, size), reports = samples.reports(edit rng)
  plan = samples.plan(edit rng)
  held = samples.held(edit rng)
  phones = samples.with_conflicts(edit rng, phones, rng.below(1 + size / 8))

  fleet = Fleet(phones)
  before = decide(fleet, plan, reports, held)

  phones.append(rng.sample(phones, phones.size / 4))
  rng.shuffle(edit phones)
  rng.shuffle(edit reports)
  shuffled = Fleet(phones)
  after = decide(shuffled, plan, reports, held.reversed() + held)
  expect shuffled == fleet
  expect after.numbers == before.numbers
  expect after.outcomes == before.outcomes
  expect after.pauses == before.pauses
}

test "widening a rollout only changes phones that weren't included" (
  seed: u32,
  a: BasisPoints,
  b: BasisPoints,
) {
  var rng = random.new(seed)
  fleet = Fleet(samples.phones(edit rng, 100))
  plan = samples.plan(edit rng)
  reports = samples.reports(edit rng)
  held = samples.held(edit rng)

  narrow = decide(fleet, Plan { ..plan, share: min(a, b) }, reports, held)
  wide = decide(fleet, Plan { ..plan, share: max(a, b) }, reports, held)
  for row, before in narrow.outcomes {
    expect before == :not_included or wide.outcomes[row] == before
  }
}

// Reading a decision

test "each phone is in the list for its own outcome, and no other" (seed: u32, size: u8) {
  var rng = random.new(seed)
  fleet = Fleet(samples.phones(edit rng, size))
  decided = decide(fleet, samples.plan(edit rng), samples.reports(edit rng))

  expect Outcome.all.flat_map(each => decided.phones_with(each)).sorted() == fleet.numbers
  for row, number in fleet.numbers {
    expect decided.outcome_of(number) == decided.outcomes[row]
    expect decided.phones_with(decided.outcomes[row]).has(number)
  }
}

test "every ready phone is listed, at the edges of a block" {
  size = each(0, 1, 63, 64, 65, 128, 129, 255, 256, 257)
  fleet = Fleet(List.filled_by(size, i => ready(u64(i))))
  expect decide(fleet, with_share(10_000), []).to_update() == fleet.numbers
  expect decide(fleet, with_share(10_000), [report(1, 0, 10)]).to_update() == []
}

test "a phone that isn't in the fleet has no outcome" {
  fleet = Fleet([ready(10), ready(20)])
  expect decide(fleet, with_share(10_000), []).outcome_of(each(u64(0), 15, 21)) is none
}
