// Compares the package with the plain version, on small fleets and on fleets of the real size.

import random
import rollout { AttemptLog, Decision, Fleet, LogEntry, Outcome, Pause, Phone, Plan, decide }
import ./plain
import ./samples { Numbering }

data Mismatch { size: Size }

fn main() {
  var seen = Set<Outcome>()

  // The small sizes leave every possible remainder after the last whole vector.
  for has_log in [false, true] {
    for size in 0..1000 { compare(size, has_log, edit seen) }
    for size in 200_000..200_020 { compare(size, has_log, edit seen) }
  }

  if seen.size < Outcome.all.size { panic("the samples don't reach every outcome") }

  for numbering in Numbering.all {
    for size in 0..50_000 by 997 { compare_numbering(numbering, size) }
    for size in 200_000..200_010 { compare_numbering(numbering, size) }
  }

  race_conflicts()
  retry_one_phone(400_000)
}

fn retry_one_phone(size: u32) {
  var rng = random.new(1)
  phone = Phone { number: 1, model: 1, version: 0, battery: 0, free_mb: 0, local_hour: 0 }
  plan = Plan { ..samples.plan(edit rng), version: 1, share: 10_000 }
  var entries =
    List.filled_by(size, i => LogEntry { number: 1, model: 1, start: u32(i), state: :failed })
  rng.shuffle(edit entries)

  fleet = Fleet([phone])
  for (limit, expected) in [(size, Outcome.gave_up), (size + 1, Outcome.model_paused)] {
    log = AttemptLog { entries, now: u32.max_value(), timeout: 120, wait: 60, limit }
    decided = decide(fleet, plan, [], [1], log)
    if decided.outcomes != [expected] or decided.pauses != plain.pauses(plan, [], [1], log) {
      fail Mismatch { size }
    }
  }
}

// The proofs assume that parallel work ends as it would in order. Here real threads find conflicts
// at once: one in each of every pair of the parts that they sort, then hundreds, and then one for
// every phone.
fn race_conflicts() {
  var rng = random.new(1)
  phones = samples.company_phones(edit rng, 200_000)
  conflicting = List.filled_by(8, eighth => {
    phone = phones[phones.size * (2 * eighth + 1) / 16]
    Phone { ..phone, version: phone.version + 1 }
  })

  for i, lower in conflicting {
    for higher in conflicting[i..] {
      var listed = phones + [lower, higher]
      rng.shuffle(edit listed)
      compare_rows(listed)
    }
  }

  for count in [500, phones.size] {
    var listed = samples.with_conflicts(edit rng, phones, count)
    rng.shuffle(edit listed)
    compare_rows(listed)
  }
}

fn compare_rows(listed: [Phone]) {
  fleet = Fleet(listed)
  var rows =
    List.filled_by(fleet.size(), row => plain.Row { phone: fleet.phone(row), has_conflict: false })
  for row in fleet.conflicting_rows { rows[row].has_conflict = true }
  if rows != plain.rows(listed) { fail Mismatch { size: listed.size } }
}

fn compare_numbering(numbering: Numbering, size: Size) {
  var rng = random.new(size)
  compare_rows(samples.listing(edit rng, numbering, size))
}

fn compare(size: Size, has_log: Bool, edit seen: Set<Outcome>) {
  var rng = random.new(size)
  phones = samples.phones(edit rng, size)
  plan = samples.plan(edit rng)
  var reports = samples.reports(edit rng)
  if size % 2 == 1 { reports = reports.repeat(1 + size % 1000) }  // Enough to need the table.
  held = samples.held(edit rng)
  var shuffled = samples.with_conflicts(edit rng, phones, [0, min(size, 3), size / 4][size % 3])
  rng.shuffle(edit shuffled)
  entries = samples.log_entries(edit rng, phones, if has_log { 2 * size } else { 0 })
  log = samples.log(edit rng, entries)
  rows = plain.rows(shuffled)
  pauses = plain.pauses(plan, reports, held, log)
  is_rollout_paused = plain.is_rollout_paused(plan, reports + plain.logged_reports(log))
  uncapped = plain.outcomes(rows, plan, reports, held, log)
  capped_plan = Plan { ..plan, cap: samples.cap(edit rng, uncapped) }
  capped = plain.outcomes(rows, capped_plan, reports, held, log)
  seen.extend(uncapped + capped)

  fleet = Fleet(shuffled)
  for (each_plan, expected) in [(plan, uncapped), (capped_plan, capped)] {
    decided = decide(fleet, each_plan, reports, held, log)
    if decided.is_rollout_paused != is_rollout_paused { fail Mismatch { size } }
    compare_decision(decided, phones, expected, pauses)
  }
}

fn compare_decision(decided: Decision, phones: [Phone], expected: [Outcome], pauses: [Pause]) {
  size = phones.size
  if decided.outcomes != expected or decided.pauses != pauses { fail Mismatch { size } }

  for outcome in Outcome.all {
    var numbers = List<u64>()
    for row, phone in phones {
      if expected[row] == outcome { numbers.push(phone.number) }
    }

    if decided.phones_with(outcome) != numbers { fail Mismatch { size } }
  }
}
