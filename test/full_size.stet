// Compares the package with the plain version, on small fleets and on fleets of the real size.

import random
import rollout { Fleet, Outcome, Phone, decide }
import ./plain
import ./samples { Numbering }

data Mismatch { size: Size }

fn main() {
  var seen = Set<Outcome>()

  // The small sizes leave every possible remainder after the last whole vector.
  for size in 0..1000 { compare(size, edit seen) }
  for size in 200_000..200_020 { compare(size, edit seen) }
  if seen.size < Outcome.all.size { panic("the samples don't reach every outcome") }

  for numbering in Numbering.all {
    for size in 0..50_000 by 997 { compare_rows(numbering, size) }
    for size in 200_000..200_010 { compare_rows(numbering, size) }
  }

  race_conflicts()
}

// The proofs assume that parallel work ends as it would in order. Here real threads find two
// conflicts at once, in every pair of the parts that they sort, and the lower has to be named.
fn race_conflicts() {
  var rng = random.new(1)
  phones = samples.company_phones(edit rng, 200_000)
  conflicting = List.filled_by(8, eighth => {
    phone = phones[phones.size * (2 * eighth + 1) / 16]
    Phone { ..phone, version: phone.version + 1 }
  })

  for i, lower in conflicting {
    for higher in conflicting[i..] {
      var listed = phones + [lower, higher]
      rng.shuffle(edit listed)
      if named_conflict(listed) != lower.number { fail Mismatch { size: listed.size } }
    }
  }
}

fn named_conflict(listed: [Phone]) -> u64? {
  _ = Fleet(listed) catch conflict { return conflict.number }
  none
}

fn compare_rows(numbering: Numbering, size: Size) {
  var rng = random.new(size)
  listed = samples.listing(edit rng, numbering, size)
  expected = plain.rows(listed)
  fleet = Fleet(listed) catch conflict {
    if plain.lowest_conflict(expected) != conflict.number { fail Mismatch { size } }
    return
  }

  rows = List.filled_by(fleet.size(), row => fleet.phone(row))
  if plain.lowest_conflict(expected) is not none or rows != expected { fail Mismatch { size } }
}

fn compare(size: Size, edit seen: Set<Outcome>) {
  var rng = random.new(size)
  phones = samples.phones(edit rng, size)
  plan = samples.plan(edit rng)
  var reports = samples.reports(edit rng)
  if size % 2 == 1 { reports = reports.repeat(1 + size % 1000) }  // Enough to need the table.
  held = samples.held(edit rng)
  expected = plain.outcomes(phones, plan, reports, held)
  seen.extend(expected)

  var shuffled = copy phones
  rng.shuffle(edit shuffled)
  fleet = Fleet(shuffled)
  decided = decide(fleet, plan, reports, held)
  if decided.outcomes != expected { fail Mismatch { size } }

  for outcome in Outcome.all {
    var numbers = List<u64>()
    for row, phone in phones {
      if expected[row] == outcome { numbers.push(phone.number) }
    }

    if decided.phones_with(outcome) != numbers { fail Mismatch { size } }
  }
}
