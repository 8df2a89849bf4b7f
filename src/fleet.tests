import random
import /test/plain
import /test/samples { Numbering }

fn phone(number: u64, battery: Percent = 80) -> Phone {
  Phone { number, model: 1, version: 2, battery, free_mb: 3, local_hour: 4 }
}

fn rows(fleet: Fleet) -> List<Phone> { List.filled_by(fleet.size(), row => fleet.phone(row)) }

test "a fleet can be empty" { expect Fleet([]).size() == 0 }

test "rows are in order of number, even above 2^63" {
  fleet = Fleet([phone(u64.max_value()), phone(7), phone(1 << 63), phone(0)])
  expect fleet.numbers == [0, 7, 1 << 63, u64.max_value()]
}

test "identical entries count once" {
  expect rows(Fleet([phone(1), phone(1), phone(2)])) == [phone(1), phone(2)]
  expect rows(Fleet([phone(2), phone(1), phone(2)])) == [phone(1), phone(2)]
}

test "entries that disagree are refused, and the lowest number is named" (seed: u32) {
  var phones: List<Phone> = [
    phone(1),
    phone(1),
    phone(5),
    phone(5),
    phone(5, 9),
    phone(8),
    phone(8, 9),
  ]
  var rng = random.new(seed)
  rng.shuffle(edit phones)
  expect Fleet(phones) fails ConflictingEntries { number: 5 }
}

test "a fleet holds just the phones that were listed, or names a conflict" (phones: List<Phone>) {
  conflicts = phones.filter(a => phones.any(b => a.number == b.number and a != b))
  if conflicts.map(each => each.number).min() is some(lowest) {
    expect Fleet(phones) fails ConflictingEntries { number } and number == lowest
    return
  }

  kept = rows(Fleet(phones))
  expect kept.all(each => phones.has(each))
  expect phones.all(listed => kept.count(each => each == listed) == 1)
}

test "a fleet has the plain version's rows, however it's numbered and split" (
  seed: u32,
  numbering: Numbering,
  size: u8,
  min_split_size: u8,
) {
  var rng = random.new(seed)
  listed = samples.listing(edit rng, numbering, size)
  expected = plain.rows(listed)
  if plain.lowest_conflict(expected) is some(lowest) {
    expect Fleet(listed) fails ConflictingEntries { number } and number == lowest
    expect sort_into_columns(listed, min_split_size / 4) fails ConflictingEntries { number }
      and number == lowest
    expect sort_plainly(listed) fails ConflictingEntries { number } and number == lowest
  } else {
    expect rows(Fleet(listed)) == expected
    expect rows(sort_into_columns(listed, min_split_size / 4)) == expected
    expect rows(sort_plainly(listed)) == expected
  }
}

test "a list that's long enough to be split three times comes out in order" {
  set_time_limit(120s)
  var rng = random.new(1)
  var listed = samples.company_phones(edit rng, 140_000)
  expected = listed.map(each => each.number)
  listed.append(rng.sample(listed, 20))
  rng.shuffle(edit listed)
  expect sort_into_columns(listed).numbers == expected
}
