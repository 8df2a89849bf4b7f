import random
import /test/plain
import /test/samples { Numbering }

fn phone(number: u64, battery: Percent = 80) -> Phone {
  Phone { number, model: 1, version: 2, battery, free_mb: 3, local_hour: 4 }
}

fn rows(fleet: Fleet) -> List<Phone> { List.filled_by(fleet.size(), row => fleet.phone(row)) }

test "a fleet can be empty" { expect Fleet([]).size() == 0 }

test "rows are in order of number, even above 2^63" {
  fleet = Fleet([phone(u64.max_value()), phone(7), phone(1 << 63), phone(0)])
  expect fleet.numbers == [0, 7, 1 << 63, u64.max_value()]
}

test "identical entries count once" {
  expect rows(Fleet([phone(1), phone(1), phone(2)])) == [phone(1), phone(2)]
  expect rows(Fleet([phone(2), phone(1), phone(2)])) == [phone(1), phone(2)]
}

test "each number whose entries disagree has one row, with no readings" (seed: u32) {
  var phones: List<Phone> = [
    phone(1),
    phone(1),
    phone(5),
    phone(5),
    phone(5, 9),
    phone(8),
    phone(8, 9),
  ]
  var rng = random.new(seed)
  rng.shuffle(edit phones)
  fleet = Fleet(phones)
  cleared = Phone { number: 5, model: 0, version: 0, battery: 0, free_mb: 0, local_hour: 0 }
  expect rows(fleet) == [phone(1), cleared, Phone { ..cleared, number: 8 }]
  expect fleet.conflicting_rows == [1, 2]
}

test "a fleet holds just the phones that were listed, and marks each conflict" (
  phones: List<Phone>,
) {
  conflicts = phones.filter(a => phones.any(b => a.number == b.number and a != b))
  fleet = Fleet(phones)
  expect fleet.numbers == Set.of(phones.map(each => each.number)).keys().sorted()
  expect fleet.conflicting_rows.map(row => fleet.numbers[row])
    == Set.of(conflicts.map(each => each.number)).keys().sorted()

  kept = rows(fleet)
  expect phones.all(listed => conflicts.has(listed) or kept.has(listed))
}

test "a fleet has the plain version's rows, however it's numbered and split" (
  seed: u32,
  numbering: Numbering,
  size: u8,
  min_split_size: u8,
) {
  var rng = random.new(seed)
  listed = samples.listing(edit rng, numbering, size)
  expected = plain.rows(listed)
  fleet = Fleet(listed)
  expect rows(fleet) == expected.map(row => row.phone)
  for i, row in expected { expect fleet.conflicting_rows.has(i) == row.has_conflict }
  expect sort_into_columns(listed, min_split_size / 4) == fleet
  expect sort_plainly(listed) == fleet
}

test "a list that's long enough to be split three times comes out in order" {
  set_time_limit(120s)
  var rng = random.new(1)
  var listed = samples.company_phones(edit rng, 140_000)
  expected = listed.map(each => each.number)
  listed.append(rng.sample(listed, 20))
  rng.shuffle(edit listed)
  expect sort_into_columns(listed).numbers == expected
}
