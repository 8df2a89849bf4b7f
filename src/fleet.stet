// Holds the phones' readings in columns, which is the layout that vector code reads fastest.

part gather, proofs/fleet

import parallel
import ./listing { Listing, Run, are_runs_before, keys_in }
import ./pauses { Model }
import ./sort_keys

pub type Percent = u8 where it <= 100
pub type Hour = u8 where it < 24

pub data Phone {
  number: u64,  // Any id that's unique and doesn't change, such as an IMEI.
  model: Model,
  version: u32,  // Later versions have greater numbers.
  battery: Percent,
  free_mb: u32,
  local_hour: Hour,
}

// Two entries have this number, and they disagree.
pub data ConflictingEntries { number: u64 }

ConflictingEntries is Shown {
  fn text(self) -> Text {
    "phone {@number} is listed more than once, with different details"
  }
}

// Each phone has one row. The rows are in order of number, whatever order they were listed in.
pub type Fleet {
  pub readonly numbers: List<u64>,
  pub readonly models: List<Model>,
  pub readonly versions: List<u32>,
  pub readonly batteries: List<Percent>,
  pub readonly free_mbs: List<u32>,
  pub readonly local_hours: List<Hour>,
}
  where models.size == numbers.size
    and versions.size == numbers.size
    and batteries.size == numbers.size
    and free_mbs.size == numbers.size
    and local_hours.size == numbers.size
  claim every later in 0..@numbers.size {
    every earlier in 0..later { @numbers[earlier] < @numbers[later] }
  }

// Identical entries count as one phone. If entries disagree, this fails with the lowest such
// number, since keeping either one would make the outcome depend on the list's order. It's about
// twice as fast if the list is already in order of number.
pub fn Fleet.new(phones: [Phone]) -> Fleet fails ConflictingEntries {
  claim terminates
  claim fails == phones.any(a => phones.any(b => a.number == b.number and a != b))
  claim if fails ConflictingEntries { number } { is_lowest_conflict(number, phones) }
  claim if succeeds {
    every phone in phones { result.rows().has(phone) }
  }

  claim if succeeds {
    every phone in result.rows() { phones.has(phone) }
  }

  if is_in_order(phones) { return to_columns(phones) }
  if phones.size > sort_keys.max_keys { return sort_plainly(phones) }
  sort_into_columns(phones)
}

fn sort_plainly(phones: [Phone]) -> Fleet {
  claim if succeeds { are_rows_for(result.rows(), phones) }
  claim if fails ConflictingEntries { number } { is_lowest_conflict(number, phones) }

  var sorted = copy phones
  sorted.sort_by_int(phone => Int(i128(phone.number) - (1 << 63)))
  sorted.dedup()
  prove have_same_phones(sorted, phones) and numbers_never_fall(sorted)
  for i in 1..sorted.size {
    if sorted[i - 1].number == sorted[i].number {
      proof same_phones_conflict_alike(sorted[i].number, sorted, phones)
      fail ConflictingEntries { number: sorted[i].number }
    }
  }

  to_columns(sorted)
}

pub fn Fleet.size(self) -> Size { @numbers.size }

// `row` is a position in `numbers`, and not a phone's number.
pub fn Fleet.phone(self, row: Size) -> Phone {
  require row < @numbers.size

  Phone {
    number: @numbers[row],
    model: @models[row],
    version: @versions[row],
    battery: @batteries[row],
    free_mb: @free_mbs[row],
    local_hour: @local_hours[row],
  }
}

pub spec fn Fleet.rows(self) -> [Phone] { range_list(0, @numbers.size).map(row => @phone(row)) }

pub spec fn numbers_rise(phones: [Phone]) -> Bool {
  every later in 0..phones.size {
    every earlier in 0..later { phones[earlier].number < phones[later].number }
  }
}

pub spec fn have_same_phones(some_phones: [Phone], others: [Phone]) -> Bool {
  (every phone in some_phones { others.has(phone) })
    and every phone in others { some_phones.has(phone) }
}

// `rows` has each listed phone once, in order of number, and no other.
pub spec fn are_rows_for(rows: [Phone], listed: [Phone]) -> Bool {
  claim if result { has_no_conflict(listed) }

  numbers_rise(rows) and have_same_phones(rows, listed)
}

pub spec fn conflict(a: Phone, b: Phone) -> Bool { a.number == b.number and a != b }

pub spec fn has_no_conflict(phones: [Phone]) -> Bool {
  every a in phones {
    every b in phones { not conflict(a, b) }
  }
}

pub spec fn is_lowest_conflict(number: u64, phones: [Phone]) -> Bool {
  (any a in phones {
    any b in phones { conflict(a, b) and a.number == number }
  })
    and every a in phones {
      every b in phones { not conflict(a, b) or a.number >= number }
    }
}

fn is_in_order(phones: [Phone]) -> Bool {
  claim result == numbers_rise(phones)

  for i in 1..phones.size {
    if phones[i - 1].number >= phones[i].number { return false }
  }

  true
}

fn to_columns(phones: [Phone]) -> Fleet {
  proved require numbers_rise(phones)
  claim result.rows() == phones

  size = phones.size
  var numbers = List.filled(size, u64(0)), models = List.filled(size, u16(0))
  var versions = List.filled(size, u32(0)), batteries = List<Percent>.filled(size, 0)
  var free_mbs = List.filled(size, u32(0)), local_hours = List<Hour>.filled(size, 0)

  // One pass reads the phones once, where a `map` for each column would read them six times.
  for row, phone in phones {
    numbers[row] = phone.number
    models[row] = phone.model
    versions[row] = phone.version
    batteries[row] = phone.battery
    free_mbs[row] = phone.free_mb
    local_hours[row] = phone.local_hour
  }

  Fleet { numbers, models, versions, batteries, free_mbs, local_hours }
}
