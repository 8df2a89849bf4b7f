// Holds the phones' readings in columns, which is the layout that vector code reads fastest.

part gather, proofs/fleet

import parallel
import ./listing { Listing, Run, Sorted, are_runs_before, keys_in }
import ./sort_keys

// The caller's own id for a model of phone.
pub type Model = u16

pub type Percent = u8 where it <= 100
pub type Hour = u8 where it < 24

pub data Phone {
  number: u64,  // Any id that's unique and doesn't change, such as an IMEI.
  model: Model,
  version: u32,  // Later versions have greater numbers.
  battery: Percent,
  free_mb: u32,
  local_hour: Hour,
}

// Each number has one row. The rows are in order of number, whatever order they were listed in.
pub type Fleet {
  pub readonly numbers: List<u64>,
  pub readonly models: List<Model>,
  pub readonly versions: List<u32>,
  pub readonly batteries: List<Percent>,
  pub readonly free_mbs: List<u32>,
  pub readonly local_hours: List<Hour>,

  // The rows of the numbers whose entries disagree, lowest first. Their readings are all 0, since
  // keeping either entry's would make the fleet depend on the list's order.
  pub readonly conflicting_rows: List<Size> = [],
}
  where models.size == numbers.size
    and versions.size == numbers.size
    and batteries.size == numbers.size
    and free_mbs.size == numbers.size
    and local_hours.size == numbers.size
  claim every later in 0..@numbers.size {
    every earlier in 0..later { @numbers[earlier] < @numbers[later] }
  }
  claim every row in @conflicting_rows { row < @numbers.size }
  claim @conflicting_rows.strictly_sorted((a, b) => a < b)

// Identical entries count as one phone, and so do entries that have the same number and disagree.
// It's about twice as fast if the list is already in order of number.
pub fn Fleet.new(phones: [Phone]) -> Fleet {
  claim terminates
  claim result.is_fleet_of(phones)

  if is_in_order(phones) { return to_columns(phones) }
  if phones.size > sort_keys.max_keys { return sort_plainly(phones) }
  sort_into_columns(phones)
}

fn sort_plainly(phones: [Phone]) -> Fleet {
  claim result.is_fleet_of(phones)

  var sorted = copy phones
  sorted.sort_by_int(phone => Int(i128(phone.number) - (1 << 63)))

  spec listed = sorted
  var kept: Size = 0, conflicts = List<u64>()
  for at in 0..sorted.size {
    invariant kept <= at and sorted[at..] == listed[at..]
    invariant are_rows_for(sorted[..kept], conflicts, listed[..at])

    (previous, phone) = (sorted.get(kept - 1), sorted[at])
    if previous?.number != phone.number {
      sorted[kept] = phone
      kept += 1
    } else if previous != phone and conflicts.last() != phone.number {
      conflicts.push(phone.number)
    }
  }

  var fleet = to_columns(sorted[..kept])
  fleet.mark_conflicts(conflicts)
  proof marked_rows_give_fleet(fleet, sorted[..kept], conflicts, phones)
  fleet
}

// Lists the rows of these numbers as conflicting, and clears their readings.
fn Fleet.mark_conflicts(edit self, conflicts: [u64]) {
  proved require @conflicting_rows.is_empty(), conflicts.strictly_sorted((a, b) => a < b)
  proved require every number in conflicts { @numbers.has(number) }
  claim @is_marked_from((old self).rows(), conflicts)

  rows: List<Size> = conflicts.map(number => @numbers.partition_point(each => each < number))
  for row in rows {
    @models[row] = 0
    @versions[row] = 0
    @batteries[row] = 0
    @free_mbs[row] = 0
    @local_hours[row] = 0
  }

  @conflicting_rows = rows
}

pub fn Fleet.size(self) -> Size { @numbers.size }

// `row` is a position in `numbers`, and not a phone's number. If it's one of `conflicting_rows`,
// only the result's number means anything.
pub fn Fleet.phone(self, row: Size) -> Phone {
  require row < @numbers.size

  Phone {
    number: @numbers[row],
    model: @models[row],
    version: @versions[row],
    battery: @batteries[row],
    free_mb: @free_mbs[row],
    local_hour: @local_hours[row],
  }
}

pub spec fn Fleet.rows(self) -> [Phone] { range_list(0, @numbers.size).map(row => @phone(row)) }

pub spec fn numbers_rise(phones: [Phone]) -> Bool {
  every later in 0..phones.size {
    every earlier in 0..later { phones[earlier].number < phones[later].number }
  }
}

pub spec fn have_same_phones(some_phones: [Phone], others: [Phone]) -> Bool {
  (every phone in some_phones { others.has(phone) })
    and every phone in others { some_phones.has(phone) }
}

pub spec fn entries_disagree(number: u64, listed: [Phone]) -> Bool {
  any a in listed {
    any b in listed { a.number == number and b.number == number and a != b }
  }
}

pub spec fn without_readings(number: u64) -> Phone {
  Phone { number, model: 0, version: 0, battery: 0, free_mb: 0, local_hour: 0 }
}

// It has a row for each listed number and no other. That's the number's entry, unless its entries
// disagree.
pub spec fn Fleet.is_fleet_of(self, listed: [Phone]) -> Bool {
  (every phone in listed { @numbers.has(phone.number) }) and every row, number in @numbers {
    if entries_disagree(number, listed) {
      @conflicting_rows.has(row) and @phone(row) == without_readings(number)
    } else {
      not @conflicting_rows.has(row) and listed.has(@phone(row))
    }
  }
}

// `rows` has one entry for each listed number, and `conflicts` has the numbers that also have some
// other entry. Both are in order of number.
pub spec fn are_rows_for(rows: [Phone], conflicts: [u64], listed: [Phone]) -> Bool {
  numbers_rise(rows)
    and conflicts.strictly_sorted((a, b) => a < b)
    and (every phone in rows { listed.has(phone) })
    and (every phone in listed { rows.has(phone) or conflicts.has(phone.number) })
    and every number in conflicts {
      entries_disagree(number, listed) and any phone in rows { phone.number == number }
    }
}

fn is_in_order(phones: [Phone]) -> Bool {
  claim result == numbers_rise(phones)

  for i in 1..phones.size {
    if phones[i - 1].number >= phones[i].number { return false }
  }

  true
}

fn to_columns(phones: [Phone]) -> Fleet {
  proved require numbers_rise(phones)
  claim result.rows() == phones, result.conflicting_rows.is_empty()

  size = phones.size
  var numbers = List.filled(size, u64(0)), models = List.filled(size, u16(0))
  var versions = List.filled(size, u32(0)), batteries = List<Percent>.filled(size, 0)
  var free_mbs = List.filled(size, u32(0)), local_hours = List<Hour>.filled(size, 0)

  // One pass reads the phones once, where a `map` for each column would read them six times.
  for row, phone in phones {
    numbers[row] = phone.number
    models[row] = phone.model
    versions[row] = phone.version
    batteries[row] = phone.battery
    free_mbs[row] = phone.free_mb
    local_hours[row] = phone.local_hour
  }

  Fleet { numbers, models, versions, batteries, free_mbs, local_hours }
}
