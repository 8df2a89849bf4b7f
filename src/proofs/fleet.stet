// Facts about lists of phones, which don't depend on how they're sorted.

part of fleet

pub spec fn numbers_never_fall(phones: [Phone]) -> Bool {
  every later in 0..phones.size {
    every earlier in 0..later { phones[earlier].number <= phones[later].number }
  }
}

pub proof fn neighbors_give_order(phones: [Phone]) {
  require every i in 1..phones.size { phones[i - 1].number <= phones[i].number }
  claim numbers_never_fall(phones)
}

pub proof fn more_entries_still_disagree(fewer: [Phone], more: [Phone]) {
  require every phone in fewer { more.has(phone) }
  claim every number: u64 {
    if entries_disagree(number, fewer) { entries_disagree(number, more) }
  }
}

// Together they have the phones of `whole`, and each number in `lower` is below all of `higher`.
pub spec fn are_halves(lower: [Phone], higher: [Phone], whole: [Phone]) -> Bool {
  have_same_phones(lower + higher, whole) and every low in lower {
    every high in higher { low.number < high.number }
  }
}

pub proof fn halves_give_rows(
  lower: [Phone],
  higher: [Phone],
  whole: [Phone],
  lower_rows: [Phone],
  higher_rows: [Phone],
  lower_conflicts: [u64],
  higher_conflicts: [u64],
) {
  require are_halves(lower, higher, whole)
  require are_rows_for(lower_rows, lower_conflicts, lower)
  require are_rows_for(higher_rows, higher_conflicts, higher)
  claim are_rows_for(lower_rows + higher_rows, lower_conflicts + higher_conflicts, whole)
}

// It has these rows, except that those of the conflicts are marked and have no readings.
spec fn Fleet.is_marked_from(self, rows: [Phone], conflicts: [u64]) -> Bool {
  @numbers.size == rows.size and every row, phone in rows {
    if conflicts.has(phone.number) {
      @conflicting_rows.has(row) and @phone(row) == without_readings(phone.number)
    } else {
      not @conflicting_rows.has(row) and @phone(row) == phone
    }
  }
}

proof fn marked_rows_give_fleet(fleet: Fleet, rows: [Phone], conflicts: [u64], listed: [Phone]) {
  require are_rows_for(rows, conflicts, listed), fleet.is_marked_from(rows, conflicts)
  claim fleet.is_fleet_of(listed)
}

pub proof fn same_phones_give_same_fleet(
  one: Fleet,
  other: Fleet,
  listed: [Phone],
  relisted: [Phone],
) {
  require one.is_fleet_of(listed), other.is_fleet_of(relisted), have_same_phones(listed, relisted)
  claim identical(one, other)

  same_members_sorted(one.numbers, other.numbers, (a, b) => a < b)

  prove every row in one.conflicting_rows { other.conflicting_rows.has(row) }
  prove every row in other.conflicting_rows { one.conflicting_rows.has(row) }
  same_members_sorted(one.conflicting_rows, other.conflicting_rows, (a, b) => a < b)
}
