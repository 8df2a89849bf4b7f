// Facts about lists of phones, which don't depend on how they're sorted.

part of fleet

pub spec fn numbers_never_fall(phones: [Phone]) -> Bool {
  every later in 0..phones.size {
    every earlier in 0..later { phones[earlier].number <= phones[later].number }
  }
}

pub proof fn neighbors_give_order(phones: [Phone]) {
  require every i in 1..phones.size { phones[i - 1].number <= phones[i].number }
  claim numbers_never_fall(phones)
}

pub proof fn same_phones_conflict_alike(number: u64, some_phones: [Phone], others: [Phone]) {
  require have_same_phones(some_phones, others)
  claim is_lowest_conflict(number, some_phones) == is_lowest_conflict(number, others)
}

// In a sorted list, the first two neighbors that conflict have the lowest number of any conflict.
pub proof fn first_conflict_is_lowest(sorted: [Phone], at: Int) {
  require numbers_never_fall(sorted), 0 < at < sorted.size, conflict(sorted[at - 1], sorted[at])
  require every i in 1..at { not conflict(sorted[i - 1], sorted[i]) }
  claim is_lowest_conflict(sorted[at].number, sorted)
}

// Together they have the phones of `whole`, and each number in `lower` is below all of `higher`.
pub spec fn are_halves(lower: [Phone], higher: [Phone], whole: [Phone]) -> Bool {
  have_same_phones(lower + higher, whole) and every low in lower {
    every high in higher { low.number < high.number }
  }
}

// The higher half's conflict is only the lowest if the lower half has none.
pub proof fn halves_give_conflict(lower: [Phone], higher: [Phone], whole: [Phone]) {
  require are_halves(lower, higher, whole)
  claim every number: u64 {
    if is_lowest_conflict(number, lower) { is_lowest_conflict(number, whole) }
  }

  claim every number: u64 {
    if has_no_conflict(lower) and is_lowest_conflict(number, higher) {
      is_lowest_conflict(number, whole)
    }
  }
}

pub proof fn halves_give_rows(
  lower: [Phone],
  higher: [Phone],
  whole: [Phone],
  lower_rows: [Phone],
  higher_rows: [Phone],
) {
  require are_halves(lower, higher, whole)
  require are_rows_for(lower_rows, lower), are_rows_for(higher_rows, higher)
  claim are_rows_for(lower_rows + higher_rows, whole)
}

pub proof fn same_phones_give_same_fleet(one: Fleet, other: Fleet) {
  require have_same_phones(one.rows(), other.rows())
  claim identical(one, other)

  same_members_sorted(one.rows(), other.rows(), (a, b) => a.number < b.number)
}
