// Facts about lists of phones, which don't depend on how they're sorted.

part of fleet

pub spec fn numbers_never_fall(phones: [Phone]) -> Bool {
  every later in 0..phones.size {
    every earlier in 0..later { phones[earlier].number <= phones[later].number }
  }
}

pub proof fn same_phones_conflict_alike(number: u64, some_phones: [Phone], others: [Phone]) {
  require have_same_phones(some_phones, others)
  claim is_lowest_conflict(number, some_phones) == is_lowest_conflict(number, others)
}

// In a sorted list, the first two neighbors that conflict have the lowest number of any conflict.
pub proof fn first_conflict_is_lowest(sorted: [Phone], at: Int) {
  require numbers_never_fall(sorted), 0 < at < sorted.size, conflict(sorted[at - 1], sorted[at])
  require every i in 1..at { not conflict(sorted[i - 1], sorted[i]) }
  claim is_lowest_conflict(sorted[at].number, sorted)

  prove every later in 0..at {
    every earlier in 0..later { not conflict(sorted[earlier], sorted[later]) }
  }
}
