// Why sorting keys puts their entries in order, and loses none.

part of listing

proof fn reordering_keeps_entries(listing: Listing, keys: [u64], before: [u64]) {
  require is_permutation(keys, before), listing.are_keys(before)
  claim listing.are_keys(keys) and have_same_phones(listing.entries(keys), listing.entries(before))

  permutation_map(keys, before, key => listing.entry(key))
}

spec fn Listing.prefixes_never_fall(self, keys: [u64]) -> Bool {
  every later in 0..keys.size {
    every earlier in 0..later { @layout.prefix(keys[earlier]) <= @layout.prefix(keys[later]) }
  }
}

proof fn sorting_orders_prefixes(listing: Listing, keys: [u64]) {
  require every i in 1..keys.size { keys[i - 1] <= keys[i] }
  claim listing.prefixes_never_fall(keys)

  prove every i in 1..keys.size {
    listing.layout.prefix(keys[i - 1]) <= listing.layout.prefix(keys[i])
  }
}

// Each entry is where `sorted` had a key for its number, so it has only moved among its ties.
spec fn Listing.stay_among_ties(self, keys: [u64], sorted: [u64]) -> Bool {
  keys.size == sorted.size
    and @have_entries(keys)
    and every i in 0..keys.size { @layout.is_key_for(sorted[i], @entry(keys[i]).number) }
}

spec fn Listing.tie_breaker(self, key: u64) -> u64 {
  opaque

  claim @layout.position_in(result) == @layout.position_in(key) and @entry(result) == @entry(key)

  @layout.tie_breaker_for(key, @entry(key).number)
}

proof fn tie_breakers_sort_entries(listing: Listing, sorted: [u64], tied: [u64]) {
  spec breakers = tied.map(key => listing.tie_breaker(key))
  spec layout = listing.layout

  require listing.are_keys(tied), every key in tied { layout.prefix(key) == layout.prefix(tied[0]) }
  require is_permutation(sorted, breakers), every i in 1..sorted.size { sorted[i - 1] <= sorted[i] }

  claim listing.stay_among_ties(sorted, tied), numbers_never_fall(listing.entries(sorted))
  claim is_permutation(listing.entries(sorted), listing.entries(tied))

  permutation_map(sorted, breakers, key => listing.entry(key))
  prove every breaker in sorted {
    any key in tied { breaker == listing.tie_breaker(key) }
  }

  prove every a in tied {
    every b in tied {
      layout.is_key_for(a, listing.entry(b).number)
        and (listing.tie_breaker(a) > listing.tie_breaker(b)
          or listing.entry(a).number <= listing.entry(b).number)
    }
  } by {
    sort_keys.tie_breakers_order_numbers(
      layout,
      a,
      b,
      listing.entry(a).number,
      listing.entry(b).number,
    )
  }

  neighbors_give_order(listing.entries(sorted))
}

proof fn reordering_part_reorders_all(
  listing: Listing,
  keys: [u64],
  before: [u64],
  start: Int,
  end: Int,
) {
  require 0 <= start <= end <= keys.size, before.size == keys.size
  require keys[..start] == before[..start], keys[end..] == before[end..]
  require is_permutation(listing.entries(keys[start..end]), listing.entries(before[start..end]))
  claim is_permutation(listing.entries(keys), listing.entries(before))

  spec front = listing.entries(keys[..start])
  spec back = listing.entries(keys[end..])

  // The two lists differ only in the part between these.
  prove listing.entries(keys) == front + listing.entries(keys[start..end]) + back
  prove listing.entries(before) == front + listing.entries(before[start..end]) + back
}

// The entries are in order, and only share a number where `ties` says that they may.
spec fn Listing.are_in_order(self, keys: [u64], ties: [Size]) -> Bool {
  @have_entries(keys) and numbers_never_fall(@entries(keys)) and every i in 1..keys.size {
    @entry(keys[i - 1]).number < @entry(keys[i]).number or is_among(i, ties)
  }
}

proof fn broken_ties_give_order(listing: Listing, keys: [u64], sorted: [u64], ties: [Size]) {
  require listing.prefixes_never_fall(sorted), lists_ties(ties, sorted.size, sorted, listing.layout)
  require listing.stay_among_ties(keys, sorted)
  require every i in ties {
    listing.entry(keys[i - 1]).number <= listing.entry(keys[i]).number
  }

  claim listing.are_in_order(keys, ties)

  prove every i in 1..keys.size {
    listing.entry(keys[i - 1]).number < listing.entry(keys[i]).number or is_among(i, ties)
  } by {
    sort_keys.prefixes_order_numbers(
      listing.layout,
      sorted[i - 1],
      sorted[i],
      listing.entry(keys[i - 1]).number,
      listing.entry(keys[i]).number,
    )
  }
}

spec fn is_among(i: Int, indexes: [Size]) -> Bool {
  any index in indexes { index == i }
}

// The keys before `end`, apart from those at these indexes.
spec fn kept_before(end: Int, keys: [u64], indexes: [Size]) -> [u64] {
  if end <= 0 or end > keys.size { return [] }
  earlier = kept_before(end - 1, keys, indexes)
  if is_among(end - 1, indexes) { earlier } else { earlier + [keys[end - 1]] }
}

proof fn stretch_is_kept(start: Int, end: Int, keys: [u64], indexes: [Size]) {
  require 0 <= start <= end <= keys.size, every index in indexes { index < start or index >= end }
  decreases end
  claim kept_before(end, keys, indexes) == kept_before(start, keys, indexes) + keys[start..end]

  if end > start { stretch_is_kept(start, end - 1, keys, indexes) }
}

// The two entries have the same number, and only differ if that's among the conflicts.
spec fn Listing.is_repeat(self, earlier: u64, later: u64, conflicts: [u64]) -> Bool {
  number = @entry(later).number
  @entry(earlier).number == number and (@entry(earlier) == @entry(later) or conflicts.has(number))
}

// An entry at one of these indexes repeats the one before it. Any other has a higher number.
spec fn Listing.lists_repeats(self, repeats: [Size], conflicts: [u64], keys: [u64]) -> Bool {
  are_rising_indexes(repeats, keys.size) and every i in 1..keys.size {
    if is_among(i, repeats) {
      @is_repeat(keys[i - 1], keys[i], conflicts)
    } else {
      @entry(keys[i - 1]).number < @entry(keys[i]).number
    }
  }
}

proof fn dropping_repeats_leaves_rows(
  listing: Listing,
  end: Int,
  keys: [u64],
  repeats: [Size],
  conflicts: [u64],
) {
  spec kept = kept_before(end, keys, repeats)
  spec rows = listing.entries(kept)

  require 0 <= end <= keys.size, listing.have_entries(keys)
  require listing.lists_repeats(repeats, conflicts, keys)
  decreases end

  claim listing.have_entries(kept), numbers_rise(rows)
  claim every key in kept {
    listing.entry(key).number <= listing.entry(keys[end - 1]).number
  }

  claim every row in rows { listing.entries(keys[..end]).has(row) }
  claim every phone in listing.entries(keys[..end]) {
    (rows.has(phone) or conflicts.has(phone.number))
      and any row in rows { row.number == phone.number }
  }

  if end > 0 {
    dropping_repeats_leaves_rows(listing, end - 1, keys, repeats, conflicts)
    prove listing.entries(keys[..end])
      == listing.entries(keys[..end - 1]) + [listing.entry(keys[end - 1])]
  }
}

proof fn prefixes_give_halves(listing: Listing, lower: [u64], higher: [u64]) {
  spec layout = listing.layout

  require listing.are_keys(lower), listing.are_keys(higher)
  require every low in lower {
    every high in higher { layout.prefix(low) < layout.prefix(high) }
  }

  claim are_halves(listing.entries(lower), listing.entries(higher), listing.entries(lower + higher))

  prove every low in lower {
    every high in higher { listing.entry(low).number < listing.entry(high).number }
  } by {
    sort_keys.prefixes_order_numbers(
      layout,
      low,
      high,
      listing.entry(low).number,
      listing.entry(high).number,
    )
  }
}

proof fn runs_join(first: [Run], second: [Run], moved: [Run], keys: [u64], middle: Int) {
  require 0 <= middle <= keys.size, moved.size == second.size
  require are_runs_before(middle, first), are_runs_before(keys.size - middle, second)
  require every i, run in moved {
    run.start == second[i].start + middle and run.size == second[i].size
  }

  claim are_runs_before(keys.size, first + moved)
  claim keys_in(first + moved, keys)
    == keys_in(first, keys[..middle]) + keys_in(second, keys[middle..])

  same_runs_hold_same_keys(first, keys, first, keys[..middle])
  same_runs_hold_same_keys(moved, keys, second, keys[middle..])
}

proof fn same_runs_hold_same_keys(runs: [Run], keys: [u64], other_runs: [Run], other_keys: [u64]) {
  require runs.size == other_runs.size
  require every i, run in runs { run.keys(keys) == other_runs[i].keys(other_keys) }
  claim keys_in(runs, keys) == keys_in(other_runs, other_keys)

  if runs.size > 0 {
    same_runs_hold_same_keys(runs[..runs.size - 1], keys, other_runs[..runs.size - 1], other_keys)
  }
}
