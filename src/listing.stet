// Sorts the keys of a caller's list, looking at the phones only where keys tie.

part proofs/listing

import parallel
import sorted/numbers { sort_u64s }
import ./fleet {
  Phone, are_halves, are_rows_for, entries_disagree, halves_give_rows, have_same_phones,
  more_entries_still_disagree, neighbors_give_order, numbers_never_fall, numbers_rise,
}
import ./sort_keys { KeyLayout, are_rising_indexes, is_tie_at, lists_ties }

// The phones as the caller listed them, and how to find one from its key.
pub data Listing {
  phones: [Phone],
  layout: KeyLayout,
  min_split_size: Size,  // Fewer keys than this are sorted on one core.
}

// A range of keys that are in order of number, with one for each number.
pub data Run { start: Size, size: Size }

// Where a sort left the keys that it kept, and the numbers whose entries disagree, lowest first.
pub data Sorted { runs: List<Run>, conflicts: List<u64> }

pub spec fn Run.keys(self, keys: [u64]) -> [u64] {
  if @start + @size <= keys.size { keys[@start..@start + @size] } else { [] }
}

pub spec fn keys_in(runs: [Run], keys: [u64]) -> [u64] { runs.flat_map(run => run.keys(keys)) }

// Each run is after the ones before it, and before `end`.
pub spec fn are_runs_before(end: Int, runs: [Run]) -> Bool {
  every later, run in runs {
    run.start + run.size <= end
      and every earlier in 0..later { runs[earlier].start + runs[earlier].size <= run.start }
  }
}

// The same run, in a list that has `count` more keys before it.
pub fn Run.after(self, count: Size) -> Run {
  proved require Size.of(@start + count) is not none

  Run { ..self, start: @start + count }
}

// The entry that a key or a tie breaker stands for.
pub spec fn Listing.entry(self, key: u64) -> Phone {
  opaque

  @phones.get(@layout.position_in(key))
    else Phone { number: 0, model: 0, version: 0, battery: 0, free_mb: 0, local_hour: 0 }
}

pub spec fn Listing.entries(self, keys: [u64]) -> [Phone] { keys.map(key => @entry(key)) }

pub spec fn Listing.have_entries(self, keys: [u64]) -> Bool {
  every key in keys { @layout.position_in(key) < @phones.size }
}

// They're still as `make_keys` made them, and none has become a tie breaker.
pub spec fn Listing.are_keys(self, keys: [u64]) -> Bool {
  @have_entries(keys) and every key in keys { @layout.is_key_for(key, @entry(key).number) }
}

// `kept` leads to one entry for each number of `keys`, in order, and `conflicts` has the numbers
// whose entries disagree.
pub spec fn Listing.are_sorted_from(self, kept: [u64], conflicts: [u64], keys: [u64]) -> Bool {
  @have_entries(kept) and are_rows_for(@entries(kept), conflicts, @entries(keys))
}

// The same is true of what these runs hold, when they're read one after another.
pub spec fn Listing.are_sorted_runs(self, sorted: Sorted, keys: [u64], before: [u64]) -> Bool {
  are_runs_before(keys.size, sorted.runs)
    and @are_sorted_from(keys_in(sorted.runs, keys), sorted.conflicts, before)
}

pub inline fn Listing.phone(self, key: u64) -> Phone {
  proved require @layout.position_in(key) < @phones.size
  claim result == @entry(key)

  @phones[@layout.position(key)]
}

pub inline fn Listing.prefetch(self, key: u64) { @phones.prefetch(@layout.position(key)) }

// These sort on up to four cores, two or one, and return the runs in order. There's a gap after
// each run that had repeats. They aren't one recursive function, because a caller under
// `must not panic` can't be released with a recursion that goes through a parallel call.
pub fn Listing.sort_on_four(self, edit keys: [u64]) -> Sorted {
  proved require @are_keys(keys)
  claim @are_sorted_runs(result, keys, old keys)

  @sort_halves(edit keys, Listing.sort_on_two)
}

pub fn Listing.sort_on_two(self, edit keys: [u64]) -> Sorted {
  proved require @are_keys(keys)
  claim @are_sorted_runs(result, keys, old keys)

  @sort_halves(edit keys, Listing.sort_on_one)
}

pub fn Listing.sort_on_one(self, edit keys: [u64]) -> Sorted {
  proved require @are_keys(keys)
  claim @are_sorted_runs(result, keys, old keys)

  (size, conflicts) = @sort(edit keys)
  Sorted { runs: [Run { start: 0, size }], conflicts }
}

fn Listing.sort_halves(
  self,
  edit keys: [u64],
  sort_half: pure fn(Listing, edit [u64]) -> Sorted,
) -> Sorted {
  proved require @are_keys(keys)
  claim @are_sorted_runs(result, keys, old keys)

  if keys.size < @min_split_size { return @sort_on_one(edit keys) }

  middle = @split(edit keys)
  spec lower_entries = @entries(keys[..middle])
  spec higher_entries = @entries(keys[middle..])
  (first, second) = keys.edit_split(
    middle,
    (edit lower, edit higher) => parallel.both_complete(
      () => sort_half(self, edit lower),
      () => sort_half(self, edit higher),
    ),
  )

  moved = second.runs.map(run => run.after(middle))
  proof runs_join(first.runs, second.runs, moved, keys, middle)
  proof halves_give_rows(
    lower_entries,
    higher_entries,
    @entries(old keys),
    @entries(keys_in(first.runs, keys[..middle])),
    @entries(keys_in(second.runs, keys[middle..])),
    first.conflicts,
    second.conflicts,
  )
  Sorted { runs: first.runs + moved, conflicts: first.conflicts + second.conflicts }
}

// Moves the keys of the lower numbers to the front, and returns how many there are.
pub inline fn Listing.split(self, edit keys: [u64]) -> Size {
  proved require @are_keys(keys)
  claim result <= keys.size and @are_keys(keys[..result]) and @are_keys(keys[result..])
  claim are_halves(@entries(keys[..result]), @entries(keys[result..]), @entries(old keys))

  middle = sort_keys.split(edit keys, @layout)
  proof reordering_keeps_entries(self, keys, old keys)
  proof prefixes_give_halves(self, keys[..middle], keys[middle..])
  prove keys[..middle] + keys[middle..] == keys
  middle
}

// Leaves one key for each number at the front, in order of number, and returns how many there are
// and the numbers whose entries disagree. Any key that ties with one of `keys` has to be among
// them.
fn Listing.sort(self, edit keys: [u64]) -> (Size, List<u64>) {
  proved require @are_keys(keys)
  claim result.0 <= keys.size and @are_sorted_from(keys[..result.0], result.1, old keys)

  sort_u64s(edit keys)
  proof reordering_keeps_entries(self, keys, old keys)
  proof sorting_orders_prefixes(self, keys)
  ties = sort_keys.find_ties(keys, @layout)
  for i in ties {
    @prefetch(keys[i - 1])
    @prefetch(keys[i])
  }

  @break_ties(edit keys, ties)
  (repeats, conflicts) = @find_repeats(keys, ties)
  proof dropping_repeats_leaves_rows(self, keys.size, keys, repeats, conflicts)
  proof more_entries_still_disagree(@entries(keys), @entries(old keys))
  (remove_at(edit keys, repeats), conflicts)
}

fn Listing.break_ties(self, edit keys: [u64], ties: [Size]) {
  proved require @are_keys(keys), @prefixes_never_fall(keys)
  proved require lists_ties(ties, keys.size, keys, @layout)
  claim @are_in_order(keys, ties), is_permutation(@entries(keys), @entries(old keys))

  var first = 0
  spec var done = 0  // Ties before this index are broken, and the keys from it on are untouched.
  for last, i in ties {
    invariant 0 <= first <= last and 0 <= done <= keys.size and (last < ties.size or first == last)
    invariant if last < ties.size {
      done < ties[first]
        and @layout.prefix((old keys)[ties[first] - 1]) == @layout.prefix((old keys)[ties[last]])
    }

    invariant every j in done..keys.size { keys[j] == (old keys)[j] }
    invariant every k in 0..first {
      ties[k] < done and @entry(keys[ties[k] - 1]).number <= @entry(keys[ties[k]]).number
    }

    // Entries only move among their ties.
    invariant @stay_among_ties(keys, old keys)

    // None is lost.
    invariant is_permutation(@entries(keys), @entries(old keys))

    if ties.get(last + 1) == i + 1 { continue }
    spec before = keys
    @sort_tied(edit keys[ties[first] - 1..i + 1])
    proof reordering_part_reorders_all(self, keys, before, ties[first] - 1, i + 1)
    first = last + 1
    spec done = i + 1
  }

  proof broken_ties_give_order(self, keys, old keys, ties)
}

inline fn Listing.sort_tied(self, edit tied: [u64]) {
  proved require @are_keys(tied)
  proved require every key in tied { @layout.prefix(key) == @layout.prefix(tied[0]) }
  claim @stay_among_ties(tied, old tied), numbers_never_fall(@entries(tied))
  claim is_permutation(@entries(tied), @entries(old tied))

  for edit key in tied { key = @layout.tie_breaker(key, @phone(key).number) }
  prove tied == (old tied).map(key => @tie_breaker(key))
  sort_u64s(edit tied)
  proof tie_breakers_sort_entries(self, tied, old tied)
}

// Returns the index of each key whose number is the same as the one before it, and the numbers
// whose entries disagree.
fn Listing.find_repeats(self, keys: [u64], ties: [Size]) -> (List<Size>, List<u64>) {
  proved require are_rising_indexes(ties, keys.size), @are_in_order(keys, ties)
  claim @lists_repeats(result.0, result.1, keys), result.1.strictly_sorted((a, b) => a < b)
  claim every number in result.1 { entries_disagree(number, @entries(keys)) }

  var repeats = List<Size>(), conflicts = List<u64>()
  for at, i in ties {
    spec next = ties.get(at) else keys.size

    invariant are_rising_indexes(repeats, next), conflicts.strictly_sorted((a, b) => a < b)
    invariant every j in repeats { @is_repeat(keys[j - 1], keys[j], conflicts) }
    invariant every j in 1..next {
      @entry(keys[j - 1]).number < @entry(keys[j]).number or is_among(j, repeats)
    }

    invariant every number in conflicts {
      next > 0
        and number <= @entry(keys[next - 1]).number
        and entries_disagree(number, @entries(keys))
    }

    (earlier, later) = (@phone(keys[i - 1]), @phone(keys[i]))
    if earlier.number != later.number { continue }
    if earlier != later and conflicts.last() != later.number { conflicts.push(later.number) }
    repeats.push(i)
  }

  (repeats, conflicts)
}

// Closes up the keys that aren't at these rising indexes, and returns how many there are.
fn remove_at(edit keys: [u64], indexes: [Size]) -> Size {
  proved require are_rising_indexes(indexes, keys.size)
  claim result <= keys.size and keys[..result] == kept_before(keys.size, old keys, indexes)

  for removed, i in indexes {
    spec next = indexes.get(removed) else keys.size

    invariant removed <= next and keys[..next - removed] == kept_before(next, old keys, indexes)
    invariant every j in next..keys.size { keys[j] == (old keys)[j] }

    end = indexes.get(removed + 1) else keys.size
    proof stretch_is_kept(i + 1, end, old keys, indexes)
    keys.copy_items(i + 1, i - removed, end - i - 1)
  }

  keys.size - indexes.size
}
