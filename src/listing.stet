// Sorts the keys of a caller's list, looking at the phones only where keys tie.

import parallel
import sorted/numbers { sort_u64s }
import ./fleet { ConflictingEntries, Phone }
import ./sort_keys { KeyLayout, are_rising_indexes }

// The phones as the caller listed them, and how to find one from its key.
pub data Listing {
  phones: [Phone],
  layout: KeyLayout,
  min_split_size: Size,  // Fewer keys than this are sorted on one core.
}

// Only a bug could cause this. It isn't a panic, because callers may be under `must not panic`.
pub data BadKeys {}

// A range of keys that are in order of number, with one for each number.
pub data Run { start: Size, size: Size }

// The same run, in a list that has `count` more keys before it.
pub fn Run.after(self, count: Size) -> Run {
  Run { ..self, start: Size.of(@start + count) else fail BadKeys {} }
}

pub inline fn Listing.phone(self, key: u64) -> Phone {
  @phones.get(@layout.position(key)) else fail BadKeys {}
}

pub inline fn Listing.prefetch(self, key: u64) { @phones.prefetch(@layout.position(key)) }

// These sort on up to four cores, two or one, and return the runs in order. There's a gap after
// each run that had repeats. They aren't one recursive function, because a caller under
// `must not panic` can't be released with a recursion that goes through a parallel call.
pub fn Listing.sort_on_four(self, edit keys: [u64]) -> List<Run> {
  @sort_halves(edit keys, (edit half) => @sort_on_two(edit half))
}

pub fn Listing.sort_on_two(self, edit keys: [u64]) -> List<Run> {
  @sort_halves(edit keys, (edit half) => @sort_on_one(edit half))
}

pub fn Listing.sort_on_one(self, edit keys: [u64]) -> List<Run> {
  [Run { start: 0, size: @sort(edit keys) }]
}

fn Listing.sort_halves(
  self,
  edit keys: [u64],
  sort_half: pure fn(edit [u64]) -> List<Run> fails ConflictingEntries | BadKeys,
) -> List<Run> {
  if keys.size < @min_split_size { return @sort_on_one(edit keys) }

  // If both halves have conflicts, the call fails with the first's, which is the lower.
  middle = sort_keys.split(edit keys, @layout)
  (first, second) = keys.edit_split(
    middle,
    (edit lower, edit higher) => parallel.both_complete(
      () => sort_half(edit lower),
      () => sort_half(edit higher),
    ),
  )

  first + second.map(run => run.after(middle))
}

// Leaves one key for each number at the front, in order of number, and returns how many there are.
// Any key that ties with one of `keys` has to be among them.
fn Listing.sort(self, edit keys: [u64]) -> Size {
  sort_u64s(edit keys)
  ties = sort_keys.find_ties(keys, @layout)
  for i in ties {
    @prefetch(keys[i - 1])
    @prefetch(keys[i])
  }

  @break_ties(edit keys, ties)
  remove_at(edit keys, @find_repeats(keys, ties))
}

fn Listing.break_ties(self, edit keys: [u64], ties: [Size]) {
  proved require are_rising_indexes(ties, keys.size)

  var first = 0
  for last, i in ties {
    if ties.get(last + 1) == i + 1 { continue }
    edit tied = keys[ties[first] - 1..i + 1]
    for edit key in tied { key = @layout.tie_breaker(key, @phone(key).number) }
    sort_u64s(edit tied)
    first = last + 1
  }
}

// Returns the index of each key whose entry is the same as the one before it.
fn Listing.find_repeats(self, keys: [u64], ties: [Size]) -> List<Size> {
  proved require are_rising_indexes(ties, keys.size)
  claim if succeeds { are_rising_indexes(result, keys.size) }

  var repeats = List<Size>()
  for i in ties {
    (earlier, later) = (@phone(keys[i - 1]), @phone(keys[i]))
    if earlier.number != later.number { continue }
    if earlier != later { fail ConflictingEntries { number: later.number } }
    repeats.push(i)
  }

  repeats
}

// Closes up the keys that aren't at these rising indexes, and returns how many there are.
fn remove_at(edit keys: [u64], indexes: [Size]) -> Size {
  proved require are_rising_indexes(indexes, keys.size)

  for removed, i in indexes {
    end = indexes.get(removed + 1) else keys.size
    keys.copy_items(i + 1, i - removed, end - i - 1)
  }

  keys.size - indexes.size
}
