// Puts a list of phones in order by sorting a key of 8 bytes for each, which vector code does
// several times faster than it could move the phones.

import masks
import cpu/simd512
import sorted/numbers as vector_sort { sort_u64s }

// Ties can only be broken if a position fits in 32 bits.
pub const max_keys = (1 << 32) - 1

const sample_size = 256

// A key has a phone's position in the list in its low bits. Above that is how far its number is
// from the lowest, shifted up as far as the highest allows, and cut short if it doesn't fit.
pub type KeyLayout {
  lowest: u64,
  shift: Int where 0 <= it < 64,
  position_mask: u64 where it < 1 << 62,
}

fn KeyLayout.new(count: Size, lowest: u64, highest: u64) -> KeyLayout {
  require lowest <= highest

  KeyLayout {
    lowest,
    shift: max(highest - lowest, 1).leading_zeros(),
    position_mask: (u64(1) << u64(count).bit_width()) - 1,
  }
}

inline fn KeyLayout.key(self, number: u64, position: Size) -> u64 {
  proved require number >= @lowest

  (((number - @lowest) <<% @shift) & ~@position_mask) | u64(position)
}

pub inline fn KeyLayout.position(self, key: u64) -> Int { Int(key & @position_mask) }

// Keys that tie don't say which number is the lower. Any others are in the order of their numbers.
pub inline fn KeyLayout.is_tie(self, a: u64, b: u64) -> Bool { a ^ b <= @position_mask }

// Returns a key for the same phone that orders it among those that it ties with. A key loses no
// more bits of a number than its position takes, so those phones can only differ in the low 32.
pub inline fn KeyLayout.tie_breaker(self, key: u64, number: u64) -> u64 {
  ((number -% @lowest) <<% 32) | (key & @position_mask)
}

// Replaces each number with its key.
pub simd fn make_keys(edit numbers: [u64]) -> KeyLayout {
  simd512.enable()

  var lowest = numbers.first() else 0
  var highest = lowest
  for number in numbers {
    lowest = min(lowest, number)
    highest = max(highest, number)
  }

  layout = KeyLayout(numbers.size, lowest, highest)
  for position in 0..numbers.size { numbers[position] = layout.key(numbers[position], position) }

  layout
}

// Moves about half of the keys to the front, and returns how many. They're lower than the rest, and
// none ties with one of the rest.
pub fn split(edit keys: [u64], layout: KeyLayout) -> Size {
  claim result <= keys.size

  count = min(keys.size, sample_size)
  var sample = List.filled_by(count, i => keys[i * max(keys.size / sample_size, 1)])
  sort_u64s(edit sample)
  median = sample.get(count / 2) else return 0
  pivot = median & ~layout.position_mask

  // Every key is swapped, since a branch here couldn't be predicted.
  var middle: Size = 0
  for i in 0..keys.size {
    key = keys[i]
    keys[i] = keys[middle]
    keys[middle] = key
    middle += Int(key < pivot)
  }

  middle
}

// Returns the index of each key that ties with the one before it.
pub simd fn find_ties(keys: [u64], layout: KeyLayout) -> List<Size> {
  claim are_rising_indexes(result, keys.size)

  simd512.enable()

  var ties = List<Size>(), start: Size = 1
  while start + 64 <= keys.size {
    invariant are_rising_indexes(ties, start)

    spec var done = 0
    var tied = masks.bitmask_x64(lane => layout.is_tie(keys[start + lane - 1], keys[start + lane]))
    while tied != 0 {
      invariant 0 <= done <= 64 and are_rising_indexes(ties, start + done)
      invariant every lane in 0..done { not has_bit(tied, lane) }

      spec done = masks.first_set_bit(tied) + 1
      ties.push(start + masks.first_set_bit(tied))
      tied = masks.clear_first_set_bit(tied)
    }

    start += 64
  }

  for i in start..keys.size {
    if layout.is_tie(keys[i - 1], keys[i]) { ties.push(i) }
  }

  ties
}

// None of them is 0, so each has a key before it.
pub spec fn are_rising_indexes(indexes: [Size], end: Int) -> Bool {
  every later, index in indexes {
    0 < index < end and every earlier in 0..later { indexes[earlier] < index }
  }
}
