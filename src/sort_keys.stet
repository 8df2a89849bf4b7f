// Puts a list of phones in order by sorting a key of 8 bytes for each, which vector code does
// several times faster than it could move the phones.

import cpu/simd512

// A key has a phone's position in the list in its low bits. Above that is as much of its number as
// fits, starting after the leading bits that all the numbers share.
pub type KeyLayout { shared_bits: Int where 0 <= it < 64, position_mask: u64 where it < 1 << 62 }

// `varying` has each bit set in which any two of the numbers differ.
pub fn KeyLayout.new(count: Size, varying: u64) -> KeyLayout {
  KeyLayout {
    shared_bits: (varying | 1).leading_zeros(),
    position_mask: (u64(1) << u64(count).bit_width()) - 1,
  }
}

pub inline fn KeyLayout.key(self, number: u64, position: Size) -> u64 {
  ((number <<% @shared_bits) & ~@position_mask) | u64(position)
}

pub inline fn KeyLayout.position(self, key: u64) -> Int { Int(key & @position_mask) }

// Keys that tie don't say which number is the lower. Any others are in the order of their numbers.
pub inline fn KeyLayout.is_tie(self, a: u64, b: u64) -> Bool { a ^ b <= @position_mask }

// Replaces each number with its key.
pub simd fn make_keys(edit numbers: [u64]) -> KeyLayout {
  require numbers.size > 0

  simd512.enable()

  var varying: u64 = 0
  for number in numbers { varying |= number ^ numbers[0] }

  layout = KeyLayout(numbers.size, varying)
  for position in 0..numbers.size { numbers[position] = layout.key(numbers[position], position) }

  layout
}
