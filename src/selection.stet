// Lists the phones that have one outcome. The scramble would make a branch for each phone
// impossible to predict, so this works on blocks of phones, with masks.

import masks
import cpu/simd512
import ./plan { Outcome }

// An offset into a block fits in a byte.
const block_size = 256

// For each mask of 8 bits, the positions of its set bits, lowest first, as the bytes of a word.
const set_bits: List<u64> = List.filled_by(256, mask => pack_set_bits(mask))

fn pack_set_bits(mask: Int) -> u64 {
  var packed: u64 = 0
  for bit in reverse 0..8 {
    if (mask >> bit) & 1 == 1 { packed = (packed <<% 8) | u64(bit) }
  }

  packed
}

// Returns the numbers whose outcome is the wanted one.
pub simd fn select(numbers: [u64], found: [Outcome], wanted: Outcome) -> List<u64> {
  require numbers.size == found.size

  tested claim result == selected_before(found.size, numbers, found, wanted)

  simd512.enable()

  var selected = List<u64>(), offsets = [u8(0); block_size], start: Size = 0
  selected.reserve_exact(found.count(each => each == wanted))
  while start + block_size <= found.size {
    block = numbers[start..start + block_size]
    count = find_offsets(found[start..start + block_size], wanted, edit offsets)
    for offset in offsets[..count] { selected.push(block[offset]) }

    start += block_size
  }

  for row in start..found.size {
    if found[row] == wanted { selected.push(numbers[row]) }
  }

  selected
}

// Puts the offsets of the wanted outcomes at the front of `offsets`, and returns how many there
// are.
inline fn find_offsets(found: [Outcome], wanted: Outcome, edit offsets: [u8; block_size]) -> Size {
  require found.size == block_size

  var count: Size = 0
  for quarter in 0..4 {
    // The compiler would widen each Outcome to 64 bits to compare it.
    matches = masks.bitmask_x64(lane => u8(Int(found[64 * quarter + lane])) == u8(Int(wanted)))
    if matches == 0 { continue }

    for eighth in 0..8 {
      mask = u8.wrap(matches >> (8 * eighth))
      in_each_byte = u64(64 * quarter + 8 * eighth) * 0x0101_0101_0101_0101
      offsets.store_le64(count, set_bits[mask] | in_each_byte)
      count += mask.count_ones()
    }
  }

  count
}

// What a plain loop would have selected from the rows before `end`.
pub spec fn selected_before(end: Int, numbers: [u64], found: [Outcome], wanted: Outcome) -> [u64] {
  claim if 0 <= end <= found.size and numbers.size == found.size {
    result.size == found[..end].count(each => each == wanted)
  }

  if end <= 0 or end > numbers.size or end > found.size { return [] }
  earlier = selected_before(end - 1, numbers, found, wanted)
  if found[end - 1] == wanted { earlier + [numbers[end - 1]] } else { earlier }
}
