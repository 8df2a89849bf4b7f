// Lists the phones that have one outcome. The scramble would make a branch for each phone
// impossible to predict, so this works on blocks of phones, with masks.

part proofs/selection

import masks
import cpu/simd512
import ./plan { Outcome }

// An offset into a block fits in a byte.
const block_size = 256

// For each mask of 8 bits, the positions of its set bits, lowest first, as the bytes of a word.
const set_bits: List<u64> = List.filled_by(256, mask => pack_set_bits(mask))

fn pack_set_bits(mask: Int) -> u64 {
  var packed: u64 = 0
  for bit in reverse 0..8 {
    if (mask >> bit) & 1 == 1 { packed = (packed <<% 8) | u64(bit) }
  }

  packed
}

// Returns the numbers whose outcome is the wanted one.
pub simd fn select(numbers: [u64], found: [Outcome], wanted: Outcome) -> List<u64> {
  require numbers.size == found.size

  claim result == selected_before(found.size, numbers, found, wanted)

  simd512.enable()

  // Several outcomes are often absent, as the log's are when there's no log.
  total = found.count(each => each == wanted)
  if total == 0 { return [] }

  var selected = List<u64>(), offsets = [u8(0); block_size], start: Size = 0
  selected.reserve_exact(total)
  while start + block_size <= found.size {
    invariant selected == selected_before(start, numbers, found, wanted)

    block = numbers[start..start + block_size]
    count = find_offsets(found[start..start + block_size], wanted, edit offsets)
    proof offsets_select_block(block_size, start, offsets, numbers, found, wanted)
    spec earlier = selected
    for at, offset in offsets[..count] {
      invariant selected == earlier + numbers_at(offsets[..at], start, numbers)

      selected.push(block[offset])
    }

    start += block_size
  }

  for row in start..found.size {
    invariant selected == selected_before(row, numbers, found, wanted)

    if found[row] == wanted { selected.push(numbers[row]) }
  }

  selected
}

// Puts the offsets of the wanted outcomes at the front of `offsets`, and returns how many there
// are.
inline fn find_offsets(found: [Outcome], wanted: Outcome, edit offsets: [u8; block_size]) -> Size {
  require found.size == block_size
  claim result == rank(block_size, found, wanted)
  claim has_offsets_before(block_size, offsets, found, wanted)

  var count: Size = 0
  for quarter in 0..4 {
    // Each store spills scratch bytes past `count`, and never over the offsets found so far.
    invariant has_offsets_before(64 * quarter, offsets, found, wanted)
    invariant count == rank(64 * quarter, found, wanted)

    // The compiler would widen each Outcome to 64 bits to compare it.
    matches = masks.bitmask_x64(lane => u8(Int(found[64 * quarter + lane])) == u8(Int(wanted)))
    if matches == 0 {
      prove every row in 64 * quarter..64 * quarter + 65 { rank(row, found, wanted) == count }
      continue
    }

    for eighth in 0..8 {
      invariant count == rank(64 * quarter + 8 * eighth, found, wanted)

      start = 64 * quarter + 8 * eighth
      mask = u8.wrap(matches >> (8 * eighth))
      spec before = offsets
      store_offsets(mask, start, edit offsets, count)
      proof eight_more_rows(mask, start, before, offsets, found, wanted)
      count += mask.count_ones()
    }
  }

  count
}

// Writes `start` plus the position of each set bit, from `at` on. The rest of 8 bytes are scratch.
inline fn store_offsets(mask: u8, start: Int, edit offsets: [u8; block_size], at: Size) {
  require at <= start <= block_size - 8
  proved require start % 8 == 0
  claim offsets[..at] == (old offsets)[..at]
  claim every bit in 0..8 {
    if has_bit(mask, bit) { offsets.get(at + ones_below(mask, bit)) == start + bit }
  }

  in_each_byte = u64(start) * 0x0101_0101_0101_0101
  offsets.store_le64(at, set_bits[mask] | in_each_byte)

  proof table_lists_set_bits(mask)
  spec packed = set_bits[mask]
  prove every i in 0..8 { offsets[at + i] == byte_at(packed | in_each_byte, i) }
  prove every i in 0..8 {
    if byte_at(packed, i) < 8 {
      byte_at(packed | in_each_byte, i) == start + byte_at(packed, i)
    }
  } by bits
}

// What a plain loop would have selected from the rows before `end`.
pub spec fn selected_before(end: Int, numbers: [u64], found: [Outcome], wanted: Outcome) -> [u64] {
  claim if 0 <= end <= found.size and numbers.size == found.size {
    result.size == found[..end].count(each => each == wanted)
  }

  if end <= 0 or end > numbers.size or end > found.size { return [] }
  earlier = selected_before(end - 1, numbers, found, wanted)
  if found[end - 1] == wanted { earlier + [numbers[end - 1]] } else { earlier }
}
