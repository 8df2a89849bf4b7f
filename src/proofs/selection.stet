// Why the masks and the table select what a plain loop would. A wanted row's place in the answer is
// its rank, which is the number of wanted rows before it.

part of selection

spec fn rank(row: Int, found: [Outcome], wanted: Outcome) -> Int {
  claim 0 <= result <= max(row, 0)

  if row <= 0 or row > found.size { return 0 }
  rank(row - 1, found, wanted) + if found[row - 1] == wanted { 1 } else { 0 }
}

// Each wanted row before `end` is in `offsets`, at its rank.
spec fn has_offsets_before(end: Int, offsets: [u8], found: [Outcome], wanted: Outcome) -> Bool {
  end <= found.size and end <= offsets.size and every row in 0..end {
    if found[row] == wanted {
      rank(row, found, wanted) < rank(end, found, wanted)
        and offsets[rank(row, found, wanted)] == row
    }
  }
}

spec fn numbers_at(offsets: [u8], start: Int, numbers: [u64]) -> [u64] {
  offsets.map(offset => numbers.get(start + offset) else 0)
}

fn ones_below(mask: u8, bit: Int) -> Int {
  require 0 <= bit <= 8

  (mask & u8((1 << bit) - 1)).count_ones()
}

fn byte_at(word: u64, index: Int) -> u8 {
  if 0 <= index < 8 { u8.wrap(word >> (8 * index)) } else { 0 }
}

fn lists_set_bits(packed: u64, mask: u8) -> Bool {
  every bit in 0..8 {
    (mask >> bit) & 1 == 0 or byte_at(packed, ones_below(mask, bit)) == bit
  }
}

fn is_table_of_set_bits(words: [u64]) -> Bool {
  words.size == 256 and every mask in 0..256 { lists_set_bits(words[mask], u8(mask)) }
}

// The build works this out, for all 256 masks.
const is_table_right: Bool = is_table_of_set_bits(set_bits)

proof fn table_lists_set_bits(mask: u8) {
  claim lists_set_bits(set_bits[mask], mask)

  prove is_table_right
}

proof fn mask_gives_ranks(mask: u8, start: Int, found: [Outcome], wanted: Outcome) {
  require 0 <= start, start + 8 <= found.size
  require every bit in 0..8 { has_bit(mask, bit) == (found[start + bit] == wanted) }
  claim every bit in 0..9 {
    rank(start + bit, found, wanted) == rank(start, found, wanted) + ones_below(mask, bit)
  }
}

proof fn eight_more_rows(
  mask: u8,
  start: Int,
  before: [u8],
  after: [u8],
  found: [Outcome],
  wanted: Outcome,
) {
  spec count = rank(start, found, wanted)

  require 0 <= start, start + 8 <= found.size, start + 8 <= after.size
  require every bit in 0..8 { has_bit(mask, bit) == (found[start + bit] == wanted) }
  require has_offsets_before(start, before, found, wanted), after[..count] == before[..count]
  require every bit in 0..8 {
    if has_bit(mask, bit) { after.get(count + ones_below(mask, bit)) == start + bit }
  }

  claim rank(start + 8, found, wanted) == count + mask.count_ones()
  claim has_offsets_before(start + 8, after, found, wanted)

  mask_gives_ranks(mask, start, found, wanted)
}

proof fn offsets_select_block(
  end: Int,
  start: Int,
  offsets: [u8],
  numbers: [u64],
  found: [Outcome],
  wanted: Outcome,
) {
  require numbers.size == found.size, 0 <= start, start + block_size <= found.size
  require 0 <= end <= block_size
  require has_offsets_before(end, offsets, found[start..start + block_size], wanted)
  decreases end
  claim selected_before(start + end, numbers, found, wanted)
    == selected_before(start, numbers, found, wanted)
      + numbers_at(offsets[..rank(end, found[start..start + block_size], wanted)], start, numbers)

  if end > 0 {
    offsets_select_block(end - 1, start, offsets, numbers, found, wanted)
  }
}

pub proof fn selecting_keeps_order(end: Int, numbers: [u64], found: [Outcome], wanted: Outcome) {
  spec selected = selected_before(end, numbers, found, wanted)

  require 0 <= end <= found.size, numbers.size == found.size
  require numbers.strictly_sorted((a, b) => a < b)
  decreases end

  claim selected.strictly_sorted((a, b) => a < b)
  claim every number in selected {
    every later in end..numbers.size { number < numbers[later] }
  }

  if end > 0 { selecting_keeps_order(end - 1, numbers, found, wanted) }
}
