// What the order of two keys says about their numbers. The sort's other proofs need no facts about
// bits but these.

part of sort_keys

pub proof fn keys_order_prefixes(layout: KeyLayout, a: u64, b: u64) {
  claim if a <= b { layout.prefix(a) <= layout.prefix(b) }
}

proof fn pivots_compare_prefixes(layout: KeyLayout, key: u64, median: u64) {
  spec pivot = median & ~layout.position_mask
  claim (key < pivot) == (layout.prefix(key) < pivot)
}

pub proof fn prefixes_order_numbers(
  layout: KeyLayout,
  a: u64,
  b: u64,
  a_number: u64,
  b_number: u64,
) {
  require layout.is_key_for(a, a_number), layout.is_key_for(b, b_number)
  claim if layout.prefix(a) < layout.prefix(b) { a_number < b_number }

  if b_number <= a_number {
    shifting_keeps_order(b_number - layout.lowest, a_number - layout.lowest, layout.shift)
    keys_order_prefixes(layout, layout.spread(b_number), layout.spread(a_number))
  }
}

proof fn shifting_keeps_order(a: u64, b: u64, shift: Int) {
  require 0 <= shift < 64, a <= b <= max_number >> shift
  claim (a <<% shift) <= (b <<% shift) by { cases shift }
}

pub proof fn tie_breakers_order_numbers(
  layout: KeyLayout,
  a: u64,
  b: u64,
  a_number: u64,
  b_number: u64,
) {
  require layout.is_key_for(a, a_number), layout.is_key_for(b, b_number)
  require layout.prefix(a) == layout.prefix(b)
  claim if layout.tie_breaker_for(a, a_number) <= layout.tie_breaker_for(b, b_number) {
    a_number <= b_number
  }

  prefixes_keep_high_half(
    a_number - layout.lowest,
    b_number - layout.lowest,
    layout.shift,
    layout.position_mask,
  )
  low_halves_give_order(
    a_number - layout.lowest,
    b_number - layout.lowest,
    a & layout.position_mask,
    b & layout.position_mask,
  )
}

proof fn prefixes_keep_high_half(a: u64, b: u64, shift: Int, mask: u64) {
  require 0 <= shift < 64, max(a, b) <= max_number >> shift, mask < 1 << 32
  require (a <<% shift) & ~mask == (b <<% shift) & ~mask
  claim a >> 32 == b >> 32 by bits
}

proof fn low_halves_give_order(a: u64, b: u64, a_position: u64, b_position: u64) {
  require a >> 32 == b >> 32, a_position < 1 << 32, b_position < 1 << 32
  claim if (a <<% 32) | a_position <= (b <<% 32) | b_position { a <= b } by bits
}
