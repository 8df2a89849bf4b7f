// What the order of two keys says about their numbers. The sort's other proofs need no facts about
// bits but these.

part of sort_keys

proof fn keys_order_prefixes(layout: KeyLayout, a: u64, b: u64) {
  claim if a <= b { layout.prefix(a) <= layout.prefix(b) }
}

pub proof fn prefixes_order_numbers(
  layout: KeyLayout,
  a: u64,
  b: u64,
  a_number: u64,
  b_number: u64,
) {
  require layout.is_key_for(a, a_number), layout.is_key_for(b, b_number)
  claim if layout.prefix(a) < layout.prefix(b) { a_number < b_number }

  if b_number <= a_number {
    keys_order_prefixes(layout, layout.spread(b_number), layout.spread(a_number))
  }
}

pub proof fn tie_breakers_order_numbers(
  layout: KeyLayout,
  a: u64,
  b: u64,
  a_number: u64,
  b_number: u64,
) {
  require layout.is_key_for(a, a_number), layout.is_key_for(b, b_number)
  require layout.prefix(a) == layout.prefix(b)
  claim if layout.tie_breaker_for(a, a_number) <= layout.tie_breaker_for(b, b_number) {
    a_number <= b_number
  }

  prefixes_keep_high_half(
    a_number - layout.lowest,
    b_number - layout.lowest,
    layout.shift,
    layout.position_mask,
  )
}

proof fn prefixes_keep_high_half(a: u64, b: u64, shift: Int, mask: u64) {
  require 0 <= shift < 64, max(a, b) <= max_number >> shift, mask < 1 << 32
  require (a <<% shift) & ~mask == (b <<% shift) & ~mask
  claim a >> 32 == b >> 32 by bits
}
