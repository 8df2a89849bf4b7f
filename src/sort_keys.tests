import random

// A lopsided split still gives the right fleet, so it would only show as lost speed.
test "a split gives each side about half of the keys" {
  var keys = List.filled_by(40_000, i => u64(350_000_000_000_000 + 977 * i))
  var rng = random.new(1)
  if each(true, false) { rng.shuffle(edit keys) } else { keys.reverse() }

  layout = make_keys(edit keys)
  middle = split(edit keys, layout)
  expect 16_000 <= middle <= 24_000
}
