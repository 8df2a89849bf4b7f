// These were worked out by a separate program. If one fails, rollouts under way would be
// reshuffled.
test "places never change" {
  expect place_in_line(0, seed: 0) == 3913
  expect place_in_line(1, seed: 0) == 9692
  expect place_in_line(1, seed: 1) == 7558
  expect place_in_line(15_550_100_123, seed: 2_027) == 7511
  expect place_in_line(490_154_203_237_518, seed: 2_027) == 8620
  expect place_in_line(18_446_744_073_709_551_615, seed: 4_294_967_295) == 9550
}

// Companies number their phones in runs, which a weak scramble would keep together.
test "numbers in a run are spread evenly along the line" {
  step = each(u64(1), 1000, 1 << 16, 1 << 32)
  var tenths = [0; 10]
  for i in 0..20_000 {
    tenths[place_in_line(15_550_000_000 + u64(i) * step, 7) / 1000] += 1
  }

  // Each should get 2,000, with a standard deviation of 42.
  for count in tenths { expect 1830 <= count <= 2170 }
}

test "the next seed puts other phones first" {
  seed = each(u32(0), 1, 2027)
  var first_in_both = 0
  for i in 0..20_000 {
    if place_in_line(u64(i), seed) < 1000 and place_in_line(u64(i), seed + 1) < 1000 {
      first_in_both += 1
    }
  }

  // A tenth of a tenth is 200, with a standard deviation of 14.
  expect 144 <= first_in_both <= 256
}

// Random phones almost never land on a cutoff, so a cutoff that was off by one wouldn't show there.
test "each cutoff is the first ticket of the first place that's left out" {
  for share in 0..=places {
    first_out = Int(cutoff(share))
    expect (first_out - 1) * places < share * (1 << 31) <= first_out * places
  }
}
