import random

fn plain_select(numbers: [u64], found: [Outcome], wanted: Outcome) -> List<u64> {
  var selected = List<u64>()
  for row, outcome in found {
    if outcome == wanted { selected.push(numbers[row]) }
  }

  selected
}

fn expect_plain_answers(found: [Outcome]) {
  numbers = List.filled_by(found.size, row => u64(1000 + row))
  for wanted in Outcome.all {
    expect select(numbers, found, wanted) == plain_select(numbers, found, wanted)
  }
}

test "all the phones or none are selected, at the edges of a block" {
  expect_plain_answers(List.filled(each(0, 255, 256, 257, 512, 513), Outcome.update))
}

test "every pattern of eight outcomes is selected" {
  first = each(0..8) * 32
  expect_plain_answers(List.filled_by(256, row => {
    if ((first + row / 8) >> (row % 8)) & 1 == 1 { Outcome.update } else { Outcome.low_battery }
  }))
}

test "random outcomes are selected as a plain loop would" (seed: u32) {
  var rng = random.new(seed)
  expect_plain_answers(
    List.filled_by(rng.below(800), _ => Outcome.all[rng.below(1 + rng.below(Outcome.all.size))])
  )
}
