// Why counting the phones at each place fills the room exactly, and why the cap's rule leaves only
// one answer.

part of queue

spec fn count_at(place: Int, standings: [Standing]) -> Int {
  standings.count(each => each == place)
}

spec fn count_ahead_of(place: Int, standings: [Standing]) -> Int {
  standings.count(each => each < place)
}

proof fn each_ready_phone_has_a_place(outcomes: [Outcome], standings: [Standing]) {
  require outcomes.size == standings.size
  require every row, outcome in outcomes { (outcome == :update) == (standings[row] < not_ready) }
  claim count_ahead_of(not_ready, standings) == tally(:update, outcomes)

  last = outcomes.size - 1
  if last >= 0 {
    each_ready_phone_has_a_place(outcomes[..last], standings[..last])
  }
}

pub proof fn ready_phones_are_updated_or_queued(outcomes: [Outcome], uncapped: [Outcome]) {
  require outcomes.size == uncapped.size
  require every row, outcome in outcomes { without_cap(outcome) == uncapped[row] }
  claim tally(:update, outcomes) + tally(:queued, outcomes) == tally(:update, uncapped)

  last = outcomes.size - 1
  if last >= 0 {
    ready_phones_are_updated_or_queued(outcomes[..last], uncapped[..last])
  }
}

proof fn more_rows_give_greater_tally(wanted: Outcome, fewer: [Outcome], more: [Outcome]) {
  require fewer.size == more.size
  require every row, outcome in fewer { outcome != wanted or more[row] == wanted }
  claim tally(wanted, fewer) <= tally(wanted, more)
  claim every row, outcome in fewer {
    if outcome != wanted and more[row] == wanted { tally(wanted, fewer) < tally(wanted, more) }
  }

  last = fewer.size - 1
  if last >= 0 {
    more_rows_give_greater_tally(wanted, fewer[..last], more[..last])
  }
}

// The two rounds have the same phones ready at places below `share`.
pub spec fn agree_below(share: Int, a: [Outcome], b: [Outcome], numbers: [u64], seed: u32) -> Bool {
  a.size == numbers.size and b.size == numbers.size and every row, number in numbers {
    place_in_line(number, seed) >= share or without_cap(a[row]) == without_cap(b[row])
  }
}

// A phone's turn doesn't depend on who's ready at later places.
pub proof fn later_places_make_no_difference(
  share: Int,
  a: [Outcome],
  b: [Outcome],
  numbers: [u64],
  seed: u32,
  room: Int?,
) {
  require follows_cap(a, numbers, seed, room), follows_cap(b, numbers, seed, room)
  require agree_below(share, a, b, numbers, seed)
  claim every row, number in numbers {
    if place_in_line(number, seed) < share { a[row] == b[row] }
  } by {
    keeps_its_turn(row, share, a, b, numbers, seed, room)
    keeps_its_turn(row, share, b, a, numbers, seed, room)
  }
}

proof fn keeps_its_turn(
  row: Int,
  share: Int,
  a: [Outcome],
  b: [Outcome],
  numbers: [u64],
  seed: u32,
  room: Int?,
) {
  require follows_cap(a, numbers, seed, room), follows_cap(b, numbers, seed, room)
  require agree_below(share, a, b, numbers, seed)
  require 0 <= row < numbers.size, place_in_line(numbers[row], seed) < share
  claim a[row] != :update or b[row] != :queued

  // Otherwise `b` would fill the room with phones that are ahead of it, which `a` updates too.
  if a[row] == :update and b[row] == :queued { more_rows_give_greater_tally(:update, b, a) }
}
