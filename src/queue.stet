// Keeps a round within the plan's cap, by queuing the ready phones that it has no room for.
//
// They go in order of place in line, and then of number. Widening a rollout only adds phones at
// later places, so it can't take the turn of one that was already included.

import cpu/simd512
import ./line { Place, place_in_line, places }
import ./plan { Outcome }

// A ready phone's place in line, or else `not_ready`, which is behind every place.
type Standing = u16 where it <= not_ready
const not_ready = places

// `outcomes` are as they'd be with no cap, and `numbers` are in order.
pub fn apply_cap(edit outcomes: [Outcome], numbers: [u64], seed: u32, cap: u32) {
  require outcomes.size == numbers.size

  room = max(cap - outcomes.count(each => each == :installing), 0)
  if outcomes.count(each => each == :update) <= room { return }

  standings = find_standings(outcomes, numbers, seed)
  (last_place, spare) = find_last_place(standings, room)
  var left = spare
  for row, standing in standings {
    if standing == last_place and left > 0 {
      left -= 1
    } else {
      outcomes[row] = if last_place <= standing < not_ready { :queued } else { outcomes[row] }
    }
  }
}

simd fn find_standings(outcomes: [Outcome], numbers: [u64], seed: u32) -> List<Standing> {
  require outcomes.size == numbers.size

  simd512.enable()

  var standings = List<Standing>.filled(numbers.size, 0)
  for row, number in numbers {
    place = u16(place_in_line(number, seed))
    standings[row] = if outcomes[row] == :update { place } else { not_ready }
  }

  standings
}

// Returns the first place whose ready phones don't all fit, and the room that's left for them.
fn find_last_place(standings: [Standing], room: Size) -> (Standing, Size) {
  var counts = List<Size>.filled(not_ready + 1, 0)
  for standing in standings { counts[standing] += 1 }

  var left = room
  for place in 0..places {
    if counts[place] > left { return (u16(place), left) }
    left -= counts[place]
  }

  (not_ready, 0)
}
