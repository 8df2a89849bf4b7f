// Keeps a round within the plan's cap, by queuing the ready phones that it has no room for.
//
// They go in order of place in line, and then of number. Widening a rollout only adds phones at
// later places, so it can't take the turn of one that was already included.

part proofs/queue

import cpu/simd512
import ./line { Place, place_in_line, places }
import ./plan { Outcome }

// A ready phone's place in line, or else `not_ready`, which is behind every place.
type Standing = u16 where it <= not_ready
const not_ready = places

pub spec fn without_cap(outcome: Outcome) -> Outcome {
  if outcome == :queued { :update } else { outcome }
}

spec fn tally(wanted: Outcome, outcomes: [Outcome]) -> Int {
  outcomes.count(each => each == wanted)
}

// The rule for which of the ready phones are queued.
pub spec fn follows_cap(outcomes: [Outcome], numbers: [u64], seed: u32, room: Int?) -> Bool {
  most = room else return not outcomes.has(:queued)
  updates = tally(:update, outcomes)
  (if outcomes.has(:queued) { updates == most } else { updates <= most })
    and are_in_turn(outcomes, numbers, seed)
}

// Each phone that's updated goes before each one that's queued.
spec fn are_in_turn(outcomes: [Outcome], numbers: [u64], seed: u32) -> Bool {
  outcomes.size == numbers.size and every told, a in numbers {
    every queued, b in numbers {
      if outcomes[told] == :update and outcomes[queued] == :queued {
        place_in_line(a, seed) < place_in_line(b, seed)
          or (place_in_line(a, seed) == place_in_line(b, seed) and told < queued)
      }
    }
  }
}

// `outcomes` are as they'd be with no cap, and `numbers` are in order.
pub fn apply_cap(edit outcomes: [Outcome], numbers: [u64], seed: u32, room: Size) {
  require outcomes.size == numbers.size
  proved require not outcomes.has(:queued)
  claim every row, outcome in outcomes { without_cap(outcome) == (old outcomes)[row] }
  claim follows_cap(outcomes, numbers, seed, room)

  if outcomes.count(each => each == :update) <= room { return }

  standings = find_standings(outcomes, numbers, seed)
  proof each_ready_phone_has_a_place(outcomes, standings)
  (last_place, spare) = find_last_place(standings, room)
  var left = spare
  for row, standing in standings {
    invariant outcomes[row..] == (old outcomes)[row..]
    invariant every done in 0..row { without_cap(outcomes[done]) == (old outcomes)[done] }
    invariant left == max(spare - count_at(last_place, standings[..row]), 0)
    invariant tally(:update, outcomes[..row])
      == count_ahead_of(last_place, standings[..row]) + spare - left
    invariant every done in 0..row { outcomes[done] != :update or standings[done] <= last_place }
    invariant every done in 0..row { outcomes[done] != :queued or standings[done] >= last_place }
    invariant every done in 0..row {
      if outcomes[done] == :queued and standings[done] == last_place {
        left == 0 and every later in done..row {
          outcomes[later] != :update or standings[later] < last_place
        }
      }
    }

    if standing == last_place and left > 0 {
      left -= 1
    } else {
      outcomes[row] = if last_place <= standing < not_ready { :queued } else { outcomes[row] }
    }
  }
}

simd fn find_standings(outcomes: [Outcome], numbers: [u64], seed: u32) -> List<Standing> {
  require outcomes.size == numbers.size
  claim result.size == numbers.size
  claim every row, number in numbers {
    result[row] == if outcomes[row] == :update { place_in_line(number, seed) } else { not_ready }
  }

  simd512.enable()

  var standings = List<Standing>.filled(numbers.size, 0)
  for row, number in numbers {
    place = u16(place_in_line(number, seed))
    standings[row] = if outcomes[row] == :update { place } else { not_ready }
  }

  standings
}

// Returns the first place whose ready phones don't all fit, and the room that's left for them.
fn find_last_place(standings: [Standing], room: Size) -> (Standing, Size) {
  claim if room < count_ahead_of(not_ready, standings) {
    result.0 < not_ready
      and result.1 == room - count_ahead_of(result.0, standings)
      and result.1 < count_at(result.0, standings)
  }

  var counts = List<Size>.filled(not_ready + 1, 0)
  for row, standing in standings {
    invariant every place, count in counts { count == count_at(place, standings[..row]) }

    counts[standing] += 1
  }

  var left = room
  for place in 0..places {
    if counts[place] > left { return (u16(place), left) }
    left -= counts[place]
  }

  (not_ready, 0)
}
