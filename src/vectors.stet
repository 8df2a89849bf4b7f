// The vector code, which decides many phones at a time.

import masks
import cpu/simd
import cpu/simd512
import ./fleet { Fleet }
import ./line
import ./pauses { Model, Pause }
import ./plan { Outcome, Plan, outcome_for }

// A bit for each model. Its words are 32 bits because that's what a gather instruction reads.
type ModelSet { words: [u32; 2048] = [0; 2048] }

fn ModelSet.of(pauses: [Pause]) -> ModelSet {
  claim every model: Model {
    result.has(model) == pauses.any(pause => pause.model == model)
  }

  var set = ModelSet {}
  for pause in pauses { set.add(pause.model) }

  set
}

fn ModelSet.add(edit self, model: Model) {
  claim every other: Model { @has(other) == (other == model or (old self).has(other)) }

  @words[model >> 5] |= u32(1) << (model & 31)
}

inline fn ModelSet.has(self, model: Model) -> Bool {
  wide = u32(model)
  (@words[wide >> 5] >> (wide & 31)) & 1 != 0
}

// Returns an outcome for each of the fleet's rows.
pub simd fn outcomes(fleet: Fleet, plan: Plan, pauses: [Pause]) -> List<Outcome> {
  claim result.size == fleet.size()
  claim every row, outcome in result {
    is_paused = pauses.any(pause => pause.model == fleet.models[row])
    outcome == outcome_for(fleet.phone(row), plan, is_paused)
  }

  simd.enable_gathers()
  simd512.enable()

  paused = ModelSet.of(pauses)
  cutoff = line.cutoff(plan.share)

  // Counting from the first hour, in bytes that wrap, leaves no special case for midnight.
  hours_span = u8(plan.hours.last) -% plan.hours.first

  var found = List.filled(fleet.numbers.size, Outcome.update)
  for row in 0..fleet.numbers.size {
    // Every test runs, and later ones override earlier ones. This is a byte because the compiler
    // doesn't vectorize the same steps on an Outcome.
    var code = u8(6)
    code = if u8(fleet.local_hours[row]) -% plan.hours.first > hours_span { 5 } else { code }
    code = if fleet.free_mbs[row] < plan.min_free_mb { 4 } else { code }
    code = if fleet.batteries[row] < plan.min_battery { 3 } else { code }
    code = if line.ticket(fleet.numbers[row], plan.seed) >= cutoff { 2 } else { code }
    code = if paused.has(fleet.models[row]) { 1 } else { code }
    code = if fleet.versions[row] >= plan.version { 0 } else { code }
    found[row] = to_outcome(code)
  }

  found
}

// Indexing `Outcome.all` instead would keep the loop from being vectorized.
inline fn to_outcome(code: u8) -> Outcome {
  match code {
    0 => :up_to_date
    1 => :model_paused
    2 => :not_included
    3 => :low_battery
    4 => :low_storage
    5 => :outside_hours
    else => :update
  }
}

// Returns the numbers whose outcome is the wanted one. Visiting a mask's set bits avoids a branch
// for each phone, which the scramble would make impossible to predict.
pub simd fn select(numbers: [u64], found: [Outcome], wanted: Outcome) -> List<u64> {
  require numbers.size == found.size

  claim result == selected_before(found.size, numbers, found, wanted)

  var selected = List<u64>(), start: Size = 0
  while start + 64 <= found.size {
    invariant selected == selected_before(start, numbers, found, wanted)

    spec var done = 0
    var matches = masks.bitmask_x64(lane => found[start + lane] == wanted)
    while matches != 0 {
      invariant 0 <= done <= 64
        and selected == selected_before(start + done, numbers, found, wanted)
      invariant every lane in 0..64 {
        has_bit(matches, lane) == (lane >= done and found[start + lane] == wanted)
      }

      first = masks.first_set_bit(matches)
      proof skip_unwanted(start + done, start + first, numbers, found, wanted)
      spec done = first + 1
      selected.push(numbers[start + first])
      matches = masks.clear_first_set_bit(matches)
    }

    proof skip_unwanted(start + done, start + 64, numbers, found, wanted)
    start += 64
  }

  for row in start..found.size {
    invariant selected == selected_before(row, numbers, found, wanted)

    if found[row] == wanted { selected.push(numbers[row]) }
  }

  selected
}

// What a plain loop would have selected from the rows before `end`.
pub spec fn selected_before(end: Int, numbers: [u64], found: [Outcome], wanted: Outcome) -> [u64] {
  claim if 0 <= end <= found.size and numbers.size == found.size {
    result.size == found[..end].count(each => each == wanted)
  }

  if end <= 0 or end > numbers.size or end > found.size { return [] }
  earlier = selected_before(end - 1, numbers, found, wanted)
  if found[end - 1] == wanted { earlier + [numbers[end - 1]] } else { earlier }
}

proof fn skip_unwanted(from: Int, to: Int, numbers: [u64], found: [Outcome], wanted: Outcome) {
  require 0 <= from <= to <= found.size, numbers.size == found.size
  require every row in from..to { found[row] != wanted }
  claim selected_before(to, numbers, found, wanted) == selected_before(from, numbers, found, wanted)

  if from < to { skip_unwanted(from, to - 1, numbers, found, wanted) }
}
