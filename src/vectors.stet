// The vector code, which decides many phones at a time.

import cpu/simd
import cpu/simd512
import ./attempts { no_log }
import ./fleet { Fleet, Model }
import ./line
import ./pause_rules { Pause }
import ./plan { Outcome, Plan, outcome_for }

// A bit for each model. Its words are 32 bits because that's what a gather instruction reads.
type ModelSet { words: [u32; 2048] = [0; 2048] }

fn ModelSet.of(pauses: [Pause]) -> ModelSet {
  claim every model: Model {
    result.has(model) == pauses.any(pause => pause.model == model)
  }

  var set = ModelSet {}
  for pause in pauses { set.add(pause.model) }

  set
}

fn ModelSet.add(edit self, model: Model) {
  claim every other: Model { @has(other) == (other == model or (old self).has(other)) }

  @words[model >> 5] |= u32(1) << (model & 31)
}

inline fn ModelSet.has(self, model: Model) -> Bool {
  wide = u32(model)
  (@words[wide >> 5] >> (wide & 31)) & 1 != 0
}

// Returns an outcome for each of the fleet's rows. Conflicts are few, so they're left to the
// caller, and so are the log and a pause of the whole rollout.
pub simd fn outcomes(fleet: Fleet, plan: Plan, pauses: [Pause]) -> List<Outcome> {
  claim result.size == fleet.size()
  claim every row, outcome in result {
    is_model_paused = pauses.any(pause => pause.model == fleet.models[row])
    outcome == outcome_for(
      fleet.phone(row),
      plan,
      is_model_paused,
      is_rollout_paused: false,
      has_conflict: false,
      log: no_log,
    )
  }

  simd.enable_gathers()
  simd512.enable()

  if pauses.is_empty() { return outcomes_by(fleet, plan, _ => false) }

  // A few comparisons cost less than looking each model up. Spare ones repeat the last pause,
  // and `|` joins them without a branch.
  if pauses.size <= 4 {
    last = pauses.size - 1
    (a, b) = (pauses[0].model, pauses[min(1, last)].model)
    (c, d) = (pauses[min(2, last)].model, pauses[last].model)
    return outcomes_by(fleet, plan, id => (id == a) | (id == b) | (id == c) | (id == d))
  }

  paused = ModelSet.of(pauses)
  outcomes_by(fleet, plan, model => paused.has(model))
}

// Don't add a test to this loop without timing it. One more, for the fleet's pause, kept it from
// being vectorized and made deciding six times as slow, so that pause is applied afterward. No test
// notices that. `stet build bench/hourly.stet -v` says "not vectorized", and the benchmark shows
// it.
inline fn outcomes_by(
  fleet: Fleet,
  plan: Plan,
  is_model_paused: pure fn(Model) -> Bool,
) -> List<Outcome> {
  cutoff = line.cutoff(plan.share)

  // Counting from the first hour, in bytes that wrap, leaves no special case for midnight.
  hours_span = u8(plan.hours.last) -% plan.hours.first

  var found = List.filled(fleet.numbers.size, Outcome.update)
  for row in 0..fleet.numbers.size {
    is_outside_hours = u8(fleet.local_hours[row]) -% plan.hours.first > hours_span
    is_left_out = line.ticket(fleet.numbers[row], plan.seed) >= cutoff

    // Every test runs, and later ones override earlier ones, so they're in Outcome's order
    // reversed.
    var code = to_code(:update)
    code = if is_outside_hours { to_code(:outside_hours) } else { code }
    code = if fleet.free_mbs[row] < plan.min_free_mb { to_code(:low_storage) } else { code }
    code = if fleet.batteries[row] < plan.min_battery { to_code(:low_battery) } else { code }
    code = if is_left_out { to_code(:not_included) } else { code }
    code = if is_model_paused(fleet.models[row]) { to_code(:model_paused) } else { code }
    code = if fleet.versions[row] >= plan.version { to_code(:up_to_date) } else { code }
    found[row] = to_outcome(code)
  }

  found
}

// The loop chooses among bytes, because the compiler doesn't vectorize the same steps on an
// Outcome. Codes only have to differ from each other. An outcome's position is just a handy one, so
// nothing here needs renumbering when an outcome is added.
inline fn to_code(outcome: Outcome) -> u8 { u8(Int(outcome)) }

// Each outcome that the loop gives needs a line here, or the claim on `outcomes` isn't proved.
// Indexing `Outcome.all` instead would keep the loop from being vectorized.
inline fn to_outcome(code: u8) -> Outcome {
  if code == to_code(:up_to_date) { return :up_to_date }
  if code == to_code(:model_paused) { return :model_paused }
  if code == to_code(:not_included) { return :not_included }
  if code == to_code(:low_battery) { return :low_battery }
  if code == to_code(:low_storage) { return :low_storage }
  if code == to_code(:outside_hours) { return :outside_hours }
  :update
}
