// Rolls an update out to 200,000 made-up phones in five stages. One model fails too often, and is
// paused after the first stage and held from then on. Each attempt is logged, so a phone that
// can't install is tried at most three times, and counts once. A cap keeps more than 5,000 from
// installing at once.

import random { Rng }
import rollout {
  AttemptLog, AttemptState, FailureLimit, Fleet, Hours, LogEntry, Model, Outcome, Phone, Plan,
  decide,
}

const faulty_model: Model = 3
const hours_per_stage = 10

// `counts` has the number of phones with each outcome.
type Stage { percent: Int, counts: List<Size> }

fn main() {
  var rng = random.new(1)
  var phones = List.filled_by(200_000, i => made_up_phone(u64(i), edit rng))
  var entries = List<LogEntry>(), held = List<Model>(), now: u32 = 0
  var plan = Plan {
    version: 42,
    seed: 2027,
    share: 0,
    min_battery: 30,
    min_free_mb: 2000,
    hours: Hours { first: 20, last: 5 },
    failure_limit: FailureLimit { min_failures: 10, max_rate: 500 },
    cap: 5000,
  }

  var stages = List<Stage>()
  for percent in [1, 5, 25, 50, 100] {
    plan.share = percent * 100
    fleet = Fleet(phones)
    decision = decide(fleet, plan, [], held, log_at(now, entries))
    held = decision.pauses.map(pause => pause.model)
    counts: List<Size> = Outcome.all.map(outcome => decision.phones_with(outcome).size)
    stages.push(Stage { percent, counts })

    // A made-up phone's number is its position in the list.
    for number in decision.to_update() {
      edit phone = phones[Int(number)]
      started = LogEntry { number, model: phone.model, start: now, state: :started }
      entries.push(started)
      if install(edit phone, plan.version, edit rng) is some(state) {
        entries.push(LogEntry { ..started, state })
      }
    }

    now += 60 * hours_per_stage
    for edit phone in phones { phone.local_hour = (phone.local_hour + hours_per_stage) % 24 }
  }

  print_stages(stages)

  fleet = Fleet(phones)
  for pause in decide(fleet, plan, [], held, log_at(now, entries)).pauses {
    tried = pause.successes + pause.failures
    Console.print("Model {pause.model} is paused: {pause.failures} of {tried} phones failed.")
  }
}

fn log_at(now: u32, entries: [LogEntry]) -> AttemptLog {
  AttemptLog { entries, now, timeout: 12 * 60, wait: 8 * 60, limit: 3 }
}

fn made_up_phone(number: u64, edit rng: Rng) -> Phone {
  Phone {
    number,
    model: u16(rng.below(8)),
    version: 41,
    battery: u8(10 + rng.below(91)),
    free_mb: u32(rng.below(32_000)),
    local_hour: u8(rng.below(24)),
  }
}

// Returns how the phone says that it ended, or none if it never says. One phone in 200 can't
// install at all.
fn install(edit phone: Phone, version: u32, edit rng: Rng) -> AttemptState? {
  if rng.chance(0.002) { return none }
  if phone.number % 200 == 0 { return :failed }
  if rng.chance(if phone.model == faulty_model { 0.3 } else { 0.01 }) { return :failed }

  phone.version = version
  :succeeded
}

fn print_stages(stages: [Stage]) {
  print_row("share", stages.map(stage => "{stage.percent}%"))
  for i, outcome in Outcome.all {
    print_row(outcome.name, stages.map(stage => stage.counts[i].with_commas()))
  }
}

fn print_row(title: Str, cells: [Text]) {
  Console.print(title.pad_end(20) + cells.map(cell => cell.pad_start(9)).join(""))
}
