// Rolls an update out to 200,000 made-up phones in five stages. One model fails too often, and is
// paused after the first stage and held from then on.

import random { Rng }
import rollout { Decision, FailureLimit, Fleet, Hours, Model, Outcome, Phone, Plan, Report, decide }

const faulty_model: Model = 3

fn main() {
  var rng = random.new(1)
  var phones = List.filled_by(200_000, i => made_up_phone(u64(i), edit rng))
  var reports = List<Report>(), held = List<Model>()
  var plan = Plan {
    version: 42,
    seed: 2027,
    share: 0,
    min_battery: 30,
    min_free_mb: 2000,
    hours: Hours { first: 20, last: 5 },
    failure_limit: FailureLimit { min_failures: 10, max_rate: 500 },
  }

  Console.print("share" + Outcome.all.map(outcome => cell(outcome, outcome.name)).join(""))
  for percent in [1, 5, 25, 50, 100] {
    plan.share = percent * 100
    fleet = Fleet(phones)
    decision = decide(fleet, plan, reports, held)
    held = decision.pauses.map(pause => pause.model)
    print_stage(percent, decision)

    // A made-up phone's number is its position in the list.
    for number in decision.to_update() {
      reports.push(install(edit phones[Int(number)], plan.version, edit rng))
    }

    for edit phone in phones { phone.local_hour = (phone.local_hour + 10) % 24 }
  }

  fleet = Fleet(phones)
  for pause in decide(fleet, plan, reports, held).pauses {
    installs = pause.successes + pause.failures
    Console.print("Model {pause.model} is paused: {pause.failures} of {installs} installs failed.")
  }
}

fn made_up_phone(number: u64, edit rng: Rng) -> Phone {
  Phone {
    number,
    model: u16(rng.below(8)),
    version: 41,
    battery: u8(10 + rng.below(91)),
    free_mb: u32(rng.below(32_000)),
    local_hour: u8(rng.below(24)),
  }
}

fn install(edit phone: Phone, version: u32, edit rng: Rng) -> Report {
  if rng.chance(if phone.model == faulty_model { 0.3 } else { 0.01 }) {
    return Report { model: phone.model, successes: 0, failures: 1 }
  }

  phone.version = version
  Report { model: phone.model, successes: 1, failures: 0 }
}

fn print_stage(percent: Int, decision: Decision) {
  counts =
    Outcome.all.map(outcome => cell(outcome, decision.phones_with(outcome).size.with_commas()))
  Console.print("{percent}%".pad_start(5) + counts.join(""))
}

fn cell(column: Outcome, text: Str) -> Text { text.pad_start(column.name.size + 2) }
