// Times rollouts that are decided afresh every hour, from a new list of 200,000 phones. Only the
// package's calls are timed. The checksum covers every answer, so two builds can be compared.

import random { Rng }
import rollout { Decision, FailureLimit, Fleet, Hours, Model, Outcome, Phone, Plan, Report, decide }
import /test/samples

const rollouts = 10
const rounds = 72
const faulty_models: List<Model> = [3, 11]

table Stage | title: Str {
  fleet     | "Fleet"
  decide    | "decide"
  lists     | "the lists"
}

type Meter { spent: [Duration; 3] = [0s; 3], checksum: u64 = 0 }

fn main() {
  var meter = Meter {}, most_reports = 0
  for seed in 0..rollouts {
    most_reports = max(most_reports, roll_out(u32(seed), edit meter))
  }

  for stage in Stage.all { print_mean(stage.title, meter.spent[Int(stage)]) }
  print_mean("a round", meter.spent.sum())
  Console.print("up to {most_reports} reports, checksum {meter.checksum}")
}

fn print_mean(title: Str, total: Duration) {
  Console.print("{title.pad_end(12)} {total.micros() / (rollouts * rounds)} us")
}

// Returns the number of reports at the end.
fn roll_out(seed: u32, edit meter: Meter) -> Size {
  var rng = random.new(seed)
  var phones = samples.company_phones(edit rng, 200_000), reports = List<Report>()
  var listed = List<Phone>()
  for round in 0..rounds {
    for edit phone in phones {
      phone.battery = u8(5 + rng.below(96))
      phone.free_mb = u32(rng.below(32_000))
      phone.local_hour = (phone.local_hour + 1) % 24
    }

    listed.clear()
    for _ in 0..20 { listed.push(phones[rng.below(phones.size)]) }
    listed.extend(phones)
    rng.shuffle(edit listed)

    plan = Plan {
      version: 42,
      seed,
      share: 100 + 9900 * round / (rounds - 1),
      min_battery: 30,
      min_free_mb: 2000,
      hours: Hours { first: 22, last: 4 },
      failure_limit: FailureLimit { min_failures: 10, max_rate: 500 },
    }

    start = Clock.monotonic()
    fleet = Fleet(listed)
    built = meter.charge(:fleet, start)
    decision = decide(fleet, plan, reports)
    decided = meter.charge(:decide, built)
    lists = Outcome.all.map(outcome => decision.phones_with(outcome))
    _ = meter.charge(:lists, decided)

    for numbers in lists { meter.record(numbers) }
    for pause in decision.pauses {
      meter.record([u64(pause.model), u64(pause.successes), u64(pause.failures)])
    }

    reports.append(install(decision, plan, edit phones, edit rng))
  }

  reports.size
}

// `phones` are in order of number, as the decision's rows are. The reports are in no order.
fn install(decision: Decision, plan: Plan, edit phones: [Phone], edit rng: Rng) -> List<Report> {
  var reports = List<Report>()
  for row, outcome in decision.outcomes {
    if outcome != :update { continue }
    model = phones[row].model
    has_failed = rng.chance(if faulty_models.has(model) { 0.3 } else { 0.005 })
    if not has_failed { phones[row].version = plan.version }
    reports.push(Report { model, successes: u32(not has_failed), failures: u32(has_failed) })
  }

  rng.shuffle(edit reports)
  reports
}

// Returns the time at which the stage ended.
fn Meter.charge(edit self, stage: Stage, start: MonotonicTime) -> MonotonicTime {
  now = Clock.monotonic()
  @spent[Int(stage)] += now - start
  now
}

fn Meter.record(edit self, numbers: [u64]) {
  for number in numbers { @checksum = @checksum *% 31 +% number }
  @checksum = @checksum *% 31 +% u64(numbers.size)
}
