// Times a whole round for 200,000 phones, with no log and with unsorted logs of 400,000 entries.

import random { Rng }
import rollout { AttemptLog, FailureLimit, Hours, LogEntry, Phone, Plan }
import extra/timing
import /test/samples
import ./round

const log_size = 400_000

const plan = Plan {
  version: 42,
  seed: 2027,
  share: 7500,
  min_battery: 30,
  min_free_mb: 2000,
  hours: Hours { first: 22, last: 4 },
  failure_limit: FailureLimit { min_failures: 10, max_rate: 500 },
}

fn main() {
  var rng = random.new(1)
  var phones = samples.company_phones(edit rng, log_size / 2)
  rng.shuffle(edit phones)

  failure = LogEntry { number: phones[0].number, model: phones[0].model, start: 0, state: :failed }
  var logs: List<(Text, List<LogEntry>)> = [
    ("no log", []),
    ("an attempt for each phone", phones.flat_map(phone => attempt(phone, edit rng))),
    ("one number, one entry repeated", List.filled(log_size, failure)),
    (
      "one number, all starts differ",
      List.filled_by(log_size, i => LogEntry { ..failure, start: u32(i) }),
    ),
    (
      "one number, under every model",
      List.filled_by(log_size, i => LogEntry { ..failure, start: u32(i), model: u16.wrap(i) }),
    ),
  ]
  for edit log in logs { rng.shuffle(edit log.1) }

  times = timing.inputs([u32(10_000)])
  timings = timing.run(timing.Options { time_per_case: 2s, rounds: 20 }, (edit bench) => {
    for (name, entries) in logs {
      bench.time(name, times, now => {
        round.run(phones, plan, log: AttemptLog { entries, now, timeout: 120, wait: 60, limit: 3 })
      })
    }
  })

  Console.print(timings.text())
}

fn attempt(phone: Phone, edit rng: Rng) -> List<LogEntry> {
  start = u32(rng.below(10_000))
  started = LogEntry { number: phone.number, model: phone.model, start, state: :started }
  [started, LogEntry { ..started, state: if rng.chance(0.01) { :failed } else { :succeeded } }]
}
