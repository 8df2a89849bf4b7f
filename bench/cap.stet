// Times a whole round for 200,000 unsorted phones and no log, with and without a cap.

import random
import rollout { FailureLimit, Hours, Plan }
import extra/timing
import /test/samples
import ./round

const uncapped = Plan {
  version: 42,
  seed: 2027,
  share: 10_000,
  min_battery: 0,
  min_free_mb: 0,
  hours: Hours { first: 0, last: 23 },
  failure_limit: FailureLimit { min_failures: 10, max_rate: 500 },
}

fn main() {
  var rng = random.new(1)
  var phones = samples.company_phones(edit rng, 200_000)
  rng.shuffle(edit phones)

  for (title, share) in [("every phone", 10_000), ("half", 5000), ("one in twenty", 500)] {
    plans = timing.inputs([Plan { ..uncapped, share }])
    timings = timing.run(timing.Options { time_per_case: 1s, rounds: 20 }, (edit bench) => {
      bench.time("no cap", plans, plan => round.run(phones, plan))
      for cap in [u32(0), 5000, 50_000, u32.max_value()] {
        bench.time("a cap of {cap}", plans, plan => round.run(phones, Plan { ..plan, cap }))
      }
    })

    Console.print("Ready: {title}\n{timings.text()}")
  }
}
