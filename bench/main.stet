// Times each stage on 200,000 phones, beside the plain version, and then some unusual lists.

import random
import rollout { FailureLimit, Fleet, Hours, Phone, Plan, decide }
import extra/timing
import /test/plain
import /test/samples { Numbering }
import ./round

fn main() {
  var rng = random.new(1)
  phones = samples.phones(edit rng, 200_000)
  reports = samples.reports(edit rng)
  fleet = Fleet(phones)
  rows = plain.rows(phones)
  var shuffled = copy phones
  rng.shuffle(edit shuffled)

  plans = timing.inputs(List.filled_by(4, i => plan_with_seed(u32(i))))
  timings = timing.run((edit bench) => {
    bench.time("plain", plans, plan => plain.outcomes(rows, plan, reports))
    bench.time("decide", plans, plan => decide(fleet, plan, reports).outcomes)
    bench.time("decide, to_update", plans, plan => decide(fleet, plan, reports).to_update())
    bench.time("Fleet, in order", plans, _ => Fleet(phones).size())
    bench.time("Fleet, shuffled", plans, _ => Fleet(shuffled).size())
  })

  Console.print(timings.comparison_text("plain"))

  lists = Numbering.all.map(numbering => without_conflicts(edit rng, numbering))
  unusual = timing.run((edit bench) => {
    for size in [5, 100, 5000] {
      bench.time("a round of {size}", plans, plan => round.run(shuffled[..size], plan, reports))
    }

    for i, numbering in Numbering.all {
      bench.time("Fleet, {numbering.name}", plans, _ => Fleet(lists[i]).size())
    }
  })

  Console.print(unusual.text())

  var repeated = phones + rng.sample(phones, 500)
  var conflicting = samples.with_conflicts(edit rng, phones, 500)
  rng.shuffle(edit repeated)
  rng.shuffle(edit conflicting)
  relisted = timing.run((edit bench) => {
    bench.time("a round, 500 repeats", plans, plan => round.run(repeated, plan, reports))
    bench.time("a round, 500 conflicts", plans, plan => round.run(conflicting, plan, reports))
  })

  Console.print(relisted.comparison_text("a round, 500 repeats"))
}

fn without_conflicts(edit rng: random.Rng, numbering: Numbering) -> List<Phone> {
  var listed = samples.listing(edit rng, numbering, 200_000)
  rng.shuffle(edit listed)
  listed.map(phone => Phone { ..listed[0], number: phone.number })
}

// Every outcome is common among the sample phones under this plan.
fn plan_with_seed(seed: u32) -> Plan {
  Plan {
    version: u32.max_value(),
    seed,
    share: 5000,
    min_battery: 30,
    min_free_mb: 2,
    hours: Hours { first: 20, last: 7 },
    failure_limit: FailureLimit { min_failures: 5, max_rate: 3000 },
  }
}
