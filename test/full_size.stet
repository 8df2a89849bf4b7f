// Compares the package with the plain version, on small fleets and on fleets of the real size.

import random
import rollout { Fleet, Outcome, decide }
import ./plain
import ./samples

data Mismatch { size: Size }

fn main() {
  var seen = Set<Outcome>()

  // The small sizes leave every possible remainder after the last whole vector.
  for size in 0..1000 { compare(size, edit seen) }
  for size in 200_000..200_020 { compare(size, edit seen) }
  if seen.size < Outcome.all.size { panic("the samples don't reach every outcome") }
}

fn compare(size: Size, edit seen: Set<Outcome>) {
  var rng = random.new(size)
  phones = samples.phones(edit rng, size)
  plan = samples.plan(edit rng)
  reports = samples.reports(edit rng)
  expected = plain.outcomes(phones, plan, reports)
  seen.extend(expected)

  var shuffled = copy phones
  rng.shuffle(edit shuffled)
  fleet = Fleet(shuffled)
  decided = decide(fleet, plan, reports)
  if decided.outcomes != expected { fail Mismatch { size } }

  for outcome in Outcome.all {
    var numbers = List<u64>()
    for row, phone in phones {
      if expected[row] == outcome { numbers.push(phone.number) }
    }

    if decided.phones_with(outcome) != numbers { fail Mismatch { size } }
  }
}
