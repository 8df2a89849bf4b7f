// Random inputs whose values are close enough together to tie, and include each type's extremes.

import random { Rng }
import rollout { FailureLimit, Hours, Model, Phone, Plan, Report }

// The numbers are all different, and in order.
pub fn phones(edit rng: Rng, count: Size) -> List<Phone> {
  gap = u64.max_value() / u64(count + 1)
  List.filled_by(count, i => Phone {
    number: u64(i) * gap + rng.next() % gap,
    model: model(edit rng),
    version: edgy(edit rng),
    battery: u8(rng.below(101)),
    free_mb: edgy(edit rng),
    local_hour: u8(rng.below(24)),
  })
}

// About `count` phones with IMEIs, which are all different and in order. There are 40 models, and
// the commonest has 40 times as many phones as the rarest.
pub fn company_phones(edit rng: Rng, count: Size) -> List<Phone> {
  var made = List<Phone>()
  weights = List.filled_by(40, rank => 1_000_000 / (rank + 1))
  for rank, weight in weights {
    prefix = [35, 35, 35, 86, 86, 99][rng.below(6)] * 1_000_000 + rng.below(25_000) * 40 + rank
    wanted = count * weight / weights.sum()
    var serials = Set<Int>()
    while serials.size < wanted { serials.add(rng.below(1_000_000)) }
    for serial in serials {
      made.push(Phone {
        number: u64((prefix * 1_000_000 + serial) * 10 + rng.below(10)),
        model: u16(rank),
        version: u32(39 + rng.below(3)),
        battery: u8(rng.below(101)),
        free_mb: u32(rng.below(32_000)),
        local_hour: u8(rng.below(24)),
      })
    }
  }

  made.sorted_by(phone => phone.number)
}

pub fn plan(edit rng: Rng) -> Plan {
  Plan {
    version: edgy(edit rng),
    seed: u32.wrap(rng.next()),
    share: [0, 10_000, rng.below(10_001), rng.below(10_001), rng.below(10_001)][rng.below(5)],
    min_battery: u8(rng.below(101)),
    min_free_mb: edgy(edit rng),
    hours: Hours { first: u8(rng.below(24)), last: u8(rng.below(24)) },
    failure_limit: FailureLimit { min_failures: u32(rng.below(5)), max_rate: 500 * rng.below(11) },
  }
}

pub fn reports(edit rng: Rng) -> List<Report> {
  List.filled_by(rng.below(30), _ => Report {
    model: model(edit rng),
    successes: u32(rng.below(20)),
    failures: u32(rng.below(6)),
  })
}

fn model(edit rng: Rng) -> Model {
  [u16(0), 30, 32_766, 65_532][rng.below(4)] + u16(rng.below(4))
}

// Vector comparisons are signed, so a mistake would show around 2^31.
fn edgy(edit rng: Rng) -> u32 {
  [u32(0), (1 << 31) - 2, u32.max_value() - 3][rng.below(3)] + u32(rng.below(4))
}
