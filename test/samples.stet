// Random inputs whose values are close enough together to tie, and include each type's extremes.

import random { Rng }
import rollout { FailureLimit, Hours, Model, Phone, Plan, Report }

// The numbers are all different, and in order.
pub fn phones(edit rng: Rng, count: Size) -> List<Phone> {
  gap = u64.max_value() / u64(count + 1)
  List.filled_by(count, i => Phone {
    number: u64(i) * gap + rng.next() % gap,
    model: model(edit rng),
    version: edgy(edit rng),
    battery: u8(rng.below(101)),
    free_mb: edgy(edit rng),
    local_hour: u8(rng.below(24)),
  })
}

pub fn plan(edit rng: Rng) -> Plan {
  Plan {
    version: edgy(edit rng),
    seed: u32.wrap(rng.next()),
    share: [0, 10_000, rng.below(10_001), rng.below(10_001), rng.below(10_001)][rng.below(5)],
    min_battery: u8(rng.below(101)),
    min_free_mb: edgy(edit rng),
    hours: Hours { first: u8(rng.below(24)), last: u8(rng.below(24)) },
    failure_limit: FailureLimit { min_failures: u32(rng.below(5)), max_rate: 500 * rng.below(11) },
  }
}

pub fn reports(edit rng: Rng) -> List<Report> {
  List.filled_by(rng.below(30), _ => Report {
    model: model(edit rng),
    successes: u32(rng.below(20)),
    failures: u32(rng.below(6)),
  })
}

fn model(edit rng: Rng) -> Model {
  [u16(0), 30, 32_766, 65_532][rng.below(4)] + u16(rng.below(4))
}

// Vector comparisons are signed, so a mistake would show around 2^31.
fn edgy(edit rng: Rng) -> u32 {
  [u32(0), (1 << 31) - 2, u32.max_value() - 3][rng.below(3)] + u32(rng.below(4))
}
