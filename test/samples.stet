// Random inputs whose values are close enough together to tie, and include each type's extremes.

import random { Rng }
import rollout {
  AttemptLog, AttemptState, FailureLimit, Hours, LogEntry, Model, Outcome, Phone, Plan, Report,
}

const unlisted_in_log = 3

pub const no_log = AttemptLog { entries: [], now: 0, timeout: 0, wait: 0, limit: 0 }

// The numbers are all different, and in order.
pub fn phones(edit rng: Rng, count: Size) -> List<Phone> {
  gap = u64.max_value() / u64(count + 1)
  List.filled_by(count, i => Phone {
    number: u64(i) * gap + rng.next() % gap,
    model: model(edit rng),
    version: edgy(edit rng),
    battery: u8(rng.below(101)),
    free_mb: edgy(edit rng),
    local_hour: u8(rng.below(24)),
  })
}

// About `count` phones with IMEIs, which are all different and in order. There are 40 models, and
// the commonest has 40 times as many phones as the rarest.
pub fn company_phones(edit rng: Rng, count: Size) -> List<Phone> {
  var made = List<Phone>()
  weights = List.filled_by(40, rank => 1_000_000 / (rank + 1))
  for rank, weight in weights {
    prefix = [35, 35, 35, 86, 86, 99][rng.below(6)] * 1_000_000 + rng.below(25_000) * 40 + rank
    wanted = count * weight / weights.sum()
    var serials = Set<Int>()
    while serials.size < wanted { serials.add(rng.below(1_000_000)) }
    for serial in serials {
      made.push(Phone {
        number: u64((prefix * 1_000_000 + serial) * 10 + rng.below(10)),
        model: u16(rank),
        version: u32(39 + rng.below(3)),
        battery: u8(rng.below(101)),
        free_mb: u32(rng.below(32_000)),
        local_hour: u8(rng.below(24)),
      })
    }
  }

  made.sorted_by(phone => phone.number)
}

// Ways to number phones, which put the bits that tell them apart in different places.
pub type Numbering = anywhere | dense | two_runs | around_top_bit | one_outlier | imei | few

// A list as a caller might give it: in any order, with repeats, and sometimes with conflicts.
pub fn listing(edit rng: Rng, numbering: Numbering, count: Size) -> List<Phone> {
  var listed = List.filled_by(count, i => phone_numbered(match numbering {
    :anywhere => rng.next()
    :dense => u64(rng.below(2 * count))
    :two_runs => if i % 2 == 0 { u64(i) } else { u64.max_value() - u64(i / 2) }
    :around_top_bit => (1 << 63) - u64(count / 2) + u64(i)
    :one_outlier => if i == 1 { u64(1) << (20 + rng.below(44)) } else { u64(i) }
    :imei => u64([35_000_001, 35_000_002, 86_123_456][i % 3] * 10_000_000 + rng.below(10_000_000))
    :few => u64(rng.below(3))
  }))

  listed.append(rng.sample(listed, min(count, rng.below(5))))
  if rng.chance(0.3) { listed = with_conflicts(edit rng, listed, min(count, 3)) }

  match rng.below(5) {
    0 => listed.sort_by(phone => phone.number)
    1 => listed.sort_by(phone => ~phone.number)
    else => rng.shuffle(edit listed)
  }

  listed
}

fn phone_numbered(number: u64) -> Phone {
  var rng = random.new(u32.wrap(number ^ (number >> 32)))
  Phone { ..phones(edit rng, 1)[0], number }
}

// The list, and then an entry that disagrees with each of `count` of its entries.
pub fn with_conflicts(edit rng: Rng, listed: [Phone], count: Size) -> List<Phone> {
  listed + rng.sample(listed, count).map(phone => altered(edit rng, phone))
}

// The same phone with one reading changed.
fn altered(edit rng: Rng, phone: Phone) -> Phone {
  match rng.below(5) {
    0 => Phone { ..phone, model: phone.model ^ 1 }
    1 => Phone { ..phone, version: phone.version ^ 1 }
    2 => Phone { ..phone, battery: (phone.battery + 1) % 101 }
    3 => Phone { ..phone, free_mb: phone.free_mb ^ 1 }
    else => Phone { ..phone, local_hour: (phone.local_hour + 1) % 24 }
  }
}

pub fn plan(edit rng: Rng) -> Plan {
  Plan {
    version: edgy(edit rng),
    seed: u32.wrap(rng.next()),
    share: [0, 10_000, rng.below(10_001), rng.below(10_001), rng.below(10_001)][rng.below(5)],
    min_battery: u8(rng.below(101)),
    min_free_mb: edgy(edit rng),
    hours: Hours { first: u8(rng.below(24)), last: u8(rng.below(24)) },
    failure_limit: FailureLimit {
      min_failures: u32(rng.below(5)),
      max_rate: 500 * rng.below(11),
      ceiling: if rng.chance(0.5) { u32(rng.below(12)) } else { none },
    },
    fleet_limit: if rng.chance(0.3) { fleet_limit(edit rng) } else { none },
  }
}

// It's close to what the sample reports add up to.
fn fleet_limit(edit rng: Rng) -> FailureLimit {
  FailureLimit {
    min_failures: u32(rng.below(60)),
    max_rate: 500 * rng.below(21),
    ceiling: if rng.chance(0.5) { u32(rng.below(120)) } else { none },
  }
}

// From a cap of 0 to one that leaves room to spare, for a round that has these outcomes with none.
pub fn cap(edit rng: Rng, uncapped: [Outcome]) -> u32 {
  listed = uncapped.count(each => each is :conflicting_entries | :installing | :update)
  u32(rng.below(listed + unlisted_in_log + 2))
}

pub fn reports(edit rng: Rng) -> List<Report> {
  List.filled_by(rng.below(30), _ => Report {
    model: model(edit rng),
    successes: u32(rng.below(20)),
    failures: u32(rng.below(6)),
  })
}

// Half of these lists are empty. The others are in no order, and may have repeats.
pub fn held(edit rng: Rng) -> List<Model> {
  List.filled_by(if rng.chance(0.5) { 1 + rng.below(6) } else { 0 }, _ => model(edit rng))
}

// Entries in no order, for these phones and for some that aren't listed. A phone's entries often
// share a start, and sometimes name another model.
pub fn log_entries(edit rng: Rng, listed: [Phone], count: Size) -> List<LogEntry> {
  logged = rng.sample(listed, rng.below(listed.size + 1)) + phones(edit rng, unlisted_in_log)
  first_start = [u32(0), u32.max_value() - 7][rng.below(2)]
  List.filled_by(count, _ => {
    phone = logged[rng.below(logged.size)]
    LogEntry {
      number: phone.number,
      model: if rng.chance(0.1) { model(edit rng) } else { phone.model },
      start: if rng.chance(0.05) { edgy(edit rng) } else { first_start + u32(rng.below(8)) },
      state: [AttemptState.started, :started, :succeeded, :failed, :failed][rng.below(5)],
    }
  })
}

// Its time is usually close to the entries' starts.
pub fn log(edit rng: Rng, entries: [LogEntry]) -> AttemptLog {
  from entries

  start = entries.first()?.start else 0
  AttemptLog {
    entries,
    now: start.saturating_add(small(edit rng)),
    timeout: small(edit rng),
    wait: small(edit rng),
    limit: small(edit rng),
  }
}

fn small(edit rng: Rng) -> u32 {
  if rng.chance(0.1) { edgy(edit rng) } else { u32(rng.below(6)) }
}

fn model(edit rng: Rng) -> Model {
  [u16(0), 30, 32_766, 65_532][rng.below(4)] + u16(rng.below(4))
}

// Vector comparisons are signed, so a mistake would show around 2^31.
fn edgy(edit rng: Rng) -> u32 {
  [u32(0), (1 << 31) - 2, u32.max_value() - 3][rng.below(3)] + u32(rng.below(4))
}
