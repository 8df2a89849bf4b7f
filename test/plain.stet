// The plain version, which decides one phone at a time. It uses the package's types and none of its
// code, so that a slip in one can't change both.

import rollout { Hours, Model, Outcome, Phone, Plan, Report }

// The distinct entries, in order of number.
pub fn rows(phones: [Phone]) -> List<Phone> {
  var sorted = phones.sorted_by(phone => phone.number)
  sorted.dedup()
  sorted
}

pub fn lowest_conflict(sorted: [Phone]) -> u64? {
  for i in 1..sorted.size {
    if sorted[i - 1].number == sorted[i].number { return sorted[i].number }
  }

  none
}

pub fn outcomes(
  phones: [Phone],
  plan: Plan,
  reports: [Report],
  held: [Model] = [],
) -> List<Outcome> {
  paused = paused_models(plan, reports, held)
  phones.map(phone => outcome(phone, plan, paused))
}

pub fn paused_models(plan: Plan, reports: [Report], held: [Model] = []) -> Set<Model> {
  var paused = Set.of(held)
  for model, own in reports.group_by(report => report.model) {
    failures = own.sum(report => Int(report.failures))
    installs = failures + own.sum(report => Int(report.successes))
    limit = plan.failure_limit
    if failures >= limit.min_failures and failures * 10_000 > installs * limit.max_rate {
      paused.add(model)
    }

    if limit.ceiling is some(ceiling) and failures >= ceiling and failures != 0 {
      paused.add(model)
    }
  }

  paused
}

fn outcome(phone: Phone, plan: Plan, paused: Set<Model>) -> Outcome {
  if phone.version >= plan.version { return :up_to_date }
  if paused.has(phone.model) { return :model_paused }
  if place(phone.number, plan.seed) >= plan.share { return :not_included }
  if phone.battery < plan.min_battery { return :low_battery }
  if phone.free_mb < plan.min_free_mb { return :low_storage }
  if not is_within(Int(phone.local_hour), plan.hours) { return :outside_hours }
  :update
}

fn is_within(hour: Int, hours: Hours) -> Bool {
  var now = Int(hours.first)
  while now != hour and now != hours.last { now = (now + 1) % 24 }
  now == hour
}

fn place(number: u64, seed: u32) -> Int {
  low = u32(number % (1 << 32))
  high = u32(number / (1 << 32))
  scrambled = murmur(murmur(low ^ murmur(seed +% 0x9e37_79b9)) ^ high)
  Int(scrambled / 2) * 10_000 / (1 << 31)
}

fn murmur(word: u32) -> u32 {
  var h = word
  h ^= h >> 16
  h = h *% 0x85eb_ca6b
  h ^= h >> 13
  h = h *% 0xc2b2_ae35
  h ^ (h >> 16)
}
