// The plain version, which decides one phone at a time. It uses the package's types and none of its
// code, so that a slip in one can't change both.

import rollout { Hours, Model, Outcome, Phone, Plan, Report }

// All that's listed for one number. If its entries disagree, it has no readings.
pub data Row { phone: Phone, has_conflict: Bool }

// A row for each listed number, in order of number.
pub fn rows(phones: [Phone]) -> List<Row> {
  var found = List<Row>()
  sorted = phones.sorted_by(phone => phone.number)
  for entries in sorted.chunks_by(phone => phone.number) {
    has_conflict = entries.any(entry => entry != entries[0])
    found.push(Row {
      phone: if has_conflict { blank(entries[0].number) } else { entries[0] },
      has_conflict,
    })
  }

  found
}

fn blank(number: u64) -> Phone {
  Phone { number, model: 0, version: 0, battery: 0, free_mb: 0, local_hour: 0 }
}

pub fn outcomes(rows: [Row], plan: Plan, reports: [Report], held: [Model] = []) -> List<Outcome> {
  paused = paused_models(plan, reports, held)
  rows.map(row => outcome(row, plan, paused))
}

pub fn paused_models(plan: Plan, reports: [Report], held: [Model] = []) -> Set<Model> {
  var paused = Set.of(held)
  for model, own in reports.group_by(report => report.model) {
    failures = own.sum(report => Int(report.failures))
    installs = failures + own.sum(report => Int(report.successes))
    limit = plan.failure_limit
    if failures >= limit.min_failures and failures * 10_000 > installs * limit.max_rate {
      paused.add(model)
    }

    if limit.ceiling is some(ceiling) and failures >= ceiling and failures != 0 {
      paused.add(model)
    }
  }

  paused
}

fn outcome(row: Row, plan: Plan, paused: Set<Model>) -> Outcome {
  phone = row.phone
  if row.has_conflict { return :conflicting_entries }
  if phone.version >= plan.version { return :up_to_date }
  if paused.has(phone.model) { return :model_paused }
  if place(phone.number, plan.seed) >= plan.share { return :not_included }
  if phone.battery < plan.min_battery { return :low_battery }
  if phone.free_mb < plan.min_free_mb { return :low_storage }
  if not is_within(Int(phone.local_hour), plan.hours) { return :outside_hours }
  :update
}

fn is_within(hour: Int, hours: Hours) -> Bool {
  var now = Int(hours.first)
  while now != hour and now != hours.last { now = (now + 1) % 24 }
  now == hour
}

fn place(number: u64, seed: u32) -> Int {
  low = u32(number % (1 << 32))
  high = u32(number / (1 << 32))
  scrambled = murmur(murmur(low ^ murmur(seed +% 0x9e37_79b9)) ^ high)
  Int(scrambled / 2) * 10_000 / (1 << 31)
}

fn murmur(word: u32) -> u32 {
  var h = word
  h ^= h >> 16
  h = h *% 0x85eb_ca6b
  h ^= h >> 13
  h = h *% 0xc2b2_ae35
  h ^ (h >> 16)
}
