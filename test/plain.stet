// The plain version, which decides one phone at a time. It uses the package's types and none of its
// code, so that a slip in one can't change both.

import rollout {
  AttemptLog, FailureLimit, Hours, LogEntry, Model, Outcome, Pause, Phone, Plan, Report,
}

// All that's listed for one number. If its entries disagree, it has no readings.
pub data Row { phone: Phone, has_conflict: Bool }

// How many of one number's attempts stand each way now.
data Attempts { open: Int = 0, succeeded: Int = 0, failed: Int = 0, latest_start: Int = 0 }

const no_log = AttemptLog { entries: [], now: 0, timeout: 0, wait: 0, limit: 0 }

// A row for each listed number, in order of number.
pub fn rows(phones: [Phone]) -> List<Row> {
  var found = List<Row>()
  sorted = phones.sorted_by(phone => phone.number)
  for entries in sorted.chunks_by(phone => phone.number) {
    has_conflict = entries.any(entry => entry != entries[0])
    found.push(Row {
      phone: if has_conflict { blank(entries[0].number) } else { entries[0] },
      has_conflict,
    })
  }

  found
}

fn blank(number: u64) -> Phone {
  Phone { number, model: 0, version: 0, battery: 0, free_mb: 0, local_hour: 0 }
}

pub fn outcomes(
  rows: [Row],
  plan: Plan,
  reports: [Report],
  held: [Model] = [],
  log: AttemptLog = no_log,
) -> List<Outcome> {
  all_reports = reports + logged_reports(log)
  paused = paused_models(plan, all_reports, held)
  is_stopped = is_rollout_paused(plan, all_reports)
  by_number = log.entries.group_by(entry => entry.number)
  var found = rows.map(row => {
    tried = by_number.get(row.phone.number).map(own => attempts(own, log)) else Attempts {}
    outcome(row, plan, paused, is_stopped, tried, log)
  })

  cap = plan.cap else return found
  var listed = Map<u64, Outcome>()
  for at, row in rows { listed[row.phone.number] = found[at] }

  var busy = by_number.count((number, own) => {
    tried = attempts(own, log)
    tried.open > 0 and tried.succeeded == 0 and listed.get(number) != :up_to_date
  })

  var line = List.filled_by(rows.size, row => row)
  line.sort_by(row => (place(rows[row].phone.number, plan.seed), rows[row].phone.number))
  for row in line {
    if found[row] != :update { continue }
    if busy < cap { busy += 1 } else { found[row] = :queued }
  }

  found
}

// A report for each logged number, under each model that its entries name.
pub fn logged_reports(log: AttemptLog) -> List<Report> {
  var reports = List<Report>()
  for _, own in log.entries.group_by(entry => entry.number) {
    tried = attempts(own, log)
    failures = u32(tried.failed > 0)
    successes = u32(tried.failed == 0 and tried.succeeded > 0)
    for model, _ in own.group_by(entry => entry.model) {
      reports.push(Report { model, successes, failures })
    }
  }

  reports
}

// `own` is one number's entries.
fn attempts(own: [LogEntry], log: AttemptLog) -> Attempts {
  var tried = Attempts {}
  sorted = own.sorted_by(entry => entry.start)
  for attempt in sorted.chunks_by(entry => entry.start) {
    start = Int(attempt[0].start)
    tried.latest_start = start
    if attempt.any(entry => entry.state == :failed) {
      tried.failed += 1
    } else if attempt.any(entry => entry.state == :succeeded) {
      tried.succeeded += 1
    } else if log.now - start < log.timeout {
      tried.open += 1
    } else {
      tried.failed += 1
    }
  }

  tried
}

fn is_waiting(tried: Attempts, log: AttemptLog) -> Bool {
  var delay = Int(log.wait)
  for _ in 0..tried.failed {
    if log.now < tried.latest_start + max(delay, 1) { return true }
    delay *= 2
  }

  false
}

pub fn pauses(plan: Plan, reports: [Report], held: [Model], log: AttemptLog) -> List<Pause> {
  all_reports = reports + logged_reports(log)
  called_for = paused_models(plan, all_reports)
  paused_models(plan, all_reports, held).keys().sorted().map(model => {
    own = all_reports.filter(report => report.model == model)
    Pause {
      model,
      successes: own.sum(report => Int(report.successes)),
      failures: own.sum(report => Int(report.failures)),
      is_called_for: called_for.has(model),
    }
  })
}

pub fn paused_models(plan: Plan, reports: [Report], held: [Model] = []) -> Set<Model> {
  var paused = Set.of(held)
  for model, own in reports.group_by(report => report.model) {
    if is_too_many(own, plan.failure_limit) { paused.add(model) }
  }

  paused
}

pub fn is_rollout_paused(plan: Plan, reports: [Report]) -> Bool {
  plan.fleet_limit is some(limit) and is_too_many(reports, limit)
}

fn is_too_many(reports: [Report], limit: FailureLimit) -> Bool {
  failures = reports.sum(report => Int(report.failures))
  installs = failures + reports.sum(report => Int(report.successes))
  if failures >= limit.min_failures and failures * 10_000 > installs * limit.max_rate {
    return true
  }

  limit.ceiling is some(ceiling) and failures >= ceiling and failures != 0
}

fn outcome(
  row: Row,
  plan: Plan,
  paused: Set<Model>,
  is_stopped: Bool,
  tried: Attempts,
  log: AttemptLog,
) -> Outcome {
  phone = row.phone
  if row.has_conflict { return :conflicting_entries }
  if phone.version >= plan.version { return :up_to_date }
  if tried.succeeded > 0 { return :reported_installed }
  if tried.open > 0 { return :installing }
  if tried.failed >= log.limit and tried.failed != 0 { return :gave_up }
  if paused.has(phone.model) { return :model_paused }
  if is_stopped { return :rollout_paused }
  if place(phone.number, plan.seed) >= plan.share { return :not_included }
  if is_waiting(tried, log) { return :waiting_to_retry }
  if phone.battery < plan.min_battery { return :low_battery }
  if phone.free_mb < plan.min_free_mb { return :low_storage }
  if not is_within(Int(phone.local_hour), plan.hours) { return :outside_hours }
  :update
}

fn is_within(hour: Int, hours: Hours) -> Bool {
  var now = Int(hours.first)
  while now != hour and now != hours.last { now = (now + 1) % 24 }
  now == hour
}

fn place(number: u64, seed: u32) -> Int {
  low = u32(number % (1 << 32))
  high = u32(number / (1 << 32))
  scrambled = murmur(murmur(low ^ murmur(seed +% 0x9e37_79b9)) ^ high)
  Int(scrambled / 2) * 10_000 / (1 << 31)
}

fn murmur(word: u32) -> u32 {
  var h = word
  h ^= h >> 16
  h = h *% 0x85eb_ca6b
  h ^= h >> 13
  h = h *% 0xc2b2_ae35
  h ^ (h >> 16)
}
