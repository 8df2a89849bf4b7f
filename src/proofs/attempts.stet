// Why one pass over the attempts gives what the rules say of the log's entries.

part of attempts

// A list with no repeated key has as many items as the set of its keys.
pub proof fn distinct_keys_give_size<T: Exact, K: Key>(
  items: [T],
  key: fn(T) -> K,
  keys: SpecSet<K>,
) {
  require items.all_distinct(key), every item in items { keys.has(key(item)) }
  require every each in keys.keys() {
    any item in items { key(item) == each }
  }

  claim keys.size() == items.size

  pigeonhole(items, key, keys.keys())
  pigeonhole(keys.keys(), each => each, items.map(key))
}

// `attempts` has each logged attempt once, as it stands now.
spec fn AttemptLog.has_attempts(self, attempts: [Attempt]) -> Bool {
  attempts.all_distinct(attempt => (attempt.number, attempt.start))
    and (every attempt in attempts { @state_of(attempt.number, attempt.start) == attempt.state })
    and every entry in @entries {
      any attempt in attempts {
        attempt.number == entry.number and attempt.start == entry.start
      }
    }
}

spec fn History.sums_up(self, number: u64, attempts: [Attempt]) -> Bool {
  @has_succeeded == attempts.any(each => each.number == number and each.state == :succeeded)
    and @is_installing == attempts.any(each => each.number == number and each.state == :started)
    and @failures == attempts.count(each => each.number == number and each.state == :failed)
    and attempts.all(each => each.number != number or each.start <= @latest_start)
    and (self == History {}
      or attempts.any(each => each.number == number and each.start == @latest_start))
}

pub spec fn History.is_of(self, number: u64, log: AttemptLog) -> Bool {
  @has_succeeded == log.has_attempt(number, :succeeded)
    and @is_installing == log.has_attempt(number, :started)
    and (@failures > 0) == log.has_attempt(number, :failed)
    and @failures == log.failed_starts(number).size()
    and @is_waiting(log.now, log.wait) == log.is_within_delay(number)
}

internal spec fn AttemptLog.has_histories(self, histories: Map<u64, History>) -> Bool {
  (every entry in @entries { histories.has(entry.number) })
    and every number: u64 { (histories.get(number) else History {}).is_of(number, self) }
}

proof fn attempts_give_failures(log: AttemptLog, attempts: [Attempt], number: u64) {
  require log.has_attempts(attempts)
  claim log.failed_starts(number).size()
    == attempts.count(each => each.number == number and each.state == :failed)

  spec failed = attempts.filter(each => each.number == number and each.state == :failed)
  distinct_keys_give_size(failed, each => each.start, log.failed_starts(number))
}

proof fn attempts_give_history(
  log: AttemptLog,
  attempts: [Attempt],
  number: u64,
  history: History,
) {
  require log.has_attempts(attempts), history.sums_up(number, attempts)
  claim history.is_of(number, log)

  attempts_give_failures(log, attempts, number)
}
