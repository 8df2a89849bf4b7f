// Why one pass over the attempts gives what the rules say of the log's entries.

part of attempts

// `attempts` has each logged attempt once, as it stands now.
spec fn AttemptLog.has_attempts(self, attempts: [Attempt]) -> Bool {
  attempts.all_distinct(attempt => (attempt.number, attempt.start))
    and (every attempt in attempts { @state_of(attempt.number, attempt.start) == attempt.state })
    and every entry in @entries {
      any attempt in attempts {
        attempt.number == entry.number and attempt.start == entry.start
      }
    }
}

spec fn History.sums_up(self, number: u64, attempts: [Attempt]) -> Bool {
  @has_succeeded == attempts.any(each => each.number == number and each.state == :succeeded)
    and @is_installing == attempts.any(each => each.number == number and each.state == :started)
    and @failures == attempts.count(each => each.number == number and each.state == :failed)
    and attempts.all(each => each.number != number or each.start <= @latest_start)
    and (self == History {}
      or attempts.any(each => each.number == number and each.start == @latest_start))
}

spec fn History.is_within_delay(self, now: u32, wait: u32) -> Bool {
  @failures > 0 and now < @latest_start + delay_after(@failures, wait)
}

// This mustn't call ordinary code, such as `is_waiting`. The proofs would then assume that it
// returns, and a caller under `must not panic` couldn't be released.
pub spec fn History.is_of(self, number: u64, log: AttemptLog) -> Bool {
  @has_succeeded == log.has_attempt(number, :succeeded)
    and @is_installing == log.has_attempt(number, :started)
    and (@failures > 0) == log.has_attempt(number, :failed)
    and @failures == log.failed_starts(number).size()
    and @is_within_delay(log.now, log.wait) == log.is_within_delay(number)
}

internal spec fn AttemptLog.has_histories(self, histories: Map<u64, History>) -> Bool {
  (every entry in @entries { histories.has(entry.number) })
    and every number: u64 { (histories.get(number) else History {}).is_of(number, self) }
}

proof fn attempts_give_failures(log: AttemptLog, attempts: [Attempt], number: u64) {
  require log.has_attempts(attempts)
  claim log.failed_starts(number).size()
    == attempts.count(each => each.number == number and each.state == :failed)

  spec failed = attempts.filter(each => each.number == number and each.state == :failed)
  distinct_keys_give_size(failed, each => each.start, log.failed_starts(number))
}

proof fn attempts_give_history(
  log: AttemptLog,
  attempts: [Attempt],
  number: u64,
  history: History,
) {
  require log.has_attempts(attempts), history.sums_up(number, attempts)
  claim history.is_of(number, log)

  attempts_give_failures(log, attempts, number)
}

// They differ only in their entries' order and repeats.
pub spec fn are_same_log(log: AttemptLog, other: AttemptLog) -> Bool {
  (log.now, log.timeout, log.wait, log.limit) == (other.now, other.timeout, other.wait, other.limit)
    and (every entry in log.entries { other.entries.has(entry) })
    and every entry in other.entries { log.entries.has(entry) }
}

pub proof fn same_log_tries_alike(log: AttemptLog, other: AttemptLog) {
  require are_same_log(log, other)
  claim every number: u64 {
    log.has_reached_limit(number) == other.has_reached_limit(number)
      and log.is_within_delay(number) == other.is_within_delay(number)
      and every state: AttemptState {
        log.has_attempt(number, state) == other.has_attempt(number, state)
      }
  }

  prove every number: u64 {
    every start: u32 { log.state_of(number, start) == other.state_of(number, start) }
  }

  prove every number: u64 {
    log.failed_starts(number).size() == other.failed_starts(number).size()
  } by {
    same_keys_give_same_size(log.failed_starts(number), other.failed_starts(number))
  }
}

pub proof fn same_log_counts_alike(log: AttemptLog, other: AttemptLog) {
  require are_same_log(log, other)
  claim every model: Model {
    log.succeeded_numbers(model).size() == other.succeeded_numbers(model).size()
      and log.failed_numbers(model).size() == other.failed_numbers(model).size()
  } by {
    same_log_tries_alike(log, other)
    same_keys_give_same_size(log.succeeded_numbers(model), other.succeeded_numbers(model))
    same_keys_give_same_size(log.failed_numbers(model), other.failed_numbers(model))
  }
}
