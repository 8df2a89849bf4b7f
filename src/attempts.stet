// Reads the caller's log of attempts to install, and sums up what has happened to each phone.

part proofs/attempts

import ./fleet { Model }
import ./proofs/sets { distinct_keys_give_size, same_keys_give_same_size }

// Among one attempt's entries, a later case beats an earlier one.
pub type AttemptState = started | succeeded | failed

// Entries with the same number and start are one attempt.
pub data LogEntry {
  number: u64,
  model: Model,
  start: u32,  // When the attempt started, even in the entry that says how it ended.
  state: AttemptState,
}

// This version's attempts so far, in any order. Times are in minutes, on the caller's clock.
// With a `wait` of 0, the delay is one minute after any number of failures.
pub data AttemptLog {
  entries: [LogEntry],
  now: u32,
  timeout: u32,  // An attempt that has only started has failed once it's this old.
  wait: u32,     // From a failed attempt's start to a retry. It doubles with each further failure.
  limit: u32,    // A phone isn't tried again after this many failed attempts. 0 acts as 1.
}

pub const no_log = AttemptLog { entries: [], now: 0, timeout: 0, wait: 0, limit: 0 }

// What one phone's attempts come to.
pub data History {
  has_succeeded: Bool = false,
  is_installing: Bool = false,
  failures: Size = 0,
  latest_start: u32 = 0,
}

type Attempt { number: u64, start: u32, state: AttemptState }

spec fn is_logged(number: u64, start: u32, state: AttemptState, entries: [LogEntry]) -> Bool {
  any entry in entries {
    entry.number == number and entry.start == start and entry.state == state
  }
}

spec fn strongest_state(number: u64, start: u32, entries: [LogEntry]) -> AttemptState? {
  if is_logged(number, start, :failed, entries) { return :failed }
  if is_logged(number, start, :succeeded, entries) { return :succeeded }
  if is_logged(number, start, :started, entries) { :started } else { none }
}

// How an attempt stands now, where `started` means that it's open. It's none if it isn't logged.
pub spec fn AttemptLog.state_of(self, number: u64, start: u32) -> AttemptState? {
  state = strongest_state(number, start, @entries)
  if state != :started or @now < Int(start) + @timeout { state } else { :failed }
}

pub spec fn AttemptLog.has_attempt(self, number: u64, state: AttemptState) -> Bool {
  any entry in @entries {
    entry.number == number and @state_of(number, entry.start) == state
  }
}

// The starts of a phone's failed attempts.
pub spec fn AttemptLog.failed_starts(self, number: u64) -> SpecSet<u32> {
  opaque

  claim every start: u32 { result.has(start) == (@state_of(number, start) == :failed) }

  failed =
    @entries.filter(entry => entry.number == number and @state_of(number, entry.start) == :failed)
  SpecSet.of(failed.map(entry => entry.start))
}

pub spec fn AttemptLog.has_reached_limit(self, number: u64) -> Bool {
  @failed_starts(number).size() >= max(@limit, 1)
}

pub spec fn AttemptLog.is_within_delay(self, number: u64) -> Bool {
  failures = @failed_starts(number).size()
  failures > 0 and any entry in @entries {
    entry.number == number and @now < entry.start + delay_after(failures, @wait)
  }
}

spec fn delay_after(failures: Int, wait: u32) -> Int {
  if wait == 0 { 1 } else { Int(wait) * Int(2).power(failures - 1) }
}

pub spec fn AttemptLog.names(self, number: u64, model: Model) -> Bool {
  any entry in @entries { entry.number == number and entry.model == model }
}

// The numbers that count as failures of this model.
pub spec fn AttemptLog.failed_numbers(self, model: Model) -> SpecSet<u64> {
  opaque

  claim every number: u64 {
    result.has(number) == (@names(number, model) and @has_attempt(number, :failed))
  }

  failed = @entries.filter(entry => entry.model == model and @has_attempt(entry.number, :failed))
  SpecSet.of(failed.map(entry => entry.number))
}

pub spec fn AttemptLog.succeeded_numbers(self, model: Model) -> SpecSet<u64> {
  opaque

  claim every number: u64 {
    result.has(number)
      == (@names(number, model)
        and @has_attempt(number, :succeeded)
        and not @has_attempt(number, :failed))
  }

  succeeded = @entries.filter(
    entry => entry.model == model
      and @has_attempt(entry.number, :succeeded)
      and not @has_attempt(entry.number, :failed)
  )
  SpecSet.of(succeeded.map(entry => entry.number))
}

// The numbers that have an open attempt and no successful one.
pub spec fn AttemptLog.installing_numbers(self) -> SpecSet<u64> {
  opaque

  claim every number: u64 {
    result.has(number) == (@has_attempt(number, :started) and not @has_attempt(number, :succeeded))
  }

  SpecSet.of(@entries.map(entry => entry.number))
    .filter(number => @has_attempt(number, :started) and not @has_attempt(number, :succeeded))
}

// Whether the phone has failed, and its delay hasn't yet run out.
pub fn History.is_waiting(self, now: u32, wait: u32) -> Bool {
  claim result == @is_within_delay(now, wait)

  if @failures == 0 { return false }

  // A retry needs a start of its own, or the log would take it for the attempt that failed.
  if wait == 0 { return now <= @latest_start }

  // After 32 doublings, any wait outlasts the clock, so more can't change the answer.
  delay = u64(wait) << min(@failures - 1, 32)
  proof power_grows_with_exponent(2, 32, @failures - 1)
  now < delay + @latest_start
}

// Returns a history for each logged number.
internal fn AttemptLog.histories(self) -> Map<u64, History> {
  claim @has_histories(result)

  attempts = @attempts()
  var histories = Map<u64, History>()
  for at, attempt in attempts {
    invariant every each in attempts[..at] { histories.has(each.number) }
    invariant every number: u64 {
      (histories.get(number) else History {}).sums_up(number, attempts[..at])
    }

    edit history = histories.get_or_insert(attempt.number, History {})
    history.latest_start = max(history.latest_start, attempt.start)
    match attempt.state {
      :started => history.is_installing = true
      :succeeded => history.has_succeeded = true
      :failed => history.failures += 1
    }
  }

  prove every number: u64 { (histories.get(number) else History {}).is_of(number, self) } by {
    attempts_give_history(self, attempts, number, histories.get(number) else History {})
  }

  histories
}

// Returns each attempt once, as it stands now, so one that's still `started` is open.
fn AttemptLog.attempts(self) -> List<Attempt> {
  claim @has_attempts(result)

  states = strongest_states(@entries)
  prove every entry in @entries { states.get((entry.number, entry.start)) is not none }
  states.map(((number, start), state) => {
    has_timed_out = state == :started and @now >= Int(start) + @timeout
    Attempt { number, start, state: if has_timed_out { :failed } else { state } }
  })
}

// The keys are a number and a start.
fn strongest_states(entries: [LogEntry]) -> Map<(u64, u32), AttemptState> {
  claim every key: (u64, u32) { result.get(key) == strongest_state(key.0, key.1, entries) }

  var states = Map<(u64, u32), AttemptState>()
  for at, entry in entries {
    invariant every key: (u64, u32) {
      states.get(key) == strongest_state(key.0, key.1, entries[..at])
    }

    edit state = states.get_or_insert((entry.number, entry.start), entry.state)
    if Int(entry.state) > Int(state) { state = entry.state }
  }

  states
}
