// Reads the caller's log of attempts to install, and sums up what has happened to each phone.

import ./pauses { Model }

// Among one attempt's entries, a later case beats an earlier one.
pub type AttemptState = started | succeeded | failed

// Entries with the same number and start are one attempt.
pub data LogEntry {
  number: u64,
  model: Model,
  start: u32,  // When the attempt started, even in the entry that says how it ended.
  state: AttemptState,
}

// This version's attempts so far, in any order. Times are in minutes, on the caller's clock.
pub data AttemptLog {
  entries: [LogEntry],
  now: u32,
  timeout: u32,  // An attempt that has only started has failed once it's this old.
  wait: u32,     // From a failed attempt's start to a retry. It doubles with each further failure.
  limit: u32,    // A phone isn't tried again after this many failed attempts. 0 acts as 1.
}

// What one phone's attempts come to.
pub data History {
  has_succeeded: Bool = false,
  is_installing: Bool = false,
  failures: Size = 0,
  latest_start: u32 = 0,
}

type Attempt { number: u64, start: u32, state: AttemptState }

// Returns a history for each logged number.
pub fn AttemptLog.histories(self) -> Map<u64, History> {
  var histories = Map<u64, History>()
  for attempt in @attempts() {
    edit history = histories.get_or_insert(attempt.number, History {})
    history.latest_start = max(history.latest_start, attempt.start)
    match attempt.state {
      :started => history.is_installing = true
      :succeeded => history.has_succeeded = true
      :failed => history.failures += 1
    }
  }

  histories
}

// Returns each attempt once, as it stands now, so one that's still `started` is open.
fn AttemptLog.attempts(self) -> List<Attempt> {
  strongest_states(@entries).map(((number, start), state) => {
    has_timed_out = state == :started and @now >= Int(start) + @timeout
    Attempt { number, start, state: if has_timed_out { :failed } else { state } }
  })
}

// The keys are a number and a start.
fn strongest_states(entries: [LogEntry]) -> Map<(u64, u32), AttemptState> {
  var states = Map<(u64, u32), AttemptState>()
  for entry in entries {
    edit state = states.get_or_insert((entry.number, entry.start), entry.state)
    if Int(entry.state) > Int(state) { state = entry.state }
  }

  states
}
