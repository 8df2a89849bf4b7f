// Matches the log with the fleet's rows. Looking every phone up is slow, so it's done once a round,
// for both the outcomes and the cap's room.

import ./attempts { AttemptLog, History }
import ./plan { Outcome }

// A listed phone that has been tried, and the outcome that its attempts alone call for.
pub data LoggedRow { row: Size, outcome: Outcome }

// The outcome of a phone that nothing but the log could hold back.
pub spec fn logged_outcome(number: u64, log: AttemptLog) -> Outcome {
  if log.has_attempt(number, :succeeded) { return :reported_installed }
  if log.has_attempt(number, :started) { return :installing }
  if log.has_reached_limit(number) { return :gave_up }
  if log.is_within_delay(number) { :waiting_to_retry } else { :update }
}

// They have each row that the log holds back, once.
pub spec fn are_logged_rows(logged_rows: [LoggedRow], numbers: [u64], log: AttemptLog) -> Bool {
  logged_rows.strictly_sorted((a, b) => a.row < b.row)
    and (every each in logged_rows {
      each.row < numbers.size and each.outcome == logged_outcome(numbers[each.row], log)
    })
    and every row, number in numbers {
      logged_outcome(number, log) == :update or logged_rows.any(each => each.row == row)
    }
}

pub fn find_logged_rows(
  numbers: [u64],
  log: AttemptLog,
  histories: Map<u64, History>,
) -> List<LoggedRow> {
  proved require log.has_histories(histories)
  claim are_logged_rows(result, numbers, log)

  if histories.is_empty() { return [] }

  var found = List<LoggedRow>()
  found.reserve_exact(min(histories.size, numbers.size))
  for row, number in numbers {
    if histories.get(number) is some(history) {
      found.push(LoggedRow { row, outcome: outcome_after(history, log) })
    }
  }

  found
}

fn outcome_after(history: History, log: AttemptLog) -> Outcome {
  if history.has_succeeded { return :reported_installed }
  if history.is_installing { return :installing }
  if history.failures >= max(log.limit, 1) { return :gave_up }
  if history.is_waiting(log.now, log.wait) { return :waiting_to_retry }
  :update
}
