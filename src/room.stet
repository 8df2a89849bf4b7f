// Works out how many phones a round has room for under the plan's cap. queue.stet picks them.

part proofs/room

import ./attempts { AttemptLog, History, are_same_log, same_log_tries_alike }
import ./fleet { Fleet }
import ./logged_rows { LoggedRow, are_logged_rows }
import ./plan { Outcome, Plan }
import ./proofs/sets { distinct_keys_give_size, same_keys_give_same_size }

// How many phones a round may tell to update. It's none if there's no cap.
pub spec fn room_for(fleet: Fleet, plan: Plan, log: AttemptLog) -> Int? {
  cap = plan.cap else return none
  max(cap - numbers_taking_room(fleet, plan.version, log).size(), 0)
}

pub spec fn numbers_taking_room(fleet: Fleet, version: u32, log: AttemptLog) -> SpecSet<u64> {
  opaque

  claim every number: u64 {
    result.has(number)
      == (log.installing_numbers().has(number) and not is_up_to_date(number, fleet, version))
  }

  log.installing_numbers().filter(number => not is_up_to_date(number, fleet, version))
}

pub spec fn is_up_to_date(number: u64, fleet: Fleet, version: u32) -> Bool {
  any row, each in fleet.numbers {
    each == number and not fleet.conflicting_rows.has(row) and fleet.versions[row] >= version
  }
}

pub spec fn show_who_is_up_to_date(outcomes: [Outcome], fleet: Fleet, version: u32) -> Bool {
  outcomes.size == fleet.numbers.size and every row, outcome in outcomes {
    (outcome == :up_to_date)
      == (not fleet.conflicting_rows.has(row) and fleet.versions[row] >= version)
  }
}

// `outcomes` are the fleet's, and are only read to find the phones that are up to date.
pub fn find_room(
  fleet: Fleet,
  plan: Plan,
  log: AttemptLog,
  histories: Map<u64, History>,
  logged_rows: [LoggedRow],
  outcomes: [Outcome],
) -> Size? {
  proved require log.has_histories(histories), are_logged_rows(logged_rows, fleet.numbers, log)
  proved require show_who_is_up_to_date(outcomes, fleet, plan.version)
  claim result == room_for(fleet, plan, log)

  cap = try plan.cap
  proof histories_give_installing(log, histories)
  proof counts_give_room_taken(fleet, plan.version, log, logged_rows, outcomes)

  // Start from the whole log, since a phone takes room even if it isn't listed. Then take off those
  // that the list shows to have installed, though the log hasn't heard yet.
  logged_as_installing =
    histories.count((_, history) => history.is_installing and not history.has_succeeded)
  installing_but_up_to_date =
    logged_rows.count(each => each.outcome == :installing and outcomes[each.row] == :up_to_date)
  taking_room = logged_as_installing - installing_but_up_to_date
  max(cap - taking_room, 0)
}
