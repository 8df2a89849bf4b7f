// Why two counts give the room that's taken, and why the log's order can't change it.

part of room

proof fn histories_give_installing(log: AttemptLog, histories: Map<u64, History>) {
  require log.has_histories(histories)
  claim log.installing_numbers().size()
    == histories.count((_, history) => history.is_installing and not history.has_succeeded)

  spec installing =
    histories.entry_list().filter(each => each.value.is_installing and not each.value.has_succeeded)
  distinct_keys_give_size(installing, each => each.key, log.installing_numbers())
}

proof fn counts_give_room_taken(
  fleet: Fleet,
  version: u32,
  log: AttemptLog,
  logged_rows: [LoggedRow],
  outcomes: [Outcome],
) {
  require are_logged_rows(logged_rows, fleet.numbers, log)
  require show_who_is_up_to_date(outcomes, fleet, version)

  spec installing_but_up_to_date =
    logged_rows.filter(each => each.outcome == :installing and outcomes[each.row] == :up_to_date)
  claim numbers_taking_room(fleet, version, log).size()
    == log.installing_numbers().size() - installing_but_up_to_date.size

  spec taking_none = installing_but_up_to_date.map(each => fleet.numbers[each.row])
  prove every number in taking_none {
    log.installing_numbers().has(number) and is_up_to_date(number, fleet, version)
  }

  prove every row, number in fleet.numbers {
    if log.installing_numbers().has(number) and outcomes[row] == :up_to_date {
      taking_none.has(number)
    }
  }

  distinct_keys_give_size(
    numbers_taking_room(fleet, version, log).keys() + taking_none,
    number => number,
    log.installing_numbers(),
  )
}

pub proof fn same_log_leaves_same_room(
  fleet: Fleet,
  plan: Plan,
  log: AttemptLog,
  other: AttemptLog,
) {
  require are_same_log(log, other)
  claim room_for(fleet, plan, log) == room_for(fleet, plan, other)

  same_log_tries_alike(log, other)
  spec by_log = numbers_taking_room(fleet, plan.version, log)
  spec by_other = numbers_taking_room(fleet, plan.version, other)
  same_keys_give_same_size(by_log, by_other)
}
