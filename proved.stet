// The rules that users rely on, stated about the package's public calls. This file is only here for
// its proofs, and can't be imported.
//
// The laws have the same headings and order as "What's proved" in README.md. Their lemmas are in
// src/proofs/.

import ./rollout {
  AttemptLog, BasisPoints, Fleet, LogEntry, Model, Outcome, Pause, Phone, Plan, Report, decide,
  place_in_line,
}
import ./src/attempts { are_same_log, same_log_tries_alike }
import ./src/decision { up_to_date_list_gives_room_taken }
import ./src/fleet { entries_disagree, have_same_phones, same_phones_give_same_fleet }
import ./src/pause_rules {
  any_order_gives_same_pauses, any_order_judges_fleet_alike, fails_too_often, fleet_fails_too_often,
  have_same_models, should_pause,
}
import ./src/plan { is_within, outcome_for }
import ./src/proofs/sets { fewer_keys_give_smaller_size }
import ./src/queue {
  later_places_make_no_difference, ready_phones_are_updated_or_queued, without_cap,
}
import ./src/room { room_for, same_log_leaves_same_room }
import ./src/totals { failures_of, successes_of, total_failures, total_successes }

// Phones and outcomes

pub proof fn each_listed_phone_has_one_outcome(
  phones: [Phone],
  plan: Plan,
  reports: [Report],
  held: [Model],
  log: AttemptLog,
  phone: Phone,
  outcome: Outcome,
) {
  require phones.has(phone)

  spec fleet = Fleet(phones)
  spec decision = decide(fleet, plan, reports, held, log)
  spec is_model_paused = should_pause(phone.model, reports, log, plan.failure_limit, held)
  spec is_rollout_paused = fleet_fails_too_often(reports, log, plan.fleet_limit)
  spec uncapped = outcome_for(
    phone,
    plan,
    is_model_paused,
    is_rollout_paused,
    entries_disagree(phone.number, phones),
    log,
  )
  spec own = decision.outcome_of(phone.number)
  claim differ_only_by_cap(own, uncapped, plan)
  claim decision.phones_with(outcome).has(phone.number) == (own == outcome)
  claim decision.to_update().has(phone.number) == (own == :update)
}

pub proof fn no_other_phone_has_an_outcome(
  phones: [Phone],
  plan: Plan,
  reports: [Report],
  held: [Model],
  log: AttemptLog,
  number: u64,
  outcome: Outcome,
) {
  require phones.all(phone => phone.number != number)

  spec decision = decide(Fleet(phones), plan, reports, held, log)
  claim decision.outcome_of(number) is none
  claim not decision.phones_with(outcome).has(number)
  claim not decision.to_update().has(number)
}

pub proof fn just_the_conflicts_are_named(
  phones: [Phone],
  plan: Plan,
  reports: [Report],
  held: [Model],
  log: AttemptLog,
  number: u64,
) {
  spec decision = decide(Fleet(phones), plan, reports, held, log)
  spec disagree =
    phones.any(a => phones.any(b => a.number == number and b.number == number and a != b))
  claim (decision.outcome_of(number) == :conflicting_entries) == disagree
  claim decision.phones_with(:conflicting_entries).has(number) == disagree
  claim if disagree { not decision.to_update().has(number) }
}

pub proof fn no_unfit_or_paused_entry_is_updated(
  phones: [Phone],
  fleet: Fleet,
  plan: Plan,
  reports: [Report],
  held: [Model],
  log: AttemptLog,
) {
  // This covers each entry, so listing a phone again with better readings can't get it updated.
  spec of_list = decide(Fleet(phones), plan, reports, held, log)
  claim every phone in phones {
    if of_list.to_update().has(phone.number) { is_fit_and_unpaused(phone, plan, of_list.pauses) }
  }

  // The same holds for a caller who reads a fleet's rows.
  spec of_fleet = decide(fleet, plan, reports, held, log)
  claim every row, outcome in of_fleet.outcomes {
    if outcome == :update { is_fit_and_unpaused(fleet.phone(row), plan, of_fleet.pauses) }
  }
}

spec fn is_fit_and_unpaused(phone: Phone, plan: Plan, pauses: [Pause]) -> Bool {
  pauses.all(pause => pause.model != phone.model)
    and phone.version < plan.version
    and phone.battery >= plan.min_battery
    and phone.free_mb >= plan.min_free_mb
    and is_within(phone.local_hour, plan.hours)
}

// This covers each entry, so a phone is only told again once every one of its attempts has failed.
pub proof fn no_phone_is_told_again_too_soon(
  phones: [Phone],
  plan: Plan,
  reports: [Report],
  held: [Model],
  log: AttemptLog,
  entry: LogEntry,
) {
  require log.entries.has(entry)

  spec is_told = decide(Fleet(phones), plan, reports, held, log).to_update().has(entry.number)
  spec failures = log.failed_starts(entry.number).size()
  spec is_logged_as_failed = log.entries.any(
    other => other.number == entry.number and other.start == entry.start and other.state == :failed
  )
  claim if is_told {
    is_logged_as_failed or has_timed_out(entry.number, entry.start, log)
  }

  claim if is_told { 1 <= failures < log.limit }
  claim if is_told {
    log.now >= entry.start + Int(log.wait) * Int(2).power(failures - 1)
  }

  // A retry that shared a start with an earlier attempt would be lost in the log.
  claim if is_told { log.now > entry.start }

  prove if is_told {
    not log.has_attempt(entry.number, :succeeded)
      and not log.has_attempt(entry.number, :started)
      and not log.has_reached_limit(entry.number)
      and not log.is_within_delay(entry.number)
  }

  prove if is_told { log.failed_starts(entry.number).has(entry.start) }
}

// Widening

pub proof fn shares_run_from_nobody_to_everybody(
  fleet: Fleet,
  plan: Plan,
  reports: [Report],
  held: [Model],
  log: AttemptLog,
  row: Size,
) {
  require row < fleet.size()

  claim if plan.share == 0 {
    decide(fleet, plan, reports, held, log).outcomes[row] != :update
  }

  claim if plan.share == 10_000 {
    decide(fleet, plan, reports, held, log).outcomes[row] != :not_included
  }
}

pub proof fn widening_drops_nobody(
  fleet: Fleet,
  plan: Plan,
  wider: BasisPoints,
  reports: [Report],
  held: [Model],
  log: AttemptLog,
  row: Size,
) {
  require wider >= plan.share, row < fleet.size()

  spec before = decide(fleet, plan, reports, held, log).outcomes[row]
  claim before == :not_included
    or decide(fleet, Plan { ..plan, share: wider }, reports, held, log).outcomes[row] == before

  later_places_make_no_difference(
    plan.share,
    decide(fleet, plan, reports, held, log).outcomes,
    decide(fleet, Plan { ..plan, share: wider }, reports, held, log).outcomes,
    fleet.numbers,
    plan.seed,
    room_for(fleet, plan, log),
  )
}

pub proof fn widening_keeps_every_update(
  phones: [Phone],
  plan: Plan,
  wider: BasisPoints,
  reports: [Report],
  held: [Model],
  log: AttemptLog,
) {
  require wider >= plan.share

  spec fleet = Fleet(phones)
  spec after = decide(fleet, Plan { ..plan, share: wider }, reports, held, log).to_update()
  claim every number in decide(fleet, plan, reports, held, log).to_update() { after.has(number) }

  prove every row, outcome in decide(fleet, plan, reports, held, log).outcomes {
    outcome != :update
      or decide(fleet, Plan { ..plan, share: wider }, reports, held, log).outcomes[row] == :update
  } by {
    widening_drops_nobody(fleet, plan, wider, reports, held, log, row)
  }
}

// Between two stages, phones join and leave, readings change and reports come in.
pub proof fn a_phone_stays_included(
  fleet: Fleet,
  plan: Plan,
  reports: [Report],
  held: [Model],
  log: AttemptLog,
  row: Size,
  later_fleet: Fleet,
  later_plan: Plan,
  later_reports: [Report],
  later_held: [Model],
  later_log: AttemptLog,
  later_row: Size,
) {
  require row < fleet.size(), later_row < later_fleet.size()
  require later_fleet.numbers[later_row] == fleet.numbers[row]
  require later_plan.seed == plan.seed, later_plan.share >= plan.share

  spec outcome = without_cap(decide(fleet, plan, reports, held, log).outcomes[row])
  claim if outcome is :waiting_to_retry | :low_battery | :low_storage | :outside_hours | :update {
    decide(later_fleet, later_plan, later_reports, later_held, later_log).outcomes[later_row]
      != :not_included
  }
}

// A phone whose outcome comes before `not_included` is included too, if its place is below the
// share. Its outcome doesn't show that, so the law above leaves it out.
pub proof fn place_in_line_says_who_is_included(
  fleet: Fleet,
  plan: Plan,
  reports: [Report],
  held: [Model],
  log: AttemptLog,
  row: Size,
) {
  require row < fleet.size()

  spec outcome = decide(fleet, plan, reports, held, log).outcomes[row]
  claim if place_in_line(fleet.numbers[row], plan.seed) < plan.share {
    outcome != :not_included
  } else {
    outcome is :not_included | :up_to_date | :model_paused | :conflicting_entries
      | :reported_installed | :installing | :gave_up | :rollout_paused
  }
}

// The scramble as it was first released. Don't edit this to match src/line.stet: if they differ,
// every rollout that's under way would be reshuffled.
pub proof fn places_never_change(number: u64, seed: u32) {
  spec key = murmur(seed +% 0x9e37_79b9)
  spec scrambled = murmur(murmur(u32.wrap(number) ^ key) ^ u32.wrap(number >> 32))
  claim place_in_line(number, seed) == Int(scrambled >> 1) * 10_000 / (1 << 31)
}

spec fn murmur(word: u32) -> u32 {
  first = (word ^ (word >> 16)) *% 0x85eb_ca6b
  second = (first ^ (first >> 13)) *% 0xc2b2_ae35
  second ^ (second >> 16)
}

// The cap

// The log says who takes room. All that the list can do is show that a phone is up to date.
pub proof fn a_round_fills_its_room_and_no_more(
  phones: [Phone],
  plan: Plan,
  cap: u32,
  reports: [Report],
  held: [Model],
  log: AttemptLog,
) {
  require plan.cap == cap

  spec decision = decide(Fleet(phones), plan, reports, held, log)
  spec uncapped = decide(Fleet(phones), Plan { ..plan, cap: none }, reports, held, log)
  spec told = decision.to_update().size
  spec up_to_date = SpecSet.of(decision.phones_with(:up_to_date))
  spec room_taken = log.installing_numbers().difference(up_to_date).size()
  claim told == min(uncapped.to_update().size, max(cap - room_taken, 0))

  // No round adds to a network that's full, or keeps a phone waiting for one that isn't.
  claim if told > 0 { room_taken + told <= cap }
  claim if decision.phones_with(:queued).size > 0 { room_taken + told >= cap }

  ready_phones_are_updated_or_queued(decision.outcomes, uncapped.outcomes)
  up_to_date_list_gives_room_taken(Fleet(phones), plan, reports, held, log)
}

pub proof fn a_cap_only_queues_ready_phones(
  phones: [Phone],
  plan: Plan,
  reports: [Report],
  held: [Model],
  log: AttemptLog,
  number: u64,
) {
  spec decision = decide(Fleet(phones), plan, reports, held, log)
  spec uncapped = decide(Fleet(phones), Plan { ..plan, cap: none }, reports, held, log)
  claim uncapped.outcome_of(number) != :queued
  claim decision.outcome_of(number) == uncapped.outcome_of(number)
    or (decision.outcome_of(number) == :queued and uncapped.outcome_of(number) == :update)
  claim decision.pauses == uncapped.pauses, decision.is_rollout_paused == uncapped.is_rollout_paused

  same_members_sorted(decision.pauses, uncapped.pauses, (a, b) => a.model < b.model)
}

pub proof fn nobody_jumps_the_queue(
  phones: [Phone],
  plan: Plan,
  reports: [Report],
  held: [Model],
  log: AttemptLog,
  told: u64,
  queued: u64,
) {
  spec decision = decide(Fleet(phones), plan, reports, held, log)
  claim if decision.to_update().has(told) and decision.phones_with(:queued).has(queued) {
    (place_in_line(told, plan.seed), told) < (place_in_line(queued, plan.seed), queued)
  }
}

// Pauses

// This holds for a model that has no phones in the fleet, too.
pub proof fn pauses_follow_the_reports_and_holds(
  fleet: Fleet,
  plan: Plan,
  reports: [Report],
  held: [Model],
  log: AttemptLog,
  model: Model,
) {
  spec pauses = decide(fleet, plan, reports, held, log).pauses
  claim pauses.any(pause => pause.model == model)
    == (held.has(model) or fails_too_often(model, reports, log, plan.failure_limit))
  claim every pause in pauses {
    pause.has_totals_of(reports, log)
      and pause.is_called_for == fails_too_often(pause.model, reports, log, plan.failure_limit)
  }

  claim every pause in pauses {
    if pause.is_called_for { pause.failures > 0 } else { held.has(pause.model) }
  }

  claim pauses.strictly_sorted((a, b) => a.model < b.model)
}

// It doesn't matter how the failures are spread among the models, or which phones are listed.
pub proof fn a_failing_fleet_gets_no_updates(
  phones: [Phone],
  plan: Plan,
  reports: [Report],
  held: [Model],
  log: AttemptLog,
) {
  spec decision = decide(Fleet(phones), plan, reports, held, log)
  claim decision.is_rollout_paused == fleet_fails_too_often(reports, log, plan.fleet_limit)
  claim if decision.is_rollout_paused { decision.to_update().is_empty() }
}

// No later report, later log or looser plan can restart a model whose pause is carried over, as
// README.md shows.
pub proof fn a_carried_pause_lasts(
  fleet: Fleet,
  plan: Plan,
  reports: [Report],
  held: [Model],
  log: AttemptLog,
  model: Model,
  later_fleet: Fleet,
  later_plan: Plan,
  later_reports: [Report],
  later_log: AttemptLog,
) {
  spec pauses = decide(fleet, plan, reports, held, log).pauses
  spec later =
    decide(later_fleet, later_plan, later_reports, pauses.map(pause => pause.model), later_log)
  claim if pauses.any(pause => pause.model == model) {
    later.pauses.any(pause => pause.model == model)
  }
}

// More failures, another model's successes or a wider share can't restart a model's updates.
pub proof fn only_its_own_successes_lift_a_pause(
  fleet: Fleet,
  plan: Plan,
  reports: [Report],
  held: [Model],
  log: AttemptLog,
  model: Model,
  later_fleet: Fleet,
  later_plan: Plan,
  later_reports: [Report],
  later_held: [Model],
  later_log: AttemptLog,
) {
  require later_plan.failure_limit == plan.failure_limit
  require later_held.has(model) or not held.has(model)
  require total_successes(model, later_reports, later_log) <= total_successes(model, reports, log)
  require total_failures(model, later_reports, later_log) >= total_failures(model, reports, log)

  claim if decide(fleet, plan, reports, held, log).pauses.any(pause => pause.model == model) {
    decide(later_fleet, later_plan, later_reports, later_held, later_log).pauses
      .any(pause => pause.model == model)
  }
}

// `later_reports` has all of `reports`, and any others, in any order.
pub proof fn adding_reports_lifts_no_hold_or_ceiling(
  fleet: Fleet,
  plan: Plan,
  reports: [Report],
  held: [Model],
  log: AttemptLog,
  model: Model,
  added: [Report],
  later_reports: [Report],
) {
  require is_permutation(later_reports, reports + added)
  require held.has(model)
    or (plan.failure_limit.ceiling is some(ceiling)
      and total_failures(model, reports, log) >= max(ceiling, 1))

  spec later = decide(fleet, plan, later_reports, held, log)
  claim later.pauses.any(pause => pause.model == model)
  claim every row, outcome in later.outcomes { outcome != :update or fleet.models[row] != model }
}

// Time passes, and any entries are added but a `succeeded` for an attempt that had timed out.
pub proof fn only_a_late_success_takes_a_failure_back(
  fleet: Fleet,
  plan: Plan,
  reports: [Report],
  held: [Model],
  log: AttemptLog,
  model: Model,
  later_log: AttemptLog,
) {
  require later_log.now >= log.now, later_log.timeout == log.timeout
  require every entry in log.entries { later_log.entries.has(entry) }
  require every entry in later_log.entries {
    entry.state != :succeeded or not has_timed_out(entry.number, entry.start, log)
  }

  spec failures = total_failures(model, reports, log)
  claim total_failures(model, reports, later_log) >= failures
  claim if plan.failure_limit.ceiling is some(ceiling) and failures >= max(ceiling, 1) {
    decide(fleet, plan, reports, held, later_log).pauses.any(pause => pause.model == model)
  }

  prove every entry in log.entries {
    log.state_of(entry.number, entry.start) != :failed
      or later_log.state_of(entry.number, entry.start) == :failed
  }

  fewer_keys_give_smaller_size(log.failed_numbers(model), later_log.failed_numbers(model))
}

// `numbers` has each number that's logged under the model, however many entries it has.
pub proof fn a_phone_counts_at_most_once(
  fleet: Fleet,
  plan: Plan,
  reports: [Report],
  held: [Model],
  log: AttemptLog,
  model: Model,
  numbers: [u64],
) {
  require every entry in log.entries { entry.model != model or numbers.has(entry.number) }

  spec reported = successes_of(model, reports) + failures_of(model, reports)
  claim every pause in decide(fleet, plan, reports, held, log).pauses {
    pause.model != model or pause.successes + pause.failures <= reported + numbers.size
  }

  spec counted = log.succeeded_numbers(model).keys() + log.failed_numbers(model).keys()
  pigeonhole(counted, number => number, numbers)
}

pub proof fn an_empty_log_changes_nothing(
  fleet: Fleet,
  plan: Plan,
  reports: [Report],
  held: [Model],
  log: AttemptLog,
) {
  require log.entries.is_empty()

  spec decision = decide(fleet, plan, reports, held, log)
  claim every outcome in decision.outcomes {
    outcome is not (:reported_installed | :installing | :gave_up | :waiting_to_retry)
  }

  claim every pause in decision.pauses {
    pause.successes == successes_of(pause.model, reports)
      and pause.failures == failures_of(pause.model, reports)
  }
}

// Order

// `relisted` has the same entries in any order, and may repeat any of them.
pub proof fn any_order_gives_the_same_fleet(phones: [Phone], relisted: [Phone]) {
  require is_permutation(phones, relisted) or have_same_phones(phones, relisted)

  claim identical(Fleet(phones), Fleet(relisted))

  same_phones_give_same_fleet(Fleet(phones), Fleet(relisted), phones, relisted)
}

pub proof fn any_order_is_decided_alike(
  phones: [Phone],
  relisted: [Phone],
  plan: Plan,
  reports: [Report],
  held: [Model],
  log: AttemptLog,
  reordered: [Report],
  held_again: [Model],
  relogged: AttemptLog,
  outcome: Outcome,
) {
  require is_permutation(phones, relisted) or have_same_phones(phones, relisted)
  require is_permutation(reports, reordered), have_same_models(held, held_again)
  require are_same_log(log, relogged)

  spec decision = decide(Fleet(phones), plan, reports, held, log)
  spec other = decide(Fleet(relisted), plan, reordered, held_again, relogged)
  claim other.numbers == decision.numbers, other.outcomes == decision.outcomes
  claim other.pauses == decision.pauses, other.is_rollout_paused == decision.is_rollout_paused
  claim other.phones_with(outcome) == decision.phones_with(outcome)
  claim other.to_update() == decision.to_update()

  any_order_gives_the_same_fleet(phones, relisted)
  same_log_leaves_same_room(Fleet(phones), plan, log, relogged)
  same_log_tries_alike(log, relogged)
  any_order_gives_same_pauses(
    decision.pauses, reports, held, log, other.pauses, reordered, held_again, relogged,
    plan.failure_limit,
  )
  any_order_judges_fleet_alike(reports, log, reordered, relogged, plan.fleet_limit)
  later_places_make_no_difference(
    10_000,
    decision.outcomes,
    other.outcomes,
    decision.numbers,
    plan.seed,
    room_for(Fleet(phones), plan, log),
  )
}

// The two lists have the same entries for this number, and any at all for the other numbers.
pub proof fn other_numbers_make_no_difference(
  phones: [Phone],
  others: [Phone],
  plan: Plan,
  reports: [Report],
  held: [Model],
  log: AttemptLog,
  number: u64,
) {
  require every phone in phones { phone.number != number or others.has(phone) }
  require every phone in others { phone.number != number or phones.has(phone) }

  spec outcome = decide(Fleet(phones), plan, reports, held, log).outcome_of(number)
  spec other = decide(Fleet(others), plan, reports, held, log).outcome_of(number)
  claim differ_only_by_cap(outcome, other, plan)
}

// The same row gets the same outcome in any fleet, even if the other lists are reordered too,
// except that under a cap, the other rows decide whether it's queued.
pub proof fn other_rows_matter_only_under_a_cap(
  fleet: Fleet,
  other_fleet: Fleet,
  plan: Plan,
  reports: [Report],
  held: [Model],
  log: AttemptLog,
  reordered: [Report],
  held_again: [Model],
  relogged: AttemptLog,
  row: Size,
  other_row: Size,
) {
  require row < fleet.size(), other_row < other_fleet.size()
  require fleet.phone(row) == other_fleet.phone(other_row)
  require fleet.conflicting_rows.has(row) == other_fleet.conflicting_rows.has(other_row)
  require is_permutation(reports, reordered), have_same_models(held, held_again)
  require are_same_log(log, relogged)

  spec outcome = decide(fleet, plan, reports, held, log).outcomes[row]
  spec other = decide(other_fleet, plan, reordered, held_again, relogged).outcomes[other_row]
  claim differ_only_by_cap(outcome, other, plan)

  same_log_tries_alike(log, relogged)
  any_order_gives_same_pauses(
    decide(fleet, plan, reports, held, log).pauses,
    reports,
    held,
    log,
    decide(other_fleet, plan, reordered, held_again, relogged).pauses,
    reordered,
    held_again,
    relogged,
    plan.failure_limit,
  )
  any_order_judges_fleet_alike(reports, log, reordered, relogged, plan.fleet_limit)
}

// Terms that several laws use

spec fn differ_only_by_cap(a: Outcome?, b: Outcome?, plan: Plan) -> Bool {
  a == b or (plan.cap is not none and a is some(:queued | :update) and b is some(:queued | :update))
}

spec fn has_timed_out(number: u64, start: u32, log: AttemptLog) -> Bool {
  own = log.entries.filter(entry => entry.number == number and entry.start == start)
  own.size > 0 and own.all(entry => entry.state == :started) and log.now >= Int(start) + log.timeout
}
