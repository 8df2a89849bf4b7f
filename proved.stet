// The rules that users rely on, stated about the package's public calls. This file is only here for
// its proofs, and can't be imported.

import ./rollout {
  BasisPoints, ConflictingEntries, Fleet, Model, Outcome, Phone, Plan, Report, decide,
  place_in_line,
}
import ./src/fleet { have_same_phones, same_phones_give_same_fleet }
import ./src/pauses { fails_too_often, failures_of, successes_of }
import ./src/plan { is_within, outcome_for }

pub proof fn widening_drops_nobody(
  fleet: Fleet,
  plan: Plan,
  wider: BasisPoints,
  reports: [Report],
  row: Size,
) {
  require wider >= plan.share, row < fleet.size()

  spec before = decide(fleet, plan, reports).outcomes[row]
  claim before == :not_included
    or decide(fleet, Plan { ..plan, share: wider }, reports).outcomes[row] == before
}

// Between two stages, phones join and leave, readings change and reports come in.
pub proof fn a_phone_stays_included(
  fleet: Fleet,
  plan: Plan,
  reports: [Report],
  row: Size,
  later_fleet: Fleet,
  later_plan: Plan,
  later_reports: [Report],
  later_row: Size,
) {
  require row < fleet.size(), later_row < later_fleet.size()
  require later_fleet.numbers[later_row] == fleet.numbers[row]
  require later_plan.seed == plan.seed, later_plan.share >= plan.share

  claim if decide(fleet, plan, reports).outcomes[row] is :update | :low_battery | :low_storage
      | :outside_hours {
    decide(later_fleet, later_plan, later_reports).outcomes[later_row] != :not_included
  }
}

// A phone that's paused or up to date is included too, if its place is below the share. Its outcome
// doesn't show that, so the law above leaves it out.
pub proof fn place_in_line_says_who_is_included(
  fleet: Fleet,
  plan: Plan,
  reports: [Report],
  row: Size,
) {
  require row < fleet.size()

  spec outcome = decide(fleet, plan, reports).outcomes[row]
  claim if place_in_line(fleet.numbers[row], plan.seed) < plan.share {
    outcome != :not_included
  } else {
    outcome is :not_included | :up_to_date | :model_paused
  }
}

pub proof fn no_unfit_phone_is_updated(fleet: Fleet, plan: Plan, reports: [Report], row: Size) {
  require row < fleet.size()

  spec phone = fleet.phone(row)
  spec decision = decide(fleet, plan, reports)
  claim if decision.outcomes[row] == :update {
    decision.pauses.all(pause => pause.model != phone.model)
      and phone.version < plan.version
      and phone.battery >= plan.min_battery
      and phone.free_mb >= plan.min_free_mb
      and is_within(phone.local_hour, plan.hours)
  }
}

pub proof fn shares_run_from_nobody_to_everybody(
  fleet: Fleet,
  plan: Plan,
  reports: [Report],
  row: Size,
) {
  require row < fleet.size()

  claim if plan.share == 0 { decide(fleet, plan, reports).outcomes[row] != :update }
  claim if plan.share == 10_000 { decide(fleet, plan, reports).outcomes[row] != :not_included }
}

// A phone's outcome doesn't depend on where it's listed, on the other phones, or on the order of
// the reports.
pub proof fn order_makes_no_difference(
  fleet: Fleet,
  other_fleet: Fleet,
  plan: Plan,
  reports: [Report],
  reordered: [Report],
  row: Size,
  other_row: Size,
) {
  require row < fleet.size(), other_row < other_fleet.size()
  require fleet.phone(row) == other_fleet.phone(other_row)
  require is_permutation(reports, reordered)

  claim decide(fleet, plan, reports).outcomes[row]
    == decide(other_fleet, plan, reordered).outcomes[other_row]
}

// This holds for a model that has no phones in the fleet, too.
pub proof fn pauses_follow_the_reports(fleet: Fleet, plan: Plan, reports: [Report], model: Model) {
  spec pauses = decide(fleet, plan, reports).pauses
  claim pauses.any(pause => pause.model == model)
    == fails_too_often(model, reports, plan.failure_limit)
  claim every pause in pauses { pause.has_totals_of(reports) and pause.failures > 0 }
  claim pauses.strictly_sorted((a, b) => a.model < b.model)
}

// More failures, another model's successes or a wider share can't restart a model's updates.
pub proof fn only_its_own_successes_lift_a_pause(
  fleet: Fleet,
  plan: Plan,
  reports: [Report],
  model: Model,
  later_fleet: Fleet,
  later_plan: Plan,
  later_reports: [Report],
) {
  require later_plan.failure_limit == plan.failure_limit
  require successes_of(model, later_reports) <= successes_of(model, reports)
  require failures_of(model, later_reports) >= failures_of(model, reports)

  claim if decide(fleet, plan, reports).pauses.any(pause => pause.model == model) {
    decide(later_fleet, later_plan, later_reports).pauses.any(pause => pause.model == model)
  }
}

// The rest start from the caller's list of phones, and end at the lists that the caller acts on.

pub proof fn each_listed_phone_has_one_outcome(
  phones: [Phone],
  plan: Plan,
  reports: [Report],
  phone: Phone,
  outcome: Outcome,
) {
  require phones.has(phone), Fleet(phones) succeeds

  spec fleet = Fleet(phones)
  spec decision = decide(fleet, plan, reports)
  spec own = outcome_for(phone, plan, fails_too_often(phone.model, reports, plan.failure_limit))
  claim decision.outcome_of(phone.number) == own
  claim decision.phones_with(outcome).has(phone.number) == (outcome == own)
  claim decision.to_update().has(phone.number) == (own == :update)
}

pub proof fn no_other_phone_has_an_outcome(
  phones: [Phone],
  plan: Plan,
  reports: [Report],
  number: u64,
  outcome: Outcome,
) {
  require phones.all(phone => phone.number != number), Fleet(phones) succeeds

  spec decision = decide(Fleet(phones), plan, reports)
  claim decision.outcome_of(number) is none
  claim not decision.phones_with(outcome).has(number)
  claim not decision.to_update().has(number)
}

// This covers each entry, so listing a phone again with better readings can't get it updated.
pub proof fn no_unfit_or_paused_entry_is_updated(
  phones: [Phone],
  plan: Plan,
  reports: [Report],
  phone: Phone,
) {
  require phones.has(phone), Fleet(phones) succeeds

  spec decision = decide(Fleet(phones), plan, reports)
  claim if decision.to_update().has(phone.number) {
    decision.pauses.all(pause => pause.model != phone.model)
      and phone.version < plan.version
      and phone.battery >= plan.min_battery
      and phone.free_mb >= plan.min_free_mb
      and is_within(phone.local_hour, plan.hours)
  }
}

pub proof fn widening_keeps_every_update(
  phones: [Phone],
  plan: Plan,
  wider: BasisPoints,
  reports: [Report],
) {
  require wider >= plan.share, Fleet(phones) succeeds

  spec fleet = Fleet(phones)
  spec after = decide(fleet, Plan { ..plan, share: wider }, reports).to_update()
  claim every number in decide(fleet, plan, reports).to_update() { after.has(number) }
}

// `relisted` has the same entries in any order, and may repeat any of them.
pub proof fn any_order_is_refused_alike(phones: [Phone], relisted: [Phone]) {
  require is_permutation(phones, relisted) or have_same_phones(phones, relisted)

  claim (Fleet(phones) succeeds) == (Fleet(relisted) succeeds)
  claim if Fleet(phones) fails ConflictingEntries { number: named } {
    Fleet(relisted) fails ConflictingEntries { number } and number == named
  }
}

pub proof fn any_order_is_decided_alike(
  phones: [Phone],
  relisted: [Phone],
  plan: Plan,
  reports: [Report],
  reordered: [Report],
  outcome: Outcome,
) {
  require is_permutation(phones, relisted) or have_same_phones(phones, relisted)
  require is_permutation(reports, reordered)
  require Fleet(phones) succeeds, Fleet(relisted) succeeds

  spec decision = decide(Fleet(phones), plan, reports)
  spec other = decide(Fleet(relisted), plan, reordered)
  claim other.numbers == decision.numbers, other.outcomes == decision.outcomes
  claim other.pauses == decision.pauses
  claim other.phones_with(outcome) == decision.phones_with(outcome)
  claim other.to_update() == decision.to_update()

  prove have_same_phones(phones, relisted)
  same_phones_give_same_fleet(Fleet(phones), Fleet(relisted))
  prove every model: Model {
    successes_of(model, reports) == successes_of(model, reordered)
      and failures_of(model, reports) == failures_of(model, reordered)
  }

  prove other.numbers == decision.numbers and other.outcomes == decision.outcomes
  prove every pause in decision.pauses { other.pauses.has(pause) }
  prove every pause in other.pauses { decision.pauses.has(pause) }
  same_members_sorted(decision.pauses, other.pauses, (a, b) => a.model < b.model)
  prove identical(decision, other)
}

// The scramble as it was first released. Don't edit this to match src/line.stet: if they differ,
// every rollout that's under way would be reshuffled.
pub proof fn places_never_change(number: u64, seed: u32) {
  spec key = murmur(seed +% 0x9e37_79b9)
  spec scrambled = murmur(murmur(u32.wrap(number) ^ key) ^ u32.wrap(number >> 32))
  claim place_in_line(number, seed) == Int(scrambled >> 1) * 10_000 / (1 << 31)
}

spec fn murmur(word: u32) -> u32 {
  first = (word ^ (word >> 16)) *% 0x85eb_ca6b
  second = (first ^ (first >> 13)) *% 0xc2b2_ae35
  second ^ (second >> 16)
}
