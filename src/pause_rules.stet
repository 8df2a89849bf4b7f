// Says when a model or the whole rollout should be paused. The code in pauses.stet is proved to
// follow these rules, so keep the two separate, however alike they look.

part proofs/pause_rules

import ./attempts { AttemptLog, are_same_log, same_log_counts_alike }
import ./fleet { Model }
import ./line { BasisPoints }
import ./totals { Report, Total, all_models, total_failures, total_successes }

// How many failures are too many, for one model or for the whole fleet. They call for a pause once
// there are at least `min_failures`, and they're more than `max_rate` of the installs. The minimum
// keeps one unlucky install from pausing a rollout that has hardly started.
pub data FailureLimit {
  min_failures: u32,
  max_rate: BasisPoints,
  ceiling: u32? = none,  // This many failures call for a pause, whatever else is true. 0 acts as 1.
}

// A paused model, with the totals of its reports and its logged phones.
pub data Pause {
  model: Model,
  successes: Total,
  failures: Total,
  is_called_for: Bool,  // By these totals. If not, the model would restart if it were released.
}

pub spec fn Pause.has_totals_of(self, reports: [Report], log: AttemptLog) -> Bool {
  @successes == total_successes(@model, reports, log)
    and @failures == total_failures(@model, reports, log)
}

pub spec fn fails_too_often(
  model: Model,
  reports: [Report],
  log: AttemptLog,
  limit: FailureLimit,
) -> Bool {
  calls_for_pause(total_successes(model, reports, log), total_failures(model, reports, log), limit)
}

pub spec fn fleet_fails_too_often(
  reports: [Report],
  log: AttemptLog,
  limit: FailureLimit?,
) -> Bool {
  successes = all_models().sum(model => total_successes(model, reports, log))
  failures = all_models().sum(model => total_failures(model, reports, log))
  limit is some(given) and calls_for_pause(successes, failures, given)
}

pub spec fn calls_for_pause(successes: Int, failures: Int, limit: FailureLimit) -> Bool {
  installs = successes + failures
  if limit.ceiling is some(ceiling) and failures >= ceiling and failures > 0 { return true }
  failures >= limit.min_failures and failures * 10_000 > installs * limit.max_rate
}

pub spec fn should_pause(
  model: Model,
  reports: [Report],
  log: AttemptLog,
  limit: FailureLimit,
  held: [Model],
) -> Bool {
  held.has(model) or fails_too_often(model, reports, log, limit)
}

// There's a pause for each model that should have one and no other, with its totals, in order.
pub spec fn are_pauses_for(
  pauses: [Pause],
  reports: [Report],
  log: AttemptLog,
  limit: FailureLimit,
  held: [Model],
) -> Bool {
  pauses.strictly_sorted((a, b) => a.model < b.model)
    and (every model: Model {
      pauses.any(pause => pause.model == model) == should_pause(model, reports, log, limit, held)
    })
    and every pause in pauses {
      pause.has_totals_of(reports, log)
        and pause.is_called_for == fails_too_often(pause.model, reports, log, limit)
    }
}
