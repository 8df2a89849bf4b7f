# rollout
This Stet package decides which company phones should get an update now. Updating 200,000 phones at once would be reckless, so you start with a small share of them, and widen it as the update proves itself.

You give the package a list of phones, a plan and a record of the installs so far. It returns the phones to update, a reason for each of the rest, and a pause for any model that fails too often. It can also limit how many phones install at once, and pause the whole rollout. Each such decision is called a *round*. The package doesn't contact any phone, and remembers nothing between rounds.

## An example
Add the package to your project with `stet add PATH/TO/THIS/FOLDER acme/rollout`. This program runs three rounds for four phones, and prints the lines below it.

```stet
import acme/rollout {
  AttemptLog, FailureLimit, Fleet, Hours, LogEntry, Model, Phone, Plan, Report, decide,
}

fn main() {
  fleet = Fleet([
    Phone { number: 1001, model: 1, version: 41, battery: 90, free_mb: 8000, local_hour: 23 },
    Phone { number: 1002, model: 1, version: 41, battery: 12, free_mb: 8000, local_hour: 23 },
    Phone { number: 1003, model: 2, version: 41, battery: 90, free_mb: 8000, local_hour: 23 },
    Phone { number: 1004, model: 1, version: 41, battery: 90, free_mb: 8000, local_hour: 23 },
  ])

  plan = Plan {
    version: 42,
    seed: 2027,  // Keep this for the whole rollout, and choose another for the next.
    share: 7500,  // In hundredths of a percent, so this is 75%. Raise it to widen the rollout.
    min_battery: 30,
    min_free_mb: 2000,
    hours: Hours { first: 22, last: 4 },  // From 22:00 to 04:59.
    failure_limit: FailureLimit { min_failures: 10, max_rate: 500 },  // 5%
  }

  // Nothing is remembered between calls, so save these between runs. The report is of installs that
  // aren't in the log.
  reports = [Report { model: 2, successes: 80, failures: 20 }]
  var entries = List<LogEntry>(), held = List<Model>()

  for now in [u32(0), 60, 120] {
    log = AttemptLog { entries, now, timeout: 120, wait: 60, limit: 3 }
    decision = decide(fleet, plan, reports, held, log)
    Console.print("minute {now}: update {decision.to_update()}")

    // Carry each round's pauses into the next, or late successes could lift them.
    held = decision.pauses.map(pause => pause.model)

    for row, outcome in decision.outcomes {
      (number, model) = (fleet.numbers[row], fleet.models[row])
      if outcome == :update {
        // Log the attempt before you tell the phone, so that it counts even if the phone dies.
        entries.push(LogEntry { number, model, start: now, state: :started })
      } else {
        Console.print("  {number}: {outcome.name}")
      }
    }

    // 1001 says that it installed, which is logged under its attempt's start. 1004 never answers.
    if now == 0 { entries.push(LogEntry { number: 1001, model: 1, start: 0, state: :succeeded }) }
  }
}
```
```text
minute 0: update [1001, 1004]
  1002: low_battery
  1003: model_paused
minute 60: update []
  1001: reported_installed
  1002: low_battery
  1003: model_paused
  1004: installing
minute 120: update [1004]
  1001: reported_installed
  1002: low_battery
  1003: model_paused
```

For a larger example, demo/main.stet widens a rollout to 200,000 phones in five stages, under a cap of 5,000. Build it with `stet build demo/main.stet -o tmp/demo`, and run `tmp/demo`.

## What your program has to do
### In each round
1. **Check the readings.** `Percent.of(n)`, `Hour.of(n)` and, for a share or a rate, `BasisPoints.of(n)` return none for a number that's out of range. Putting such a number straight into a `Phone` or a `Plan` panics. No outcome fits a phone whose reading is out of range or unknown, so you have to leave it out or choose a reading for it.
2. **Build the fleet** with `Fleet(phones)`. The list can be in any order, and is never refused.
3. **Log the answers that have come in,** as `succeeded` or `failed`, under the time when each attempt *started*. An install that isn't in the log can go in a `Report`. Never put it in both, or in two reports, or it counts twice. So if your reports are running totals, pass only the latest for each model.
4. **Call `decide(fleet, plan, reports, held, log)`** with the whole rollout's reports and log. You may leave out `held` and `log`, but then pauses don't last and retries aren't limited.
5. **Keep the models of `decision.pauses` as the next round's `held`.** Otherwise late successes can lift a pause, and nobody is asked.
6. **If `decision.is_rollout_paused`, set the plan's `cap` to 0** to keep the rollout stopped. That pause is judged afresh each round, and `held` doesn't carry it over, so late successes can lift it too.
7. **Log `started` for each phone in `decision.to_update()`, and then tell it to update.** That way the attempt counts even if the phone dies. Log all of one round's starts before you decide the next.

### Between runs
Save these four things, and pass them to the next round.

- **Save the plan,** including a `cap` that you've set to 0. Raise its `share` to widen the rollout. Keep its `seed` for the whole rollout, since another seed puts other phones first.
- **Save the log's entries.** They're for one version, so start a new log for the next.
- **Save the reports,** which are also for one version.
- **Save the held models.**

## Outcomes
Each phone's number is scrambled with the plan's seed into a stable place in line, and the plan's share includes the front of that line. A phone gets the first of these outcomes that applies.

| Outcome | When |
|-|-|
| `conflicting_entries` | Its number is listed more than once, and the entries differ in any detail. |
| `up_to_date` | It has the plan's version or a later one. |
| `reported_installed` | One of its attempts succeeded, though the list still shows an older version. |
| `installing` | One of its attempts is open. |
| `gave_up` | Its failed attempts have reached the log's `limit`. A limit of 0 acts as 1. |
| `model_paused` | Its model is held, or the model's totals call for a pause. |
| `rollout_paused` | The plan has a `fleet_limit`, and the whole fleet's totals call for a pause. |
| `not_included` | `place_in_line(number, seed)`, from 0 to 9,999, isn't below the plan's `share`. |
| `waiting_to_retry` | It has failed, and `now` is before its latest start plus its delay. The delay is `wait` after one failed attempt, and doubles with each further one. With a `wait` of 0, it's always one minute. |
| `low_battery` | Its battery is below `min_battery`. |
| `low_storage` | Its free space is below `min_free_mb`. |
| `outside_hours` | Its local hour is outside `hours`. |
| `queued` | It's ready, but the plan's `cap` leaves no room for it in this round. |
| `update` | Nothing holds it back. |

`decision.phones_with(outcome)` lists the phones with one outcome, and `decision.outcome_of(number)` looks up one phone. Phones always come back in order of number.

A fleet counts identical entries once. A number whose entries disagree is also there once, and holds back no other phone, so `decision.phones_with(:conflicting_entries)` names every conflict. If you read the fleet itself, such a number's row is in `fleet.conflicting_rows`, and its readings are all 0.

## The log
The log keeps a phone from being tried too soon or too often. Its entries can be in any order, and no log is refused. Its times are `u32` minutes on your own clock, and a start may be later than `now`. No sum or doubling wraps round or is cut short.

Entries with the same number and start are one attempt. Among them `failed` beats `succeeded`, which beats `started`. An attempt that has only started is open while `now` is before its start plus `timeout`, and has failed from then on.

The log counts phones. A logged number adds one failure to its model's totals if any of its attempts has failed, even if another succeeded. Otherwise it adds one success if any succeeded. It counts alike for each model that its entries name, whatever the list of phones says, and even if it isn't listed.

- **A lost `succeeded` counts as a failure until it's logged,** from the timeout on, even if the list shows the phone as up to date. Logging it late takes back that timeout, so it can lift a pause that isn't held, even at the ceiling. No other added entry takes a failure back.
- **A phone that reports success and then falls back to the old version still counts as a success,** and is never retried, because the package can't tell that from a stale list. To find such phones, look for those that stay in `decision.phones_with(:reported_installed)`, and get a new reading of each. Once a reading from after the success shows the old version, log `failed` under the successful attempt's start. That attempt then counts like any other that failed, toward a retry, the `limit` and a pause.
- **Leaving out a phone's entries gives it a fresh start.** That's how to retry one that `gave_up`. It also takes the phone out of its model's totals, so it can lift the model's pause, unless the model is held.

## The cap
To keep downloads from swamping your network, give the plan a cap, as in `Plan { ..plan, cap: 5000 }`. It's any `u32`, and there's none unless you give one.

A phone is ready if it would get `update` with no cap. A number takes room, once, when it has an open attempt and no successful one, unless its outcome is `up_to_date`. That's so even if it's in conflict or isn't listed, so you can pass one model at a time, if each round gets the whole log. A round's room is the cap less those numbers, and is never below 0, so a cap of 0 updates nobody. As many ready phones as fit get `update`, and the rest are `queued`. Every other outcome, and every pause, is as it would be with no cap.

**Ready phones go in order of `place_in_line(number, seed)`, and those that share a place go in order of number.** So widening a rollout never takes a phone off `to_update`, since the phones that it adds are behind all the others. Being queued earns a phone nothing in the next round, and one that's due a retry goes by its place too. Whether a ready phone is queued depends on the other phones, so a conflict or a low battery ahead of it can give it a turn.

- **Use the log with a cap.** Only the log says who's installing, so without it every round has the whole cap as its room. A phone that keeps failing would also take a turn in every round, and enough of them would stall the line.
- **An attempt that has timed out takes no room,** so make `timeout` longer than a slow download.
- **A start that's wrongly far in the future holds room** until its attempt ends or you leave it out, as when seconds are logged for minutes. As many of those as the cap stop the whole rollout.

## Pauses
A model's totals are its reports' plus the log's. They call for a pause when it has at least `min_failures` failures, and they're more than `max_rate` of its installs. You can also give a ceiling, as in `FailureLimit { min_failures: 10, max_rate: 500, ceiling: 200 }`. That many failures or more call for a pause, whatever the model's successes, `min_failures` and `max_rate`. A ceiling of 0 acts as 1.

To stop a model by hand, add it to `held`, whose order and repeats don't matter. A held model is always among the pauses, even if it has no reports or no phones. Each pause has the model's total `successes` and `failures`, and `is_called_for` says whether those call for it now. If they don't, the model would restart if it were released.

- **A rate is slow to show a fault that starts late.** At 5%, a model with 100,000 successes is still updated after 5,263 failures in a row. A ceiling stops it sooner.
- **A ceiling doesn't limit how many phones are told before the pause.** Only the share and the cap do.
- **Reports name no phone,** so a phone whose failure is only in a report is told to update again, and each of its failures counts. Use the log instead, or one phone that keeps failing can pause its whole model.

### The whole fleet
Each model has to reach its limit alone, so with many models, an update that fails on every phone of a small stage may pause few of them. To stop them all, give the plan a limit for the whole fleet, as in `Plan { ..plan, fleet_limit: FailureLimit { min_failures: 10, max_rate: 500 } }`. There's none unless you give one.

It has the same rules as a model's, and may have a ceiling. It judges the sum of every model's totals, including models that are paused, held or not listed. While that sum calls for a pause, `decision.is_rollout_paused` is true, and every phone gets `rollout_paused` unless an earlier outcome applies. The models' own pauses don't change.

### Resuming a model after a fix
Start the model's totals afresh, so that the fix is judged by its own installs. Old failures would keep it paused, and old successes would hide a bad fix.

1. Decide a round while the model is still held. Use a fresh list that has all of its phones, with no conflicts, since step 3 goes by their outcomes.
2. From then on, leave out the model's reports from before the fix.
3. For each number that's logged under the model, leave out every entry from before the fix, **successes too.** The one exception is that a phone that's `installing` keeps its open attempt, and one that's `reported_installed` keeps its successful attempt, so that neither is told again. Don't log a late answer for an attempt that you've left out.
4. Take the model off `held`.

The attempts that you keep count toward the fix's totals. What you leave out also leaves the whole fleet's totals, which can lift the fleet's pause or bring one on.

## Speed and memory
These are the times for a whole round of 200,000 unsorted phones, from building the fleet to listing every outcome. They were measured together on one four-core Xeon with AVX-512. Each is the median of five runs, which strayed from it by up to about a third.

| The round | Time | Benchmark |
|-|-|-|
| Up to 167,000 reports, and no log | 3.6 ms | bench/hourly.stet |
| The same, on one core | 4.5 ms | bench/hourly.stet |
| The same, on four cores with only AVX2 | 5.1 ms | bench/hourly.stet |
| A cap, and no reports or log | 2.7 to 5.3 ms | bench/cap.stet |
| A log of 400,000 entries | 52 ms | bench/log.stet |

With no log, building the fleet takes most of the time, so reuse it when only the plan or the reports have changed. An unsorted list of 32,768 or more is sorted on up to eight cores, which `STET_CORES` can limit. The log is read on one core.

A fleet takes 20 bytes a phone, or up to 40 if the list had repeats, and 8 more for each conflict. It's sorted in that same memory, apart from lists of the entries whose numbers are equal or very close. A decision takes one more byte a phone, and a cap that queues any phone needs another two while the round is decided.

## What's proved
These hold from the list of phones that you pass in to the lists that you get back, through the fast sort and the vector code.

**Phones and outcomes**
- `Fleet(phones)` holds every listed number once, in order, and no other. A number's row is the entry that was listed, unless its entries disagree. Then, and only then, the row is in `conflicting_rows`, with readings of 0.
- Each listed number has exactly one outcome, the first that applies in the table above. `outcome_of` returns it, and the number is in that outcome's list and no other. A number that wasn't listed has no outcome, and is in no list.
- `to_update` never lists a phone that's in conflict, short of battery or space, outside the hours, already up to date, or of a paused model.
- Nor does it list a phone whose log shows an open or successful attempt, or that has reached the limit on attempts, or is still waiting to retry.
- A phone is only told to update later than the start of each of its logged attempts, so the log can tell a retry from them.

**Widening**
- A share of 0 updates nobody. With a share of 10,000, no phone is `not_included`.
- If you raise the share and change nothing else, each phone that was included keeps its outcome. So none comes off `to_update`, even under a cap.
- If you keep the seed and don't lower the share, an included phone never goes back to `not_included`, whatever else changes. It can still be held back for another reason, or queued.
- `place_in_line` equals a fixed copy of the scramble, for every number and seed, so an edit to the code alone can't move a phone's place.

**The cap**
- Whichever phones are listed, a round never tells more phones to update than it has room for. No phone is queued while there's room left, or when there's no cap.
- A cap only turns `update` into `queued`, and changes no pause.
- Each phone on `to_update` is ahead of each queued one, by place and then by number.

**Pauses**
- A model is paused exactly when it's held or its totals call for it. Its `Pause` has those totals, and `is_called_for` says whether they call for it. They never do if it has no failures.
- `is_rollout_paused` is true exactly when the plan has a `fleet_limit`, and the sum of every model's totals calls for a pause under it. `to_update` is then empty.
- A model's pause that you pass on in `held` lasts, whatever the next round's plan, reports and log are.
- If you add reports and change nothing else, only successes for a model can lift its pause. Even they can't if it's held or has reached the ceiling.
- If time passes or you add log entries, and nothing else changes, a model's failures never fall, so one that has reached the ceiling stays paused. The one exception is adding a `succeeded` for an attempt that had timed out.
- However often a phone is tried, the log counts it at most once in a model's totals.
- An empty log adds nothing to the totals, and gives no phone `reported_installed`, `installing`, `gave_up` or `waiting_to_retry`.

**Order**
- The order of the phones, reports, held models and log entries makes no difference to the fleet, outcomes, lists or pauses. Nor does repeating any of them, except a report, which then counts twice.
- A phone's outcome doesn't depend on the other phones in the list, except that under a cap they can decide between `update` and `queued`.
- `to_update` and `phones_with` are in order of number, and the pauses are in order of model. None has a repeat.

**Every call**
- Building a fleet, deciding, and listing or looking up the outcomes always come to an end.
- No call panics, unless memory runs out, or you give it a value that's out of range: a battery, hour, share or rate, or a row that `fleet.phone(row)` doesn't have.

The laws are in proved.stet, under the same headings. The other claims are beside the code, with their lemmas in src/proofs/. None of this package's code checks its answer at run time.

### Where the proofs stop
- **They don't say that real downloads stay within the cap.** A phone that's still downloading takes no room if it has timed out or isn't in this call's log. So log one round's starts before you decide the next.
- They believe the readings, reports, held models, log and time that you pass in.
- They say nothing about how much time or memory a call takes.
- They're about the source, and not the machine code that it's compiled to.
- They assume the claims of Stet's own libraries, including that its vector sort sorts, and that parallel work gives the result that it would on one core. That sort checks its order as it runs, and can fall back on a plain one.

## What's only tested
Tests check each of these, and no proof does.

- The scramble is a good one: numbers in a run are spread evenly, and another seed puts other phones first. Six places are also compared with a separate program's.
- The compiled AVX2 and AVX-512 code matches a separately written plain version (test/plain.stet), on fleets of up to 200,019 phones, with and without logs of twice as many entries, and with and without a cap. It hasn't been run on ARM.
- A capped rollout with a log gets through its whole line, round after round, even if some phones always fail or never answer. That's tried on 12 phones.
- The steps for resuming a model judge the fix by its own installs and the attempts that are kept, and a phone that's `installing` or `reported_installed` stays so. The tests follow a copy of those steps.
- Real threads lose no conflict when several of them find some at once, and the sort splits its work about evenly.
- `Percent.of`, `Hour.of` and `BasisPoints.of` accept just their ranges.
- The example above prints what's shown, and can be released from another project under `must not panic`. That project proves the sort and the log's totals again, which can take a minute the first time.
