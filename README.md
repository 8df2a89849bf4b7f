# rollout
A Stet package that decides which company phones should get an update now. Each phone's number is scrambled into a stable place in line, and a plan includes the front of that line. Vector code then tests each phone's version, model, battery, free space and local hour. You get the phones to update, a reason for each of the rest, and a pause for any model that fails too often.

Add it to a project with `stet add PATH/TO/THIS/FOLDER acme/rollout`.

```stet
import acme/rollout { FailureLimit, Fleet, Hours, Phone, Plan, Report, decide }

fn main() {
  fleet = Fleet([
    Phone { number: 1001, model: 1, version: 41, battery: 90, free_mb: 8000, local_hour: 23 },
    Phone { number: 1002, model: 1, version: 41, battery: 12, free_mb: 8000, local_hour: 23 },
    Phone { number: 1003, model: 2, version: 41, battery: 90, free_mb: 8000, local_hour: 23 },
    Phone { number: 1004, model: 1, version: 41, battery: 90, free_mb: 8000, local_hour: 23 },
  ])

  plan = Plan {
    version: 42,
    seed: 2027,  // Keep this for the whole rollout, and choose another for the next.
    share: 7500,  // In hundredths of a percent, so this is 75%. Raise it to widen the rollout.
    min_battery: 30,
    min_free_mb: 2000,
    hours: Hours { first: 22, last: 4 },  // From 22:00 to 04:59.
    failure_limit: FailureLimit { min_failures: 10, max_rate: 500 },  // 5%
  }

  // Pass every report for this version so far, since nothing is remembered between calls.
  var reports: List<Report> = [Report { model: 2, successes: 80, failures: 20 }]
  decision = decide(fleet, plan, reports)

  Console.print("update {decision.to_update()}")
  for row, number in decision.numbers { Console.print("{number}: {decision.outcomes[row].name}") }
  for pause in decision.pauses { Console.print("model {pause.model} is paused") }

  // Carry each round's pauses into the next, or late successes could lift them.
  held = decision.pauses.map(pause => pause.model)
  reports.push(Report { model: 2, successes: 300, failures: 0 })
  for pause in decide(fleet, plan, reports, held).pauses {
    why = if pause.is_called_for { "its reports call for it" } else { "it's held" }
    Console.print("model {pause.model} is still paused, since {why}")
  }
}
```
```text
update [1001, 1004]
1001: update
1002: low_battery
1003: model_paused
1004: update
model 2 is paused
model 2 is still paused, since it's held
```

A phone gets the first of these outcomes that applies.

| Outcome | When |
|-|-|
| `conflicting_entries` | Its number is listed more than once, and the entries differ in any detail. |
| `up_to_date` | It has the plan's version or a later one. |
| `model_paused` | Its model is held, or the model's reports call for a pause. |
| `not_included` | `place_in_line(number, seed)`, from 0 to 9,999, isn't below the plan's `share`. |
| `low_battery` | Its battery is below `min_battery`. |
| `low_storage` | Its free space is below `min_free_mb`. |
| `outside_hours` | Its local hour is outside `hours`. |
| `update` | Nothing holds it back. |

`decision.phones_with(outcome)` lists the phones with one outcome, and `decision.outcome_of(number)` looks up one phone. Phones always come back in order of number. `Fleet(phones)` counts identical entries once, and never refuses a list. A number whose entries disagree is also there once, and holds back no other phone, so `decision.phones_with(:conflicting_entries)` names every conflict. If you read the fleet itself, such a number's row is in `fleet.conflicting_rows`, and its readings are all 0.

Check numbers from outside with `Percent.of(n)`, `Hour.of(n)` and, for a share or a rate, `BasisPoints.of(n)`. These return none for a number that's out of range, whereas putting it straight into a `Phone` or a `Plan` panics.

demo/main.stet widens a rollout to 200,000 phones in five stages. Build it with `stet build demo/main.stet -o tmp/demo`, and run `tmp/demo`.

## Pauses
A model's reports call for a pause when it has at least `min_failures` failures, and they're more than `max_rate` of its installs.

A rate is slow to show a fault that starts late: at 5%, a model with 100,000 successes is still updated after 5,263 failures in a row. To stop sooner, give a ceiling, as in `FailureLimit { min_failures: 10, max_rate: 500, ceiling: 200 }`. That many failures or more also call for a pause, whatever the model's successes, `min_failures` and `max_rate`. A ceiling of 0 acts as 1.

A model's reports are added up, so count each install in just one of them. If you keep running totals, pass only the latest for each model. Reports name no phone, so a phone that failed is told to update again, and each of its failures counts. One phone that keeps failing can pause its whole model.

**To make a pause last,** pass the models of one round's pauses as the next round's `held`, as the example does, and save that list between runs. Otherwise late successes can lift a pause, and nobody is asked. To stop a model by hand, add it to the list, whose order and repeats don't matter. A held model is always among the pauses, even if it has no reports or no phones. Each pause has the model's total `successes` and `failures`, and `is_called_for` says whether its reports call for it now. If they don't, the model would restart if it were released.

**To resume a model after a fix,** release it by taking it off `held`, and leave out its reports from before the fix. Releasing it doesn't lift a pause that its reports still call for.

## Speed
bench/hourly.stet decides a rollout afresh every hour, from a new unsorted list of 200,000 IMEIs and up to 167,000 reports. These are its times for one round, on an EPYC with AVX-512.

| Step | Four cores | One core |
|-|-|-|
| `Fleet(phones)` | 1.1 ms | 1.8 ms |
| `decide` | 0.2 ms | 0.2 ms |
| `phones_with`, for every outcome | 0.3 ms | 0.3 ms |

With only AVX2, a round takes about 2.4 ms on four cores, or 4.3 ms on one. bench/main.stet times the plain version, which takes about 4 ms just to decide, and some tiny and unusual lists. A round with 500 conflicts takes about as long as one with 500 identical repeats.

Building the fleet costs more than deciding, so reuse it when only the plan or the reports have changed. It takes 0.4 ms if the phones are already in order of number. An unsorted list of 32,768 or more is sorted on up to eight cores, which `STET_CORES` can limit. A fleet takes 20 bytes a phone, or up to 40 if the list had repeats, and 8 more for each conflict. It's sorted in that same memory, apart from lists of the entries whose numbers are equal or very close. A decision takes one more byte a phone.

## What's proved
These hold from the list of phones that you pass in to the lists that you get back, through the fast sort and the vector code.

- `Fleet(phones)` holds every listed number once, in order, and no other. A number's row is in `conflicting_rows`, with readings of 0, exactly when its entries disagree. Otherwise the row is the entry that was listed.
- Each listed number has exactly one outcome, the one in the table above, which is `conflicting_entries` exactly when its entries disagree. `outcome_of` returns it, and the number is in that outcome's list and no other. A number that wasn't listed has no outcome, and is in no list.
- `to_update` never lists a phone that's in conflict, short of battery or space, outside the hours, already up to date, or of a paused model. A share of 0 updates nobody, and one of 10,000 leaves nobody out.
- The same phones, reports and held models, in any order, give the same fleet, outcomes, lists and pauses. Repeating a phone's entry or a held model changes nothing either. A phone's outcome doesn't depend on other numbers' entries, whether or not they conflict.
- Widening a rollout changes nothing for a phone that was already included, and takes none off `to_update`. With the same seed and no smaller a share, it never goes back to `not_included`, even if its readings, the other phones, the reports or the held models change.
- A model is paused exactly when it's held or its reports call for it. Its `Pause` has its total successes and failures, and `is_called_for` is true exactly when the reports call for it, which they never do for a model with no failures.
- Adding reports never restarts a model that's held or has reached the ceiling, and a pause that's carried into the next round lasts, whatever that round's plan and reports are. While the failure limit stays the same and the model isn't released, adding reports can't lift any pause unless they have successes for that model.
- `to_update` and `phones_with` are in order of number, and the pauses are in order of model. None has a repeat.
- `place_in_line` equals a fixed copy of the scramble, for every number and seed, so an edit to the code alone can't move a phone's place.
- Building a fleet, deciding, and listing or looking up the outcomes always come to an end.
- No call panics, unless memory runs out, or you ask `fleet.phone(row)` for a row that the fleet doesn't have.

The laws are in proved.stet. The other claims are beside the code, with their lemmas in src/proofs/. None of this package's code checks its answer at run time.

### Where the proofs stop
- They say nothing about how much time or memory a call takes.
- They're about the source, and not the machine code that it's compiled to.
- They assume the claims of Stet's own libraries, including that its vector sort sorts, and that parallel work gives the result that it would on one core. That sort checks its order as it runs, and can fall back on a plain one.
- They believe the readings, reports and held models that you pass in.

## What's only tested
- That the scramble is a good one: numbers in a run are spread evenly, and another seed puts other phones first. Six places are also compared with a separate program's.
- That the compiled AVX2 and AVX-512 code matches a separately written plain version (test/plain.stet), on fleets of up to 200,019 phones. It hasn't been run on ARM.
- That real threads lose no conflict when several of them find some at once, and that the sort splits its work about evenly.
- That `Percent.of`, `Hour.of` and `BasisPoints.of` accept just their ranges.
- That the example above prints what's shown, and can be released from another project under `must not panic`. That project proves the sort again, which takes about 20 seconds the first time.
