# Notes

## Rules that must always hold
1. **One outcome.** Every listed number has exactly one outcome. It's `conflicting_entries` exactly when its entries disagree.
2. **Order.** Nothing that a caller can read from a fleet or a decision depends on the order of any list, or on repeats in any but the reports. One phone's entries in the list, even if they conflict, change no other phone's outcome, except between `update` and `queued` under a cap.
3. **Unfit phones.** No phone is told to update when it's short of battery or space, outside the plan's hours, or already on that version or a later one.
4. **Places.** A phone's place in line depends only on its number and the plan's seed, and no release of this package changes it.
5. **Widening.** Widening a rollout never drops a phone that was already included. Under a cap, it never moves one from `update` to `queued` either.
6. **Retries.** No phone is told to update while it has an open or successful attempt, has reached the limit on attempts, or is within its delay. It's only told later than the start of each of its logged attempts.
7. **A model's pause.** A model is paused exactly when it's held or its totals call for it, and a paused model gets no updates. Its totals are its reports' plus the log's, which counts a phone at most once, however often it's tried.
8. **Lifting a pause.** Adding reports never restarts a model that's held or has reached the ceiling. The only added log entry that takes a failure back is a `succeeded` for an attempt that had timed out.
9. **The fleet's pause.** No phone is told to update while the whole fleet's totals call for a pause. They're the sum of every model's totals, and the plan's `fleet_limit` judges them afresh each round.
10. **The cap.** Whichever phones are listed, a round tells as many ready phones to update as it has room for, and no more. Its room is the cap less the numbers that have an open attempt and no successful one, and aren't `up_to_date`, and is never below 0. A cap's only effect is to queue the other ready phones, and with no cap, none is queued.
11. **SIMD.** The SIMD decisions match the plain version's exactly.

## Other rules
- A share is of the line and not of the fleet, so 1% includes about 1% of the phones, and maybe none of a small fleet.
- A plan covers every model in the fleet. To update only some models, pass only those phones, but still every model's reports and log entries.
- A model that has reports but no phones in the fleet can still be listed as paused.
- A `max_rate` of 10,000 never pauses a model, though the ceiling or a hold still can.
- If the plan's first and last hours are equal, the window is that one hour. For the whole day, use 0 and 23.
- A `succeeded` or `failed` entry counts at once, even if its start is later than now. A failed phone then waits until that start plus its delay, even with a wait of 0.
- Entries with the same number and start are one attempt even if they name different models. The number counts for each of those models, including one that only a beaten entry names, and so more than once in the fleet's totals.
