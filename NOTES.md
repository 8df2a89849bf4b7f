# Notes

## Open questions about the spec
None.

## Rules that must always hold
1. Widening a rollout never drops a phone that was already included. Under a cap, it never moves one from `update` to `queued` either.
2. A model is paused exactly when it's held or its totals call for it, and a paused model gets no updates. Its totals are its reports' plus the log's.
3. Every listed number has exactly one outcome, whatever order the lists are in. It's `conflicting_entries` exactly when its entries disagree.
4. The SIMD decisions match the plain version's exactly.
5. No phone is told to update when it's short of battery or space, outside the plan's hours, or already on that version or a later one.
6. A phone's place in line depends only on its number and the plan's seed, and no release of this package changes it.
7. Adding reports never restarts a model that's held or has reached the ceiling.
8. Nothing that a caller can read from a fleet or a decision depends on the list's order. One phone's entries in the list, even if they conflict, change no other phone's outcome, except between `update` and `queued` under a cap.
9. No phone is told to update while it has an open or successful attempt, has reached the limit on attempts, or is within its delay.
10. However often a phone is tried, the log counts it at most once in a model's totals.
11. The log's order and repeats change nothing.
12. The only added entry that takes a failure back is a `succeeded` for an attempt that had timed out.
13. Whichever phones are listed, a round never tells more phones to update than it has room for. Its room is the cap less the numbers that have an open attempt and no successful one, and aren't `up_to_date`. It's never below 0.
14. No phone is queued while there's room left, or when there's no cap.
15. A cap only turns `update` into `queued`. It changes no other outcome, and no pause.
16. No phone is told to update while the whole fleet's totals call for a pause. They're the sum of every model's totals, and the plan's `fleet_limit` judges them afresh each round.
17. A phone is only told to update later than the start of each of its logged attempts.

## Other rules
- A share is of the line and not of the fleet, so 1% includes about 1% of the phones, and maybe none of a small fleet.
- A plan covers every model in the fleet. To update only some models, pass only those phones, but still every model's reports and log entries.
- A number whose entries disagree has one row in the fleet, and counts once in its size. All of that row's readings are 0, even those that the entries agree on.
- A model that has reports but no phones in the fleet can still be listed as paused.
- A report that's passed twice counts twice.
- A `max_rate` of 10,000 never pauses a model, though the ceiling or a hold still can.
- If the plan's first and last hours are equal, the window is that one hour. For the whole day, use 0 and 23.
- Only this round's list can show that a phone is up to date. If it's left out or in conflict, its open attempt takes room again.
- With a timeout of 0, an attempt that has only started has failed from its start on.
- A `succeeded` or `failed` entry counts at once, even if its start is later than now. A failed phone then waits until that start plus its delay, even with a wait of 0.
- Entries with the same number and start are one attempt even if they name different models. The number counts for each of those models, including one that only a beaten entry names, and so more than once in the fleet's totals.
