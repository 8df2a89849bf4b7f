# Notes

## Open questions about the spec
None.

## Rules that must always hold
1. Widening a rollout never drops a phone that was already included.
2. A model is paused exactly when it's held or its reports call for it, and a paused model gets no updates.
3. Every listed number has exactly one outcome, whatever order the lists are in. It's `conflicting_entries` exactly when its entries disagree.
4. The SIMD decisions match the plain version's exactly.
5. No phone is told to update when it's short of battery or space, outside the plan's hours, or already on that version or a later one.
6. A phone's place in line depends only on its number and the plan's seed, and no release of this package changes it.
7. Adding reports never restarts a model that's held or has reached the ceiling.
8. Nothing that a caller can read from a fleet or a decision depends on the list's order, and one phone's conflict changes no other phone's outcome.

## Other rules
- A share is of the line and not of the fleet, so 1% includes about 1% of the phones, and maybe none of a small fleet.
- A plan covers every model in the fleet. To update only some models, pass only those phones.
- A number whose entries disagree has one row in the fleet, and counts once in its size. All of that row's readings are 0, even those that the entries agree on.
- A model that has reports but no phones in the fleet can still be listed as paused.
- A report that's passed twice counts twice.
- A `max_rate` of 10,000 never pauses a model, though the ceiling or a hold still can.
- If the plan's first and last hours are equal, the window is that one hour. For the whole day, use 0 and 23.
