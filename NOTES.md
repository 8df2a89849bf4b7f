# Notes

## Open questions about the spec
- **Where do failures come from?** The spec's inputs don't include them. For now the caller passes counts of finished and failed installs for each model, beside the plan.
- **How many failures are too many?** For now the plan says: at least some number of them, and more than some share of the model's installs.
- **Should a pause last until someone lifts it?** For now the package remembers nothing, so a pause lasts as long as the reports that are passed in call for it. Late successes can end one.
- **What if a phone is listed twice?** For now identical entries count once. Entries that disagree refuse the whole list, since picking one would depend on their order.

## Rules that must always hold
1. Widening a rollout never drops a phone that was already included.
2. A paused model gets no updates, and a model is paused exactly when it reports too many failures.
3. Every phone has exactly one outcome, whatever order the lists are in.
4. The SIMD decisions match the plain version's exactly.
5. No phone is told to update when it's short of battery or space, outside the plan's hours, or already on that version or a later one.
6. A phone's place in line depends only on its number and the plan's seed, and no release of this package changes it.

## Other rules
- A share is of the line and not of the fleet, so 1% includes about 1% of the phones, and maybe none of a small fleet.
- A plan covers every model in the fleet. To update only some models, pass only those phones.
- A model that has reports but no phones in the fleet can still be listed as paused.
- A report that's passed twice counts twice.
- A `max_rate` of 10,000 never pauses a model.
- If the plan's first and last hours are equal, the window is that one hour. For the whole day, use 0 and 23.
