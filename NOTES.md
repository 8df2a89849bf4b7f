# Notes

## Open questions about the spec
- **Where do failures come from?** The spec's inputs don't include them. For now the caller passes counts of finished and failed installs for each model, beside the plan.
- **How many failures are too many?** For now the plan says: at least some number of them, and more than some share of all the model's installs so far. So a fault that starts late is slow to show: at 5%, a model with 100,000 successes is still updated after 5,263 failures in a row. The alternative is to judge only recent installs, or to add a number of failures that always pauses.
- **Should a pause last until someone lifts it?** For now the package remembers nothing, so a pause lasts as long as the reports that are passed in call for it. At 5%, a model that's paused for 20 failures in 100 is updated again if 300 late successes come in, and nobody is asked. The alternative is for the caller to pass in the models that stay paused.
- **Should a phone that failed be tried again?** For now it's told to update in every round, since reports don't name phones. So one phone that keeps failing can pause its whole model. The alternative is a report for each phone, with a limit on its tries.
- **What if a phone is listed twice?** For now identical entries count once. Entries that disagree refuse the whole list, since picking one would depend on their order. So one phone that's listed with a battery of both 80 and 79 leaves the other 200,000 with no outcome, and each call names only one such phone. The alternative is an eighth outcome that holds back just those phones.

## Rules that must always hold
1. Widening a rollout never drops a phone that was already included.
2. A paused model gets no updates, and a model is paused exactly when it reports too many failures.
3. Every phone has exactly one outcome, whatever order the lists are in.
4. The SIMD decisions match the plain version's exactly.
5. No phone is told to update when it's short of battery or space, outside the plan's hours, or already on that version or a later one.
6. A phone's place in line depends only on its number and the plan's seed, and no release of this package changes it.

## Other rules
- A share is of the line and not of the fleet, so 1% includes about 1% of the phones, and maybe none of a small fleet.
- A plan covers every model in the fleet. To update only some models, pass only those phones.
- A model that has reports but no phones in the fleet can still be listed as paused.
- A report that's passed twice counts twice.
- A `max_rate` of 10,000 never pauses a model.
- If the plan's first and last hours are equal, the window is that one hour. For the whole day, use 0 and 23.
