# Reviews

## 2027-01-08, at 060db1a: no bug found

### What I tried
All but the last went through an optimized caller in another project.
- 6,060 random rounds of up to 300,001 entries, against a separate Python model of README's rules, with AVX-512, with AVX2 and on one core. They had repeats, conflicts, numbers near 0, 2^63 and 2^64, times at the edge of each timeout and delay, and caps from 0 to the largest. Every list and pause matched.
- Thirteen patterns of numbers meant to slow the sort or the log, such as all equal, sawtooth and differing only in high bits. With 400,000 phones and as many log entries, building the fleet and deciding took at most 0.2 s. Five million phones with four million entries took under 3 s.
- A share of 1% of 200,000 patterned numbers included 1,927 to 2,055, and the next seed chose others.
- A caller can't forge or edit a `Fleet`.
- The demo runs, README's example prints what's shown, and bench/cap.stet's medians were 2.7 to 4.3 ms.

### For the owner to decide
Each of these follows the rules as they're written, but could hurt a user. They use the plan, phone and log settings of TICKET.md's cases: now is 1000, the timeout 120, the wait 60 and the limit 3.

1. **More phones can be downloading than the cap allows.** The cap is 1, the list has 1001 and 1002, and the log has (1001, 990, started), so 1002 is queued. List 1001 again with a battery of 89, or leave it out, and 1002 is told to update while 1001 is still installing. NOTES.md says to update only some models by passing only their phones, and then the other models' downloads take no room: with a cap of 2 and two of model 1 installing, two of model 2 were told to update. An attempt that has timed out takes no room either. Should every open attempt take room?
2. **With a wait of 0, a retry in the same minute is lost.** The log has (1001, 1000, started) and (1001, 1000, failed), so 1001 is told again, and that attempt has the same start. Its `started` and even its `succeeded` lose to the old `failed`, so the phone still gets `update`, and takes no room. Five rounds in one minute told it five times, despite the limit of 3. A wait of 1 told it once. README doesn't warn of this, and unlike the others it wasn't a known gap. Should a wait of 0 act as 1?
3. **A start that's far in the future holds room until then.** With a cap of 1 and (1001, 60000, started), as when seconds are logged for minutes, 1001 is `installing` and 1002 is queued, and they still are at minute 50,000. As many such entries as the cap stop the whole rollout. Should they take room?
4. **Installs that worked can pause their model.** Ten phones are listed on version 42, but the log has only their `started` at 0. Model 1 is paused, with 10 failures and no successes, and README's example would then hold it. The same happens if each `succeeded` is logged under the time when it ended, or if each phone fails once and then succeeds. Should a phone that's up to date count as a failure?
5. **A pause that isn't held can lift with nobody asked, even at the ceiling.** With a ceiling of 1, (5, 0, started) pauses model 1. Add (5, 0, succeeded), and 1001 updates.
6. **With a cap and no log, the line can stall.** With a cap of 5 and failures given only in reports, the same five of 200,000 phones were told in each round.
7. **With no ceiling, a late fault is slow to pause.** A model with 100,000 successes and 5,263 failures is still updated.
8. **The log and the reports are taken on trust.** A log that's kept from version 42 gives 1001 `reported_installed` under a plan for 43, so it never gets 43. Five failures that are both logged and reported count as ten, and pause the model.
