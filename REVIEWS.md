# Reviews

## 2027-01-08, at 060db1a: no bug found

### What I tried
All but the last went through an optimized caller in another project.
- 6,060 random rounds of up to 300,001 entries, against a separate Python model of README's rules, with AVX-512, with AVX2 and on one core. They had repeats, conflicts, numbers near 0, 2^63 and 2^64, times at the edge of each timeout and delay, and caps from 0 to the largest. Every list and pause matched.
- Thirteen patterns of numbers meant to slow the sort or the log, such as all equal, sawtooth and differing only in high bits. With 400,000 phones and as many log entries, building the fleet and deciding took at most 0.2 s. Five million phones with four million entries took under 3 s.
- A share of 1% of 200,000 patterned numbers included 1,927 to 2,055, and the next seed chose others.
- A caller can't forge or edit a `Fleet`.
- The demo runs, README's example prints what's shown, and bench/cap.stet's medians were 2.7 to 4.3 ms.

### For the owner to decide
Each of these follows the rules as they're written, but could hurt a user. They use the plan, phone and log settings of TICKET.md's cases: now is 1000, the timeout 120, the wait 60 and the limit 3.

1. **More phones can be downloading than the cap allows.** The cap is 1, the list has 1001 and 1002, and the log has (1001, 990, started), so 1002 is queued. List 1001 again with a battery of 89, or leave it out, and 1002 is told to update while 1001 is still installing. NOTES.md says to update only some models by passing only their phones, and then the other models' downloads take no room: with a cap of 2 and two of model 1 installing, two of model 2 were told to update. An attempt that has timed out takes no room either. Should every open attempt take room?
2. **With a wait of 0, a retry in the same minute is lost.** The log has (1001, 1000, started) and (1001, 1000, failed), so 1001 is told again, and that attempt has the same start. Its `started` and even its `succeeded` lose to the old `failed`, so the phone still gets `update`, and takes no room. Five rounds in one minute told it five times, despite the limit of 3. A wait of 1 told it once. README doesn't warn of this, and unlike the others it wasn't a known gap. Should a wait of 0 act as 1?
3. **A start that's far in the future holds room until then.** With a cap of 1 and (1001, 60000, started), as when seconds are logged for minutes, 1001 is `installing` and 1002 is queued, and they still are at minute 50,000. As many such entries as the cap stop the whole rollout. Should they take room?
4. **Installs that worked can pause their model.** Ten phones are listed on version 42, but the log has only their `started` at 0. Model 1 is paused, with 10 failures and no successes, and README's example would then hold it. The same happens if each `succeeded` is logged under the time when it ended, or if each phone fails once and then succeeds. Should a phone that's up to date count as a failure?
5. **A pause that isn't held can lift with nobody asked, even at the ceiling.** With a ceiling of 1, (5, 0, started) pauses model 1. Add (5, 0, succeeded), and 1001 updates.
6. **With a cap and no log, the line can stall.** With a cap of 5 and failures given only in reports, the same five of 200,000 phones were told in each round.
7. **With no ceiling, a late fault is slow to pause.** A model with 100,000 successes and 5,263 failures is still updated.
8. **The log and the reports are taken on trust.** A log that's kept from version 42 gives 1001 `reported_installed` under a plan for 43, so it never gets 43. Five failures that are both logged and reported count as ten, and pause the model.

## 2027-01-08, at 754f102: no bug found

### What I tried
The first review compared single rounds with a model. This one tried other kinds of caller, from other projects, and whole rollouts.
- **Other builds.** 45 rounds of 0 to 200,000 entries, with conflicts, a log and a cap, gave the same checksums of their lists and pauses in optimized, `--dev`, `--debug` and `--min` builds, in JavaScript and in Wasm, and with `STET_CORES` from 2 to 64. ARM is still untried, since this toolchain has no runtime for it.
- **Several callers at once.** Rounds of 200,000 entries gave the same answers inside `parallel.map` and `cores.compute`, and from Python on 12 threads and after a fork. Stopping 395 calls by a limit on memory or CPU time changed no later answer.
- **A whole rollout.** It had 240 hourly rounds for 200,000 phones in 24 time zones, a widening share, a cap of 5,000, and slow, failed and silent installs. No phone was told too soon or too often, and at most 5,000 were installing. Only the faulty model was paused, and every other phone installed or gave up.
- **Slow input.** 143 logs of 400,000 entries, whose numbers, starts and models were related so as to collide in a hash, took at most 0.1 s each. Five million reports or held models took under 0.04 s. With 200,000 phones at one place, a cap of 5,000 chose the lowest numbers.
- **The same phones going first.** Across 200 seeds, two rollouts' first 1% of 200,000 IMEIs shared 20 phones on average, as chance would, and at most 40. None left out any of the 40 models.
- **Saving between runs.** Log entries, held models, phones, a plan, pauses and outcomes come back from JSON unchanged. A battery, hour, share or cap that's out of range is refused by name.
- **Releasing a caller.** One that uses every public call and a cap is released under `must not panic`, and `stet prove deps` passes there.
- **Memory and time.** A fleet took 20 bytes a phone. A caller that ran 15,000 rounds of varying size grew from 30 MB to about 42 MB. bench/hourly.stet and bench/log.stet met README's times, and a round took 2.4 ms with four copies running at once.

### For the owner to decide
These also follow the rules as they're written, and use the same settings. The first review's eight are still open.

9. **An update that fails on every phone can go on to most of the fleet.** Each model has to reach `min_failures` alone. The list has the numbers 1 to 200,000, each of model `number % 400`. At 1%, 1,990 phones are told, and all fail. Only 11 models are paused, and widening to 100% tells 192,625 phones. With 40 models, all were paused. A model of nine phones is never paused without a ceiling: all nine were tried three times, and timed out each time. Should there be a limit for the whole fleet?
10. **A phone that reports success and then falls back is never retried, and counts as a success.** The numbers 2001 to 3000 are logged as succeeded at 0, and are still listed on version 41 at minute 50,000. All get `reported_installed`, there's no pause even with a ceiling of 1, and 1001 updates. Should that become a failure after a while?
11. **README's way to resume a model credits the fix with the old successes.** It says to leave out only the reports and the failed attempts. With 100,000 successes logged before the fix, and 5,263 failures and no success after it, 1001 still updates. This is gap 7, but from the fix's first install. Should README say to leave out the old successes too?
12. **A ceiling doesn't limit how many phones fail.** With a ceiling of 200, a share of 10,000 and an update that no phone answers, all 200,000 phones were told before the pause, or 5,000 under a cap of 5,000. Should README say that only the share and the cap limit that?
13. **Giving one phone a fresh start can restart its whole model.** The numbers 2001 to 2010 have each failed three times, so model 1 is paused. Leave out 2001's entries to retry it, as README says, and 1001 updates, unless the model is held. README says that this changes the totals, but not that it can lift a pause.
14. **Nothing notices a changed seed.** Of the numbers 1 to 200,000, 1,990 are included at 1%. Widening to 5% with a seed of 2028 makes 1,897 of them `not_included`. README says to keep the seed.
15. **One bad reading stops the round.** A battery of 255, as a phone might give for "unknown", panics in the caller when it's put in a `Phone`. README says to check with `Percent.of`, but no outcome fits such a phone, so the caller has to leave it out or make up a reading. Should it have an outcome?
