# Reviews

## 2027-01-08, at 14193a4
I found no bug in the code. One sentence of NOTES.md promises more than the package does, and some known gaps are for the owner to decide.

### What I tried
- 60,000 random pairs of logs, of up to about 20 events, with many repeats, ties and updates, through a separate project that imports the package. Given the pairs, a new model written from NOTES.md agreed on every divergence, its order and its cause, and on the reordering. Shuffling independent events changed only positions, and a limit did just what README.md says.
- Over 200,000 loops with one known skip or race, cut short at different points.
- Ten large shapes, each at two sizes, most up to a million events: all equal, all independent, random repeats, one event with a million resources, and others. None was quadratic beyond its output, and the slowest took 8 s.
- Empty logs, odd text in labels and resources, and limits of -1, 0 and the largest Int. Every one of these comparisons was saved as JSON and as bytes, and read back equal. Both demos run, and `compare` can still be passed as a function of two logs.

### NOTES.md promises too much
It says "a skipped event is found if the loop goes on for two more passes, and a lone race isn't explained away". That held wherever all the passes had the same order, and the whole run stopped a pass or more early. It doesn't hold for threads that loop at their own pace. The answers below follow NOTES.md's exact rule for repeats, which the owner has accepted, so I take that sentence to be at fault, and not the code.
- **A race isn't shown.** `put` writes n, and `get` reads n and writes r. First is `put get` 1,000 times. In second the reader is late once and then dies: `put get` 10 times, `put put get`, and `put` 988 times. The sentence calls for one reversal. None is listed, and the root cause is `missing: "get" (first[21])`.
- **A skip is shown as a race.** `a` and `b` write n. First is `a b b a a b a b`. Second is `a b a a b`, which skips a `b`, runs two more of each and stops. The sentence calls for three missing events alone. Two reversals are listed too, one as the root cause.

### For the owner to decide
1. **Should a limit be strict?** The ticket says "at most that many", but the earliest are never cut, to keep rule 5 (the open question in NOTES.md). So the report that the ticket complains of can still happen. First is a million `hit`s that only update n, and second stops halfway. With a limit of 20, the report has 500,000 lines (21 MB). If 2,000 `hit`s cross 2,000 reads of n, it has 4 million (348 MB).
2. **Is it acceptable that one skipped job looks like 2,000 races?** You accepted that repeats are a guess when two unusual inputs were known to mislead. These two are more ordinary. In each, three events are missing and nothing else changed, and ids in the labels give just those three.
   - `push` writes q, `take` writes q and w, and `parse` and `save` write w. First is `push take parse save` 1,000 times, and second lacks positions 5 to 7. It lists 1,996 reversals, though the root cause is right.
   - First is `lock work unlock` 1,000 times, all writing t, and second lacks positions 3, 1000 and 2000. It lists 1,330 reversals, and one of them is the root cause.
3. **Should the reordering cope with one early event and one late one?** `w` writes x and `r` reads it. `v` writes y and `s` reads it. Threads a to d have 500 steps each, where a's read x and c's read y. First is `w a1 b1 a2 b2 … r s d1 c1 d2 c2 … v`, and second is `b… d… r w a… c… v s`. The reordering has 502 out of place, where 2 is possible, so a diff of it is mostly noise. README.md allows this.
4. **Should `report` refuse the wrong logs?** With `good` as just `prints` and `bad` as just `crashes`, `compare(good, bad).report(bad, good)` says with no warning that "prints" is extra and "crashes" is missing.

## 2027-01-08, at 4caab7d
I found no bug. I looked where the review above didn't, through a separate project that imports the package. Its four questions are still open, and the sentence of NOTES.md that it faults is unchanged.

### What I tried
- **The pairs,** which it took as given. A new model of NOTES.md's rule for repeats agreed on 20,000 random pairs of logs, of up to about 200 events.
- **Changing one thing,** on those logs. Swapping the two logs mirrored the pairs, the divergences and which are earliest. Adding an unrelated program's events changed none of the other divergences, their order or their causes.
- **Known answers,** about 20,000 of each, among many repeats. One event dropped, or a run cut short, gave only missing events. One unrepeated event moved left at most one out of place. A start that both logs share was always paired, and in 6,000 pairs of runs of a racy counter, with and without a spin lock, nothing in it was blamed.
- **The last three tickets' promises to keep the old answers,** against builds from before each, on 20,000 pairs of logs. They all held. At 400,000 events, comparing took 1.9 to 2.2 s, and 2.1 s before the limit was added.
- **16 large shapes,** at 100,000 and 400,000 events, such as long labels that are nearly equal, a barrier with each kind of conflict, and thousands of unevenly repeated events. None was quadratic.
- **Other callers and text.** Every Unicode character as a label took one line. Sixteen tasks that compared shared logs gave the same reports as one did, and JavaScript and WebAssembly builds matched a native one on 300,000 events. A caller can't build an event with unsorted resources. `stet release --scripts` passes.

### For the owner to decide
README.md allows each of these, so I don't count them as bugs.
1. **May a limit hide the failure behind harmless polls?** For N from 0 to 99, first has `poll N`, which only reads q, and then `job N ok`, which writes q. Second polls twice each time, and has `job 70 fails` in place of `job 70 ok`. The only root cause is the extra `poll 0`. The failure is line 72 of 102, and with a limit of 20 the report shows just 20 extra polls and `and 82 more`. The labels already have ids, so README.md's advice doesn't help. Leaving the polls out of the logs would.
2. **Should a limit bound memory?** This adds to question 1 above. First is n `hit`s that only update a counter, and then n `peek`s that only read it. Second has the peeks first. With a limit of 20, comparing and reporting took 1 GB at n = 2,000, and 3.8 GB at n = 4,000. At that rate, logs of just 20,000 events would need 24 GB, which I didn't run.
3. **Are minutes acceptable when many wide events cross?** README.md's examples take 2 and 4.5 seconds, but the time grows as updates × reads × resources, even with a limit of 20. In each of these, first has all the updates and then all the reads, and second has the reads first.
   - 3,000 updates and 3,000 reads, all of the same 3,000 resources, took 79 s to compare. With 1,000 of each, it was 1.4 s.
   - 2,000 updates and 2,000 reads, which share one resource and each have 1,999 of their own, took 11 s to compare and 179 s to report.
