# tracediff
Two runs of a concurrent program never log their events in quite the same order, so an ordinary diff of their logs is mostly noise. This Stet package compares two logs while ignoring the order of independent events, and points to the earliest differences that could matter.

## Comparing two logs
Add this folder to your project with `stet add DIR traces/tracediff`. Then turn each log into a list of events, and say which resources each event reads and writes. A resource is any name that you choose.

```stet
import traces/tracediff { Event, compare }

fn main() {
  // Each event writes a resource that stands for its thread, which keeps that thread in order.
  tick = Event("clock ticks", writes: ["clock"])
  save = Event("ann saves", writes: ["ann", "file"])
  load = Event("bob loads", reads: ["file"], writes: ["bob"])
  good = [tick, save, load, Event("bob prints", writes: ["bob"])]
  bad = [load, Event("bob crashes", writes: ["bob"]), save, tick]

  Console.print(compare(good, bad).report(good, bad))
}
```
```text
reversed on file: "ann saves" (first[1], second[2]) and "bob loads" (first[2], second[0])
  then extra: "bob crashes" (second[1]); writes bob
  then missing: "bob prints" (first[3]); writes bob
```
In the bad run, Bob loaded the file before Ann saved it, and then crashed. The tick moved too, but nothing depends on it.

Only the order of conflicting events matters. Two events *conflict* if one writes a resource that the other reads, writes or [updates](#updates), or if one updates a resource that the other reads. A thread's own events are kept in order only through a resource.

Events in the two logs are *paired* only if their labels, reads, writes and updates are equal. So keep times and addresses out of them, and put in any value whose change you want to see. An event whose label or resources changed is reported as one missing event and one extra one.

For a longer example, run `stet run demo/main.stet` in this folder.

## Reading the report
If swapping adjacent independent events can turn one log into the other, the report is `the logs are equivalent`. Otherwise each line is a difference, called a *divergence*, and gives its events' positions in the logs, counting from 0.
- A `missing` event is only in the first log, and an `extra` one is only in the second. The line ends with what the event reads, writes and updates.
- Two `reversed` events conflict, and ran in opposite orders. The line names just the resources that they conflict on, and gives the events in the first log's order.

Look first at the lines that aren't indented. These are the *earliest* divergences, or root causes, and include each one for which all that led up to it went the same way in both logs. The lines that begin with `then` are *downstream* of the root cause above them: a chain of conflicts, in either log or both, leads to them from it. They may be its effects, but needn't be.

To use the findings in your own code, read the `Comparison` that `compare` returns.

| Member | What it is |
|-|-|
| `is_equivalent()` | Whether the logs are equivalent. |
| `earliest` | The divergences to look at first. Each is `:missing(at)`, `:extra(at)` or `:reversed(before, after)`. |
| `downstream` | The other divergences, each with the index in `earliest` of its `cause`. |
| `pairs` | The positions of each event that both logs have. |
| `reordering` | The second log's positions, in an order that resembles the first. `reordering.map(at => second[at])` is that log, which suits an ordinary diff. |
| `left_out` | How many more divergences would have been listed with no limit. |
| `is_over_limit` | Whether `earliest` alone exceeds the limit. |
| `fingerprint` | A hash of the two logs, by which `report` knows them. |
| `report(first, second)` | The divergences as text. The function `describe(divergence, first, second)` gives the line for one. |

## Shortening the report
To get just a screenful, give a `limit`, which is a whole number from 0 up.

```stet
import traces/tracediff { Event, compare }

fn main() {
  good = List.filled_by(1000, job => Event("job {job}", writes: ["queue"]))
  bad = good[..1]

  Console.print(compare(good, bad, limit: 2).report(good, bad))
}
```
```text
missing: "job 1" (first[1]); writes queue
  then missing: "job 2" (first[2]); writes queue
and 997 more
```
The comparison lists the earliest divergences, and then the downstream ones in their usual order, until it has that many in all. A limit doesn't change `pairs`, `reordering` or `is_equivalent()`.

The earliest are all listed even if they exceed the limit, so that no root cause is hidden, and a limit of 0 gives just those. When they do exceed it, those that are *alike* share one line of the report, with an ending such as `; and 2 more like it`. Divergences are alike if they're of the same kind, and have equal events in the same order.

## Updates
An *update* is a change that may swap places with any other update of the same resource, such as adding to a counter. It still matters which updates come before a read or a write. Here two workers add to a counter, under a lock that guards only that counter, so taking and releasing the lock are updates too.

```stet
import traces/tracediff { Event, compare }

fn count_job(worker: Text) -> List<Event> {
  [
    Event("{worker} locks", writes: [worker], updates: ["mutex"]),
    Event("{worker} adds one", writes: [worker], updates: ["done"]),
    Event("{worker} unlocks", writes: [worker], updates: ["mutex"]),
  ]
}

fn main() {
  total = Event("total", reads: ["done"])
  good = count_job("ann") + count_job("bob") + [total]
  also_good = count_job("bob") + count_job("ann") + [total]
  bad = count_job("bob") + [total] + count_job("ann")

  Console.print(compare(good, also_good).report(good, also_good))
  Console.print(compare(good, bad).report(good, bad))
}
```
```text
the logs are equivalent
reversed on done: "ann adds one" (first[1], second[5]) and "total" (first[6], second[3])
```
An event may list a resource in several sets, and then conflicts wherever any of those uses would. So one that uses the counter's value, as in taking a ticket number, should both read and update it.

## Limits and warnings
### Repeated events are paired by a guess
The logs can't settle which repeats of an event correspond, and the guess needn't give the shortest explanation. A wrong one shows a skipped event as a long run of reversals, or a race as a skipped event. **To avoid that, put an id in the label that's the same in each run,** such as the number of the job or the pass.

For example, in a thread that runs `lock work unlock` 1,000 times, each of these gives over 1,000 reversals, with one of them as the root cause:
- The second run skips a `work` and its `unlock`, and stops a pass early.
- It skips an early `lock`, and has one more at its end.
- It skips a `lock`, a `work` and an `unlock`, hundreds of passes apart.

A worker that skips one whole job can give as many, and a skipped event can be shown as a race however many passes follow it. If a thread reads too late and then dies while the others go on, that race can be shown as a skipped read.

### A harmless difference can hide a real one
The logs can't settle whether a difference mattered, so a harmless one can be named as the cause of a real one, which a limit may then cut. Say that a worker polls a queue before each of 100 jobs, and in the bad run it polls twice each time and job 70 fails. The first extra poll is the root cause, and with a limit of 20 the report has 20 extra polls and `and 82 more`, but not the job that failed.

Ids in the labels don't help. **Leave out of both logs any events whose number varies between good runs,** such as polls and retries. Without the polls, the report has just that job.

### An update is your promise
The package can't check that updates may swap places. If the order of two did matter, as with adding and doubling, that race won't be shown.

### Not every reversal is listed
Logs of n events can have about n²/2 reversals. Every one with nothing different before it is listed, so n updates and m reads can give n × m earliest divergences, if they all cross and nothing else orders them. The number of other reversals listed is at most in proportion to the reads, writes and updates in the logs. NOTES.md says which those are.

### The reordering needn't be the closest
The number of events *out of place* in an order is the fewest paired events that must be struck from it to leave the other paired ones in the first log's order. The reordering has at most one if moving one event of the first log, which has no repeats, gives a log that's equivalent to the second. Beyond that it needn't have the fewest possible. If some events ran early and others late, the paired ones may just keep the second log's order.

### A report needs the logs that were compared
`report` refuses logs that aren't equal, event for event and in order, to the two that were compared. It panics with `these aren't the logs that were compared`, even if no difference was found, and even in another run that opens a saved comparison.

It goes by a 64-bit hash (XXH64), so there's a chance of about 1 in 2^64 that it misses wrong logs, and it's no defense against logs that are made to fool it. A comparison that was saved without a `fingerprint` isn't checked, and nor is `describe`. Given the wrong logs, those may panic or name the wrong events.

### Time, memory and size
- `compare`'s time and memory grow about in proportion to the logs and the divergences listed. Two logs of a million events each took 6 to 9 seconds, when they raced throughout.
- Each resource that crossing updates and reads share adds a little time. 1,000 updates that crossed 1,000 reads, all of the same 1,000 resources, took 2 seconds.
- `report`'s time usually grows with the logs and the text that it returns, however many resources the events have. It took 4 to 5 seconds for 4 million reversals of events with 2,000 resources each. It's slower if many such events also conflict with many that they aren't reversed with.
- **A limit doesn't bound memory, or make comparing faster,** since every divergence is found before any is left out.
- A report can be long despite a limit. If a run lacks 500,000 different events that are independent of all others, each has a line.
- `compare` panics if a limit is negative, or if the logs have more than 2^30 events or dependencies between them, where a run of reads or updates may count as one more event.

## What's proved
For all logs, with or without updates or a limit, `compare` never runs forever, and these hold whenever it returns. Nothing proves that a call never panics.

Conflicts and order:
- Two events conflict exactly when one writes a resource that the other uses, or updates one that the other reads. So two reads never do, and nor do two updates.
- Two logs are called equivalent exactly when swapping adjacent independent events can turn one into the other.
- The reordering has every event of the second log once, and never swaps two that conflict. If the logs are equivalent, it gives the first log exactly.
- The reordering never has more events out of place than the second log.

Pairs and divergences:
- The pairs join equal events one to one, and the repeats of an event in order. As many events as possible are paired.
- Every listed divergence is real, and none is listed twice. A missing or extra event is unpaired, and its log has it more often than the other does. A reversal is of two paired events that conflict and come in opposite orders.
- If `left_out` is 0, every unpaired event is listed, and of any two events that are reversed, at least one is in a listed reversal.

Causes:
- Logs that aren't equivalent have an earliest divergence.
- No root cause is hidden. A divergence is in `earliest` if all that led up to it went the same way in both logs. Every other one, listed or not, is downstream of one in `earliest`.
- Anything else in `earliest` stands for a *knot*, which is a set of divergences that are all downstream of each other. It's the only one there from its knot, and it isn't downstream of any divergence outside the knot.
- Each `cause` points to the first one in `earliest` that its divergence is downstream of.

Limits:
- A limit only cuts the end off `downstream`. It changes no `cause`, nor `pairs`, `reordering` or `earliest`.
- Nothing is left out unless the limit is reached. The limit is exceeded only if `earliest` alone exceeds it, and then nothing else is listed. `is_over_limit` is true exactly then.
- The number listed and `left_out` add up to the number listed with no limit.

Two steps of the report are proved too. A comparison's own logs pass the report's check. And when divergences are gathered to share lines, each is alike to just one of those that get a line, and each line's count is exact.

**It isn't proved that the right repeats of an event are paired.** *Real*, *reversed*, *root cause* and *out of place* all go by `pairs`. After [a wrong guess](#repeated-events-are-paired-by-a-guess), a race that happened may not be shown, and one that didn't may be called the root cause.

The claims are on `compare` and `limit_only_shortens` in tracediff.stet, on `conflicts_with` in src/events.stet and on `gather_alike` in src/alike.stet. Their main terms are defined in src/resemblance.stet, and in swaps.stet, influence.stet and listing.stet in src/proofs/. They assume the claims of Stet's own std, graph and xxh packages.

## What's only tested
These are checked on examples, and on generated logs against slow, plain models:
- Which repeats are paired when one log has more of them, including on a tie.
- Exactly which reversals are listed, and so how many.
- The order in which the divergences are listed, and that it's a knot's first that stands for it.
- Exactly which reordering is given, if the logs aren't equivalent, and that moving one event leaves at most one out of place.

These are checked on examples and generated logs too:
- Shuffling independent events changes nothing in the pairs and divergences but the positions.
- If a whole log is one loop, with the same order in each pass, and it stops a pass or more early, one swap of conflicting neighbors is the only reversal. One skipped event gives none, if two more passes follow it.
- The text of a report has a line for each listed divergence, under its cause, and a last one if any were left out. That of a missing or extra event gives its label, reads, writes and updates. Over the limit, alike ones share a line that counts them.
- A report accepts the logs that were compared and refuses others, also after the comparison is saved as JSON or bytes and opened again.

Only examples check the wording of those lines, the speed on long logs and on events with many resources, and that a comparison saved by an earlier version still opens.

NOTES.md has the finer rules, and AGENTS.md says how the code is laid out.
