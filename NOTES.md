# Notes

## Rules that must always hold
These hold for all logs, under any limit.

1. Two logs are called equivalent exactly when swapping adjacent independent events can turn one into the other.
2. Two reads of the same resource never count as a conflict, and nor do two updates. An update always conflicts with another event's read or write of that resource.
3. The reordered log keeps every event, never swaps a dependent pair, and never has more events out of place than the second log had.
4. Every difference that I'm shown is real: one log has the event more often than the other, or two paired events conflict and ran in opposite orders.
5. No root cause is hidden from me. A difference with nothing different before it is among the earliest, and every other one is downstream of one that is. Every earliest divergence has a line in the report, or is counted in the line of one that's alike.
6. The order of independent events never changes the pairs or the divergences, apart from their positions.
7. Each divergence that's listed under a limit is also listed with no limit, in the same list, in the same order and with the same cause. The number listed and the number left out add up to the number listed with no limit.
8. A report never refuses the logs that were compared, and refuses any others, but for a remote chance and comparisons that were saved without a fingerprint.

## Other rules
- An event's reads, writes and updates are sets, so their order and repeats don't matter. An event that lists a resource in several of them isn't equal to one that only writes it. Labels and resources are compared byte for byte.
- If one log has more repeats of an event, the ones left out are those that leave the rest best lined up with the conflicting events that both logs have equally often. That is, each repeat counts the earlier reads, writes and updates by such events that conflict with its own, and the pairs' counts differ as little as they can in total. On a tie, the last are left out.
- The repeats are then lined up once more, counting all the other events that were just paired, since a loop that stops early has none that both logs have equally often. A pair whose counts differ is a misfit. An event's new pairs are taken only if the misfits that they replace are at least twice their cost, which is their own misfits plus the further repeats that they skip.
- With no limit, these reversals are listed, and no others.
  - Each that has nothing different before it.
  - For each paired event and each resource that it reads, writes or updates, the one with the first write that overtook it, in each direction.
  - For each paired event and each resource that it reads, the one with the first update that overtook it, in each direction. Updates have no order among themselves, so the first is the one with the shortest chain of dependencies before it, in the log where it's ahead of the read. Ties go by label, reads, writes and updates, and only equal events go by position.
- If no divergence in a knot has a past that both logs share, and nothing outside leads to the knot, its first divergence is the one that's listed as earliest.
- Divergences are listed by the event at which they begin: by the length of the longest chain of dependencies before it, and then by its label, reads, writes and updates. Only equal events go by position, with the first log's ahead. A reversal begins in each log at whichever of its events that log has first, and is listed by the sooner of those two and then by the other.
- In the reordering, an extra event goes as early as its dependencies allow. The paired ones take whichever of three orders has the fewest out of place, and on a tie the first of them. One is chosen for the whole log.
  - *Forward* always takes, of the events that could come next, the one that the first log has soonest.
  - *Backward* fills the order from its end, and always takes the one that the first log has latest.
  - The second log's own order.
- A line for a missing or extra event ends with `; reads ` and what it reads, if anything, and then likewise with `; writes ` and `; updates `. In any line, resources are in byte order, joined by `, `.
- The line that alike divergences share is that of the first of them, in its usual place. `earliest` still lists each one, and `left_out` doesn't count them.
- A report shows a control character in a label or a resource as U+FFFD, so each divergence takes one line. It's for people to read, so quotes aren't escaped.
