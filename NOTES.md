# Notes

## Open questions
- **When are two events the same?** SPEC.md doesn't say. Here they need the same label, the same reads and the same writes. So an event whose resources changed is reported as one missing event and one extra one.
- **Are a thread's events ordered?** SPEC.md names only resources, so only if they conflict. A user keeps a thread in order by having each of its events write a resource that stands for the thread.

## Rules that must always hold
1. Two logs are called equivalent exactly when swapping adjacent independent events can turn one into the other.
2. The reordered log keeps every event and never swaps a dependent pair.
3. Two reads of the same resource never count as a conflict.
4. Every difference that I'm shown is real: one log has the event more often than the other, or two conflicting events ran in opposite orders.
5. No root cause is hidden from me. A difference with nothing different before it is among the earliest, and every other one is downstream of one that is.
6. The order of independent events never changes what I'm told, apart from the positions.
