// README.md's example of a counter, and of a lock that guards only that counter. A user's project
// imports the package as traces/tracediff.

import tracediff { Event, compare }

fn count_job(worker: Text) -> List<Event> {
  [
    Event("{worker} locks", writes: [worker], updates: ["mutex"]),
    Event("{worker} adds one", writes: [worker], updates: ["done"]),
    Event("{worker} unlocks", writes: [worker], updates: ["mutex"]),
  ]
}

fn main() {
  total = Event("total", reads: ["done"])
  good = count_job("ann") + count_job("bob") + [total]
  also_good = count_job("bob") + count_job("ann") + [total]
  bad = count_job("bob") + [total] + count_job("ann")

  Console.print(compare(good, also_good).report(good, also_good))
  Console.print(compare(good, bad).report(good, bad))
}
