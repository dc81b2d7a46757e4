// Compares a good run of a shop with one in which the last ticket was sold twice.

import tracediff { Event, compare }

// Each of a thread's events writes a resource that stands for the thread, which keeps them in
// order.
fn step(thread: Str, action: Str, reads: List<Text> = [], writes: List<Text> = []) -> Event {
  Event("{thread} {action}", reads, writes + ["thread {thread}"])
}

fn good_run() -> List<Event> {
  [
    step("ann", "gets the price", reads: ["price"]),
    step("bob", "gets the price", reads: ["price"]),
    step("cron", "rotates the log", writes: ["log"]),
    step("ann", "checks the stock", reads: ["stock"]),
    step("ann", "takes a ticket", writes: ["stock"]),
    step("bob", "checks the stock", reads: ["stock"]),
    step("bob", "is turned away"),
    step("ann", "pays", writes: ["till"]),
    step("cron", "warms the cache", reads: ["price"], writes: ["cache"]),
  ]
}

fn bad_run() -> List<Event> {
  [
    step("cron", "rotates the log", writes: ["log"]),
    step("bob", "gets the price", reads: ["price"]),
    step("cron", "warms the cache", reads: ["price"], writes: ["cache"]),
    step("bob", "checks the stock", reads: ["stock"]),
    step("ann", "gets the price", reads: ["price"]),
    step("ann", "checks the stock", reads: ["stock"]),
    step("ann", "takes a ticket", writes: ["stock"]),
    step("ann", "pays", writes: ["till"]),
    step("bob", "takes a ticket", writes: ["stock"]),
    step("bob", "pays", writes: ["till"]),
  ]
}

fn main() {
  good = good_run()
  bad = bad_run()
  comparison = compare(good, bad)
  Console.print(comparison.report(good, bad))

  Console.print("\nThe bad run, reordered to resemble the good one:")
  for at in comparison.reordering { Console.print("  second[{at}] {bad[at].label}") }
}
