// Compares long logs, in the shapes that would make a careless method quadratic. The size is the
// first argument, if there is one.

import random
import tracediff { Comparison, Event, Pair, compare }

const thread_count = 16

data WrongAnswer { shape: Text }

// Compares two logs and reports on them, and fails unless the answer is the expected one.
fn check(shape: Str, first: [Event], second: [Event], is_right: fn(Comparison) -> Bool) {
  start = Clock.monotonic()
  comparison = compare(first, second)
  time = Clock.monotonic() - start
  lines = comparison.report(first, second).lines().size
  Console.print("{shape}: {comparison.earliest.size} earliest, {lines} lines, compared in {time}")
  if comparison.reordering.size != second.size or not is_right(comparison) {
    fail WrongAnswer { shape }
  }
}

// Interleaves threads that each take the same steps, in an order that the seed decides.
fn run(size: Size, seed: u64, step: fn(Int, Int) -> Event) -> List<Event> {
  var threads = List.filled_by(size, at => at % thread_count), rng = random.new(seed)
  rng.shuffle(edit threads)

  var log = List<Event>(), progress = [0; thread_count]
  for thread in threads {
    log.push(step(thread, progress[thread]))
    progress[thread] += 1
  }

  log
}

fn private_step(thread: Int, nth: Int) -> Event {
  Event("{thread} step {nth}", reads: ["settings"], writes: ["thread {thread}"])
}

fn racing_step(thread: Int, nth: Int) -> Event {
  Event(
    "{thread} step {nth}",
    ["cell {nth % 1000}"],
    ["thread {thread}", "cell {(nth + thread) % 1000}"],
  )
}

fn counting_step(thread: Int, nth: Int) -> Event {
  Event("{thread} step {nth}", ["count {nth % 7}"], ["thread {thread}"], ["count {nth % 5}"])
}

// Runs groups of four events in turn, with each group's in this order.
fn knots(size: Size, order: [Int]) -> List<Event> {
  resources = [["x", "p"], ["y", "p"], ["y", "q"], ["x", "q"]]
  List.filled_by(size / 4 * 4, at => {
    nth = order[at % 4]
    Event("{at / 4}.{nth}", writes: resources[nth].map(name => "{name}"))
  })
}

fn check_updates(size: Size) {
  half = size / 2
  updates = List.filled_by(half, nth => Event("u{nth + 1}", updates: ["n"]))
  reads = List.filled_by(half, nth => Event("r{nth + 1}", reads: ["n"]))
  good = updates + reads
  check("updates and reads, each backward", good, updates.reversed() + reads.reversed(), found => {
    found.is_equivalent()
  })

  var bad = copy good
  bad.swap(half - 1, half)
  late = Pair { first: half - 1, second: half }
  check("one read too soon", good, bad, found => {
    found.earliest == [:reversed(late, late.flipped())] and found.downstream.is_empty()
  })

  reset: List<Event> = [Event("reset", writes: ["n"])]
  check("all reads too soon, after a missing write", reset + good, good.reversed(), found => {
    found.earliest == [:missing(0)] and found.downstream.size == half
  })

  few = size.isqrt()
  crossed = updates[..few] + reads[..few]
  check("all reads too soon, after nothing", crossed, crossed.reversed(), found => {
    found.earliest.size == few * few and found.downstream.is_empty()
  })

  check(
    "counters read in a race",
    run(size, 1, counting_step),
    run(size, 2, counting_step),
    found => {
      found.pairs.size == size and 1 <= found.earliest.size and found.downstream.size <= 2 * size
    },
  )

  // Two equal events meet at every resource, and are slow to compare.
  counters = List.filled_by(half, nth => "counter {nth}")
  bumps = List.filled(2, Event("bump all", updates: counters))
  sum: List<Event> = [Event("sum", reads: counters)]
  check("events that use every counter", bumps + sum, sum + bumps, found => {
    found.earliest.size == 2 and found.downstream.is_empty()
  })
}

fn check_report(shape: Str, first: [Event], second: [Event], limit: Size, expected: Str) {
  start = Clock.monotonic()
  report = compare(first, second, limit).report(first, second)
  Console.print("{shape}: compared and reported in {Clock.monotonic() - start}")
  if report != expected { fail WrongAnswer { shape } }
}

// These always have a million events or divergences, whatever size was asked for.
fn check_limits() {
  chain = List.filled_by(1_000_000, nth => Event("e{nth + 1}", writes: ["t"]))
  check_report("a run that stops at once, with a limit", chain, chain[..1], 2, """
    missing: "e2" (first[1]); writes t
      then missing: "e3" (first[2]); writes t
    and 999997 more
    """)

  hits = List.filled(1_000_000, Event("hit", updates: ["n"]))
  check_report(
    "hits that stop halfway, with a limit",
    hits,
    hits[..500_000],
    20,
    `missing: "hit" (first[500000]); updates n; and 499999 more like it`,
  )

  peeks = List.filled(1000, Event("peek", reads: ["n"]))
  check_report(
    "hits that cross peeks, with a limit",
    hits[..1000] + peeks,
    peeks + hits[..1000],
    20,
    `reversed on n: "hit" (first[0], second[1000]) and "peek" (first[1000], second[0])`
      + "; and 999999 more like it",
  )
}

fn main() {
  size = match Env.args() {
    [argument] => argument.to_int() else panic("the size has to be a number")
    else => 200_000
  }

  calm = run(size, 1, private_step)
  shuffled = run(size, 2, private_step)
  check("only noise", calm, shuffled, found => {
    found.is_equivalent() and found.reordering.map(at => shuffled[at]) == calm
  })

  check("races everywhere", run(size, 1, racing_step), run(size, 2, racing_step), found => {
    found.pairs.size == size and 1 <= found.earliest.size <= thread_count
  })

  queue = List.filled_by(size, nth => Event("job {nth}", writes: ["queue"]))
  check("a queue run backward", queue, queue.reversed(), found => {
    found.earliest.size == 1 and found.downstream.size == 2 * size - 4
  })

  turns = List.filled_by(size, nth => Event("turn {nth % 2}", writes: ["lock"]))
  check("a loop that skips a pass", turns, turns[..10] + turns[11..], found => {
    found.earliest == [:missing(10)] and found.downstream.is_empty()
  })

  check("the same, cut short", turns, turns[..10] + turns[11..size - 10], found => {
    found.earliest == [:missing(10)] and found.downstream.size == 10
  })

  // Each four events are a knot, and each knot is downstream of the one before.
  check("a chain of knots", knots(size, [0, 1, 2, 3]), knots(size, [2, 3, 0, 1]), found => {
    found.earliest.size == 1 and found.downstream.size == size / 4 * 2 - 1
  })

  polls = List.filled(size, Event("poll", reads: ["flag"]))
  set: List<Event> = [Event("set", writes: ["flag"])]
  check("repeats that all tie", set + polls[..size / 2], polls + set, found => {
    found.pairs[1..].all(pair => pair.second == pair.first - 1)
  })

  // The poll runs early, and the other thread's steps could pass all those that wait for the flag.
  steps = List.filled_by(size, nth => {
    Event("step {nth}", if nth % 2 == 0 { ["flag"] } else { [] }, ["thread {nth % 2}"])
  })

  early = polls[..1] + set
  by_thread = early + steps.sorted_by(step => step.reads.size)
  check("one early event", set + steps + polls[..1], by_thread, found => {
    found.reordering.map(at => by_thread[at]) == early + steps
  })

  cells = List.filled_by(size, nth => Event("fill {nth}", writes: ["cell {nth}"]))
  uses = List.filled_by(size, nth => Event("use {nth}", reads: ["cell {nth}"]))
  barrier: List<Event> = [Event("barrier", writes: List.filled_by(size, nth => "cell {nth}"))]
  check("a barrier on the wrong side", cells + barrier + uses, cells + uses + barrier, found => {
    found.earliest.size == size and found.downstream.is_empty()
  })

  check_updates(size)
  check_limits()
}
