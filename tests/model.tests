// Slow, plain versions of the rules, in the owner's words. They call nothing of the package's.

import ../src/events { Event }

pub fn are_dependent(a: Event, b: Event) -> Bool { changes_for(a, b) or changes_for(b, a) }

// One writes what the other reads, writes or updates, or it updates what the other reads.
fn changes_for(one: Event, other: Event) -> Bool {
  one.writes.any(name => other.reads.has(name) or other.writes.has(name) or other.updates.has(name))
    or one.updates.any(name => other.reads.has(name))
}

// Returns every log that swapping adjacent independent events can turn this one into.
pub fn reachable_by_swaps(start: [Event]) -> Set<List<Event>> {
  var reached = Set<List<Event>>(), waiting = List<List<Event>>()
  waiting.push(copy start)
  while waiting.pop() is some(events) {
    if reached.has(events) { continue }
    reached.add(events)
    for at in 1..events.size {
      if are_dependent(events[at - 1], events[at]) { continue }
      var swapped = copy events
      swapped.swap(at - 1, at)
      waiting.push(swapped)
    }
  }

  reached
}

// Swaps the adjacent events at each of these positions, if they're independent.
pub fn shuffled(events: [Event], swaps: [u8]) -> List<Event> {
  var changed = copy events
  if changed.size < 2 { return changed }
  for pick in swaps {
    at = Int(pick) % (changed.size - 1)
    if not are_dependent(changed[at], changed[at + 1]) { changed.swap(at, at + 1) }
  }

  changed
}

// Returns, for each event, all the earlier ones that no swaps can move after it.
pub fn pasts(events: [Event]) -> List<Set<Int>> {
  var found = List<Set<Int>>()
  for at, event in events {
    var past = Set<Int>()
    for earlier in 0..at {
      if are_dependent(events[earlier], event) {
        past.add(earlier)
        past.add_all(found[earlier])
      }
    }

    found.push(past)
  }

  found
}

// Runs both logs together for as long as both can do the same event next, and returns the positions
// that are left in each.
pub fn after_common_start(first: [Event], second: [Event]) -> (List<Int>, List<Int>) {
  var first_left = List.filled_by(first.size, at => at)
  var second_left = List.filled_by(second.size, at => at)
  while next_in_common(first, first_left, second, second_left) is some((a, b)) {
    first_left.retain(at => at != a)
    second_left.retain(at => at != b)
  }

  (first_left, second_left)
}

fn next_in_common(
  first: [Event],
  first_left: [Int],
  second: [Event],
  second_left: [Int],
) -> (Int, Int)? {
  second_next = could_be_next(second, second_left)
  for a in could_be_next(first, first_left) {
    for b in second_next {
      if first[a] == second[b] { return (a, b) }
    }
  }

  none
}

// Returns those of the positions that are left which swaps could bring to the front.
pub fn could_be_next(events: [Event], left: [Int]) -> List<Int> {
  left.filter(
    at => not left.any(earlier => earlier < at and are_dependent(events[earlier], events[at]))
  )
}

// Returns, for each event, the length of the longest chain of conflicts that ends just before it.
pub fn depths(events: [Event]) -> List<Int> {
  var found = List<Int>()
  for at, event in events {
    var depth = 0
    for earlier in 0..at {
      if are_dependent(events[earlier], event) { depth = max(depth, found[earlier] + 1) }
    }

    found.push(depth)
  }

  found
}
