// What it means for two logs to be equivalent, and why comparing them by a pairing decides that.
// Nothing here is compiled.

import ../divergences { is_match }
import ../events { Event, conflict }
import ../pairing { Pairing, have_same_events, is_pairing, pairs_by_repeat, repeat_number }

// Whether swapping adjacent independent events can turn one log into the other.
pub spec fn are_equivalent(first: [Event], second: [Event]) -> Bool {
  any swaps: Swaps { after_swaps(first, swaps.positions) == second }
}

// A proof's lists have no size limit, so these can be any number of swaps.
spec data Swaps { positions: List<Int> }

spec fn after_swaps(log: [Event], positions: [Int]) -> [Event] {
  decreases positions.size

  if positions.is_empty() { return log }
  at = positions[0]
  after_swaps(if can_swap(log, at) { swapped(log, at) } else { log }, positions[1..])
}

spec fn can_swap(log: [Event], at: Int) -> Bool {
  0 <= at < log.size - 1 and not conflict(log[at], log[at + 1])
}

spec fn swapped<T: Exact>(items: [T], at: Int) -> [T] {
  require 0 <= at < items.size - 1

  items.with_item_at(at, items[at + 1]).with_item_at(at + 1, items[at])
}

// Logs that match are equivalent, since an insertion sort only swaps events that they order
// differently.
pub proof fn match_is_equivalent(pairing: Pairing, first: [Event], second: [Event]) {
  require is_pairing(pairing, first, second) and is_match(pairing, first)
  claim are_equivalent(first, second)

  there = pairing.in_second.map(partner => Int(partner else 0))
  back = pairing.in_first.map(partner => Int(partner else 0))
  sort_from(0, first, second, there, back)
}

// `there` says where each of the log's events is in the target, and `back` is its inverse.
spec fn is_route(log: [Event], target: [Event], there: [Int], back: [Int]) -> Bool {
  there.size == log.size
    and back.size == target.size
    and (every at in 0..log.size {
      0 <= there[at] < target.size and back[there[at]] == at and target[there[at]] == log[at]
    })
    and (every at in 0..target.size { 0 <= back[at] < log.size and there[back[at]] == at })
    and every later in 0..log.size {
      every at in 0..later {
        if conflict(log[at], log[later]) { there[at] < there[later] }
      }
    }
}

// The first `done` events are in place. The next moves left, past events that it can't conflict
// with.
proof fn sort_from(done: Int, log: [Event], target: [Event], there: [Int], back: [Int]) {
  require is_route(log, target, there, back)
  require 0 <= done <= log.size and done <= target.size and every at in 0..done { there[at] == at }
  decreases (target.size - done, back.get(done) else 0)
  claim are_equivalent(log, target)

  if done == target.size {
    prove log.size == done by {
      if log.size > done { prove back[there[done]] == there[done] }
    }

    // Every event is in its place, so no swaps are needed.
    has_swaps(Swaps { positions: [] }, log, target)
  } else if back[done] == done {
    sort_from(done + 1, log, target, there, back)
  } else {
    at = back[done] - 1
    prove there[at] > done
    next_back = back.with_item_at(done, at).with_item_at(there[at], at + 1)
    sort_from(done, swapped(log, at), target, swapped(there, at), next_back)
    one_more_swap(log, at, target)
  }
}

proof fn one_more_swap(log: [Event], at: Int, target: [Event]) {
  require can_swap(log, at) and are_equivalent(swapped(log, at), target)
  claim are_equivalent(log, target)

  prove every rest: Swaps {
    if after_swaps(swapped(log, at), rest.positions) == target { are_equivalent(log, target) }
  } by {
    has_swaps(Swaps { positions: [at] + rest.positions }, log, target)
  }
}

proof fn has_swaps(swaps: Swaps, log: [Event], target: [Event]) {
  require after_swaps(log, swaps.positions) == target
  claim are_equivalent(log, target)
}

// Equivalent logs match, since no swap changes how many conflicting events come before a repeat.
pub proof fn equivalent_is_match(pairing: Pairing, first: [Event], second: [Event]) {
  require are_equivalent(first, second) and is_pairing(pairing, first, second)
  require if have_same_events(first, second) { pairs_by_repeat(pairing, first, second) }
  claim is_match(pairing, first)

  prove every swaps: Swaps {
    if after_swaps(first, swaps.positions) == second { have_same_pasts(first, second) }
  } by {
    swaps_keep_pasts(first, swaps.positions)
  }

  prove every later in 0..first.size {
    every at in 0..later {
      if conflict(first[at], first[later]) {
        (pairing.in_second[at] else 0) < (pairing.in_second[later] else 0)
      }
    }
  } by {
    keeps_order(
      first,
      at,
      later,
      second,
      pairing.in_second[at] else 0,
      pairing.in_second[later] else 0,
    )
  }
}

spec fn have_same_pasts(first: [Event], second: [Event]) -> Bool {
  have_same_events(first, second) and every at in 0..first.size {
    every there in 0..second.size { has_same_past(first, at, second, there) }
  }
}

// If these are the same repeat of an event, whatever conflicts with it came before it equally
// often.
spec fn has_same_past(first: [Event], at: Int, second: [Event], there: Int) -> Bool {
  if is_same_repeat(first, at, second, there) {
    every other: Event {
      if conflict(other, first[at]) {
        first[..at].count_of(other) == second[..there].count_of(other)
      }
    }
  } else {
    true
  }
}

spec fn is_same_repeat(first: [Event], at: Int, second: [Event], there: Int) -> Bool {
  0 <= at < first.size
    and 0 <= there < second.size
    and first[at] == second[there]
    and repeat_number(first, at) == repeat_number(second, there)
}

proof fn keeps_order(first: [Event], at: Int, later: Int, second: [Event], a: Int, b: Int) {
  require is_same_repeat(first, at, second, a) and is_same_repeat(first, later, second, b)
  require at < later
    and conflict(first[at], first[later])
    and has_same_past(first, later, second, b)
  claim a < b

  if b <= a { counts_grow(second, b, a, first[at]) }
}

proof fn swaps_keep_pasts(log: [Event], positions: [Int]) {
  decreases positions.size
  claim have_same_pasts(log, after_swaps(log, positions))

  if positions.is_empty() {
    prove every at in 0..log.size {
      every there in 0..log.size { has_same_past(log, at, log, there) }
    } by {
      if at != there {
        counts_grow(log, min(at, there) + 1, max(at, there), log[at])
      }
    }
  } else if can_swap(log, positions[0]) {
    swaps_keep_pasts(swapped(log, positions[0]), positions[1..])
    swap_keeps_pasts(log, positions[0], after_swaps(log, positions))
  } else {
    swaps_keep_pasts(log, positions[1..])
  }
}

proof fn swap_keeps_pasts(log: [Event], place: Int, target: [Event]) {
  require can_swap(log, place) and have_same_pasts(swapped(log, place), target)
  claim have_same_pasts(log, target)

  next = swapped(log, place)

  // Swapping equal events changes nothing.
  if log[place] != log[place + 1] {
    prove every at in 0..log.size {
      every there in 0..target.size { has_same_past(log, at, target, there) }
    } by {
      moved = if at == place { at + 1 } else if at == place + 1 { place } else { at }
      prove next[moved] == log[at]
      prove every other: Event {
        if other == log[at] or conflict(other, log[at]) {
          next[..moved].count_of(other) == log[..at].count_of(other)
        }
      } by {
        swap_keeps_counts(log, place, moved, other)
        counts_next(log, place, other)
        counts_next(next, place, other)
        swap_keeps_counts(log, place, place, other)
      }
    }
  }
}

proof fn swap_keeps_counts(log: [Event], place: Int, end: Int, event: Event) {
  require 0 <= place < log.size - 1 and 0 <= end <= log.size
  claim end == place + 1 or swapped(log, place)[..end].count_of(event) == log[..end].count_of(event)
}

proof fn counts_next(log: [Event], at: Int, event: Event) {
  require 0 <= at < log.size
  claim log[..at + 1].count_of(event) == log[..at].count_of(event) + Int(log[at] == event)
}

proof fn counts_grow(log: [Event], at: Int, later: Int, event: Event) {
  require 0 <= at <= later <= log.size
  claim log[..at].count_of(event) <= log[..later].count_of(event)
}
