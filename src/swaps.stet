// What it means for two logs to be equivalent, and why comparing them by a pairing decides that.
// Nothing here is compiled.

import ./divergences { is_match }
import ./events { Event, conflict }
import ./pairing { Pairing, is_pairing }

// Whether swapping adjacent independent events can turn one log into the other.
pub spec fn are_equivalent(first: [Event], second: [Event]) -> Bool {
  any swaps: Swaps { after_swaps(first, swaps.positions) == second }
}

// A proof's lists have no size limit, so these can be any number of swaps.
spec data Swaps { positions: List<Int> }

spec fn after_swaps(log: [Event], positions: [Int]) -> [Event] {
  decreases positions.size

  if positions.is_empty() { return log }
  at = positions[0]
  after_swaps(if can_swap(log, at) { swapped(log, at) } else { log }, positions[1..])
}

spec fn can_swap(log: [Event], at: Int) -> Bool {
  0 <= at < log.size - 1 and not conflict(log[at], log[at + 1])
}

spec fn swapped<T: Exact>(items: [T], at: Int) -> [T] {
  require 0 <= at < items.size - 1

  items.with_item_at(at, items[at + 1]).with_item_at(at + 1, items[at])
}

// Logs that match are equivalent, since an insertion sort only swaps events that they order
// differently.
pub proof fn match_is_equivalent(pairing: Pairing, first: [Event], second: [Event]) {
  require is_pairing(pairing, first, second) and is_match(pairing, first)
  claim are_equivalent(first, second)

  there = pairing.in_second.map(partner => Int(partner else 0))
  back = pairing.in_first.map(partner => Int(partner else 0))
  prove is_route(first, second, there, back)
  sort_from(0, first, second, there, back)
}

// `there` says where each of the log's events is in the target, and `back` is its inverse.
spec fn is_route(log: [Event], target: [Event], there: [Int], back: [Int]) -> Bool {
  there.size == log.size
    and back.size == target.size
    and (every at in 0..log.size {
      0 <= there[at] < target.size and back[there[at]] == at and target[there[at]] == log[at]
    })
    and (every at in 0..target.size { 0 <= back[at] < log.size and there[back[at]] == at })
    and every later in 0..log.size {
      every at in 0..later {
        if conflict(log[at], log[later]) { there[at] < there[later] }
      }
    }
}

proof fn sort_from(done: Int, log: [Event], target: [Event], there: [Int], back: [Int]) {
  require is_route(log, target, there, back)
  require 0 <= done <= log.size and done <= target.size and every at in 0..done { there[at] == at }
  decreases (target.size - done, back.get(done) else 0)
  claim are_equivalent(log, target)

  if done == target.size {
    prove log.size == done by {
      if log.size > done { prove back[there[done]] == there[done] }
    }

    prove log == target
    has_swaps(Swaps { positions: [] }, log, target)
  } else if back[done] == done {
    sort_from(done + 1, log, target, there, back)
  } else {
    at = back[done] - 1
    prove at >= done
    prove there[at] > done
    prove can_swap(log, at)
    next_back = back.with_item_at(done, at).with_item_at(there[at], at + 1)
    prove is_route(swapped(log, at), target, swapped(there, at), next_back)
    sort_from(done, swapped(log, at), target, swapped(there, at), next_back)
    one_more_swap(log, at, target)
  }
}

proof fn one_more_swap(log: [Event], at: Int, target: [Event]) {
  require can_swap(log, at) and are_equivalent(swapped(log, at), target)
  claim are_equivalent(log, target)

  prove every rest: Swaps {
    if after_swaps(swapped(log, at), rest.positions) == target { are_equivalent(log, target) }
  } by {
    prove ([at] + rest.positions)[1..] == rest.positions
    has_swaps(Swaps { positions: [at] + rest.positions }, log, target)
  }
}

proof fn has_swaps(swaps: Swaps, log: [Event], target: [Event]) {
  require after_swaps(log, swaps.positions) == target
  claim are_equivalent(log, target)
}
