// Builds the forward order, which is one of those that `find_reordering` chooses from. It also uses
// this for the others, by giving it a mirror image of the logs or other places to aim for.

part proofs/forward

import ./dependencies { Dependencies }

// Returns the second log's positions in their new order. Of the events whose dependencies have all
// been placed, the next is always the one that the first log has soonest. An extra event goes as
// early as it can, so that it holds up no other.
pub fn reorder_forward(dependencies: Dependencies, in_first: [Size?]) -> List<Size> {
  require in_first.size == dependencies.size
  proved require dependencies.look_back()
  claim terminates
  claim has_each_once(result, in_first.size)
  claim follows(result, dependencies)
  claim takes_soonest(result, dependencies, in_first)

  size = dependencies.direct.size
  priorities = List.filled_by(size, node => priority(in_first, node))
  var unmet = copy dependencies.direct
  var order = List<Size>(), is_placed = List.filled(size, false)

  // Until it's placed, a node is either a candidate or waiting for one of its dependencies. A group
  // is placed as soon as its events are, and is left out of the order.
  var candidates = Heap<Size>(), waiting_for = List.filled(size, List<Size>())
  for at in 0..size {
    invariant every each: Size { candidates.items().count_of(each) == Int(each < at) }
    invariant is_heap(candidates.items(), (a, b) => is_sooner(priorities, a, b))

    proof is_valid_order(candidates.items() + [at], priorities)
    candidates.push(at, (a, b) => is_sooner(priorities, a, b))
  }

  // The dependency that each node last had to wait for, or -1.
  spec var blockers = List<Int>.filled(size, -1)
  while candidates.pop((a, b) => is_sooner(priorities, a, b)) is some(at) {
    decreases (is_placed.count(each => not each), candidates.size)
    invariant unmet.size == size
      and is_placed.size == size
      and waiting_for.size == size
      and blockers.size == size
    invariant every each in 0..size { -1 <= blockers[each] < size }
    invariant every each in 0..size {
      if is_placed[each] { is_free(each, blockers, is_placed) }
    }

    invariant every each: Size {
      order.count_of(each) == Int(each < in_first.size and is_placed[each])
    }

    invariant every each: Size {
      candidates.items().count_of(each)
        == Int(each < size and not is_placed[each] and is_free(each, blockers, is_placed))
    }

    invariant every blocker in 0..size {
      if not is_placed[blocker] {
        every each: Size {
          waiting_for[blocker].count_of(each) == Int(each < size and blockers[each] == blocker)
        }
      }
    }

    invariant every each in 0..size {
      if is_placed[each] {
        every needed in dependencies.direct[each] { is_placed[needed] }
      }
    }

    invariant every each in 0..size {
      every needed in dependencies.direct[each] { is_placed[needed] or unmet[each].has(needed) }
    }

    invariant follows(order, dependencies)
    invariant is_heap(candidates.items(), (a, b) => is_sooner(priorities, a, b))
    invariant every each in 0..size {
      every needed in unmet[each] { dependencies.direct[each].has(needed) }
    }

    invariant every each in 0..size {
      blockers[each] < 0 or any needed in dependencies.direct[each] { needed == blockers[each] }
    }

    invariant is_strict_weak_order(candidates.items(), (a, b) => is_sooner(priorities, a, b)) by {
      is_valid_order(candidates.items(), priorities)
    }

    invariant takes_soonest(order, dependencies, in_first)

    prove at < size and not is_placed[at] and is_free(at, blockers, is_placed)
    if last_unplaced(edit unmet[at], is_placed) is some(dependency) {
      waiting_for[dependency].push(at)
      spec blockers[at] = dependency
      continue
    }

    prove every each in 0..size {
      if at < in_first.size and is_ready(each, order, dependencies) {
        not is_sooner(priorities, each, at)
      }
    } by {
      // If it were waiting for a group, that would be a candidate, and would have come first.
      group = blockers[each]
      if group >= in_first.size and not is_placed[group] {
        if blockers[group] >= 0 { prove dependencies.needs(each, blockers[group]) }
        prove is_free(group, blockers, is_placed)
        prove candidates.items().has(group)
      } else if 0 <= group < in_first.size {
        prove dependencies.needs(each, group)
      }

      prove not is_placed[each] and is_free(each, blockers, is_placed)
      prove each == at or candidates.items().has(each)
    }

    if at < in_first.size { order.push(at) }
    is_placed[at] = true
    spec before = candidates.items()
    for nth, waiter in waiting_for[at] {
      invariant every each: Size {
        candidates.items().count_of(each)
          == before.count_of(each) + waiting_for[at][..nth].count_of(each)
      }

      invariant is_heap(candidates.items(), (a, b) => is_sooner(priorities, a, b))

      proof is_valid_order(candidates.items() + [waiter], priorities)
      candidates.push(waiter, (a, b) => is_sooner(priorities, a, b))
    }
  }

  prove every each in 0..in_first.size { is_placed[each] } by {
    none_is_stuck(dependencies, blockers, is_placed, in_first.size)
  }

  order
}

fn is_sooner(priorities: [Int], a: Size, b: Size) -> Bool {
  (priorities[a], a) < (priorities[b], b)
}

// Groups come first, then extra events, and then the paired ones in the first log's order.
fn priority(in_first: [Size?], node: Size) -> Int {
  if node < in_first.size { in_first[node] else -1 } else { -2 }
}

// Drops the placed events that it passes, so that no dependency is looked at again once it's met.
fn last_unplaced(edit dependencies: List<Size>, is_placed: [Bool]) -> Size? {
  proved require every each in dependencies { each < is_placed.size }
  claim every each in dependencies { (old dependencies).has(each) }
  claim every each in old dependencies { is_placed[each] or dependencies.has(each) }
  claim if result is some(last) {
    dependencies.has(last) and not is_placed[last]
  } else {
    dependencies.is_empty()
  }

  while dependencies.last() is some(last) and is_placed[last] { _ = dependencies.pop() }
  dependencies.last()
}

pub spec fn has_each_once(order: [Size], size: Int) -> Bool {
  every at: Size { order.count_of(at) == Int(at < size) }
}

// Each event in the order comes after all of its direct dependencies.
pub spec fn follows(order: [Size], dependencies: Dependencies) -> Bool {
  every nth, at in order {
    at < dependencies.size and every needed in 0..dependencies.size {
      if dependencies.needs(at, needed) {
        any sooner in 0..nth { order[sooner] == needed }
      }
    }
  }
}

// Each event in the order is, of those that could have come next, the one that the first log has
// soonest.
pub spec fn takes_soonest(order: [Size], dependencies: Dependencies, in_first: [Size?]) -> Bool {
  every nth, at in order {
    at < in_first.size and every other in 0..in_first.size {
      if is_ready(other, order[..nth], dependencies) {
        (in_first[at] else -1) <= (in_first[other] else -1)
      }
    }
  }
}

// Whether an event is still to be placed, and all its direct dependencies have been.
pub spec fn is_ready(at: Int, placed: [Size], dependencies: Dependencies) -> Bool {
  0 <= at < dependencies.size
    and (every each in placed { each != at })
    and every needed in 0..dependencies.size {
      if dependencies.needs(at, needed) {
        any each in placed { each == needed }
      }
    }
}
