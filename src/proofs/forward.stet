// The lemmas behind forward.stet's claims, and the terms that only they and its helpers use.

part of forward

// A heap only works if its order is a valid one.
proof fn is_valid_order(events: [Size], priorities: [Int]) {
  require every at in events { at < priorities.size }
  claim is_strict_weak_order(events, (a, b) => is_sooner(priorities, a, b))
}

// Whether an event isn't waiting for a dependency.
spec fn is_free(at: Int, blockers: [Int], is_placed: [Bool]) -> Bool {
  0 <= at < blockers.size
    and (blockers[at] < 0 or (blockers[at] < is_placed.size and is_placed[blockers[at]]))
}

// An event only waits for an earlier one, or a group of them, so they can't all be waiting.
proof fn none_is_stuck(dependencies: Dependencies, blockers: [Int], is_placed: [Bool], end: Int) {
  require dependencies.look_back() and 0 <= end <= dependencies.size
  require blockers.size == dependencies.direct.size and blockers.size == is_placed.size
  require every node in 0..blockers.size {
    is_placed[node]
      or (not is_free(node, blockers, is_placed)
        and any each in dependencies.direct[node] { each == blockers[node] })
  }

  claim every at in 0..end { is_placed[at] }

  if end > 0 { none_is_stuck(dependencies, blockers, is_placed, end - 1) }
}
