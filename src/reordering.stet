// Reorders the second log to resemble the first.

// Returns the second log's positions in their new order. Of the events whose dependencies have all
// been placed, the next is always the one that the first log has soonest. An extra event goes as
// early as it can, so that it holds up no other.
pub fn reorder(take dependencies: List<List<Size>>, in_first: [Size?]) -> List<Size> {
  require in_first.size == dependencies.size

  var order = List<Size>(), is_placed = List.filled(in_first.size, false)

  // Until it's placed, an event is either a candidate or waiting for one of its dependencies.
  var candidates =
    Heap.of(List<Size>.filled_by(in_first.size, at => at), (a, b) => is_sooner(in_first, a, b))
  var waiting_for = List.filled(in_first.size, List<Size>())
  while candidates.pop((a, b) => is_sooner(in_first, a, b)) is some(at) {
    if last_unplaced(edit dependencies[at], is_placed) is some(dependency) {
      waiting_for[dependency].push(at)
      continue
    }

    order.push(at)
    is_placed[at] = true
    for waiter in waiting_for[at] { candidates.push(waiter, (a, b) => is_sooner(in_first, a, b)) }
  }

  order
}

fn is_sooner(in_first: [Size?], a: Size, b: Size) -> Bool {
  (in_first[a] else -1, a) < (in_first[b] else -1, b)
}

// Drops the placed events that it passes, so that no dependency is looked at again once it's met.
fn last_unplaced(edit dependencies: List<Size>, is_placed: [Bool]) -> Size? {
  while dependencies.last() is some(last) and is_placed[last] { _ = dependencies.pop() }
  dependencies.last()
}
