// Puts divergences in an order that doesn't depend on how independent events were interleaved.

import ./divergences { Divergence }
import ./events { Event }

// An event at which a divergence begins. The fields are compared in turn, so a position only
// decides between equal events, which keep their order in any interleaving.
type Start { depth: Size, event: read Event, at: Size }

Start is Ordered

// Sorts divergences by how soon they begin in the order that matters. In here, positions count
// through the first log and then the second.
pub fn sort_divergences(
  edit divergences: [Divergence],
  first: [Event],
  first_depths: [Size],
  second: [Event],
  second_depths: [Size],
) {
  claim is_permutation(divergences, old divergences)

  depths = first_depths + second_depths
  var is_start = List.filled(depths.size, false)
  for divergence in divergences {
    (one, other) = starts_of(divergence, first.size)
    is_start[one] = true
    is_start[other] = true
  }

  // Each start is ranked once, since an event with many resources is slow to compare, and may begin
  // many divergences.
  var starts = List<Start>(), ranks = List.filled(depths.size, 0)
  for at, depth in depths {
    if not is_start[at] { continue }
    event = if at < first.size { first[at] } else { second[at - first.size] }
    starts.push(Start { depth, event, at })
  }

  starts.sort()
  for rank, start in starts { ranks[start.at] = rank }
  divergences.sort_by(divergence => {
    (one, other) = starts_of(divergence, first.size)
    (min(ranks[one], ranks[other]), max(ranks[one], ranks[other]))
  })
}

// A reversal begins in both logs. Any other divergence has one start, which is returned twice.
fn starts_of(divergence: Divergence, first_size: Size) -> (Size, Size) {
  match divergence {
    :missing(at) => (at, at)
    :extra(at) => (first_size + at, first_size + at)
    :reversed(before, after) => (before.first, first_size + after.second)
  }
}
