// Puts divergences in an order that doesn't depend on how independent events were interleaved.

import ./dependencies { find_depths }
import ./divergences { Divergence }
import ./events { Event }

// Where a divergence begins in one log. The fields are compared in turn, so a position only decides
// between equal events in the same log, which keep their order in any interleaving.
type Start { depth: Size, event: read Event, is_in_second: Bool, at: Size }

Start is Ordered

type RankedLog { events: [Event], depths: List<Size>, is_second: Bool }

fn RankedLog.start(self, at: Size) -> Start {
  Start { depth: @depths[at], event: @events[at], is_in_second: @is_second, at }
}

// Sorts divergences by how soon they begin in the order that matters.
pub fn sort_divergences(
  edit divergences: [Divergence],
  first: [Event],
  first_dependencies: [List<Size>],
  second: [Event],
  second_dependencies: [List<Size>],
) {
  left = RankedLog { events: first, depths: find_depths(first_dependencies), is_second: false }
  right = RankedLog { events: second, depths: find_depths(second_dependencies), is_second: true }
  divergences.sort_by(divergence => match divergence {
    :missing(at) => (left.start(at), left.start(at))
    :extra(at) => (right.start(at), right.start(at))
    :reversed(before, after) => in_order(left.start(before.first), right.start(after.second))
  })
}

fn in_order(a: Start, b: Start) -> (Start, Start) {
  if a < b { (a, b) } else { (b, a) }
}
