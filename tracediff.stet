// Compares two event logs while ignoring the order of independent events.

pub module

import ./src/dependencies { find_dependencies }
import ./src/divergences { find_divergences }
import ./src/events
import ./src/pairing { pair_events }
import ./src/reordering { reorder }

pub type Event = events.Event
pub type Pair = pairing.Pair
pub type Divergence = divergences.Divergence

// Events are named by their positions in the logs that were compared, counting from 0.
pub data Comparison {
  // The corresponding events, in the first log's order.
  pairs: List<Pair>,
  divergences: List<Divergence>,

  // The second log's positions, in an order that resembles the first log and swaps no dependent
  // pair. `reordering.map(at => second[at])` is the reordered log.
  reordering: List<Size>,
}

// Whether swapping adjacent independent events can turn one log into the other.
pub fn Comparison.is_equivalent(self) -> Bool { @divergences.is_empty() }

pub fn compare(first: [Event], second: [Event]) -> Comparison {
  paired = pair_events(first, second)
  Comparison {
    pairs: paired.pairs(),
    divergences: find_divergences(first, second, paired),
    reordering: reorder(find_dependencies(second), paired.in_first),
  }
}
