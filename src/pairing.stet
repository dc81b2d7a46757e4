// Decides which event in one log corresponds to which in the other.

import ./events { Event }

// Where one event is in each of the two logs.
pub data Pair { first: Size, second: Size }

pub fn Pair.flipped(self) -> Pair { Pair { first: @second, second: @first } }

// For each position in one log, the position of the corresponding event in the other, if any.
pub data Pairing { in_second: List<Size?>, in_first: List<Size?> }

// Returns the pairs in the first log's order.
pub fn Pairing.pairs(self) -> List<Pair> {
  var pairs = List<Pair>()
  for first, partner in @in_second {
    if partner is some(second) { pairs.push(Pair { first, second }) }
  }

  pairs
}

// The positions of one event in each log, in increasing order.
data Occurrences { first: List<Size> = [], second: List<Size> = [] }

// Pairs as many equal events as it can. Equal events never need to pass each other, since swapping
// them changes nothing, so they're paired in order.
pub fn pair_events(first: [Event], second: [Event]) -> Pairing {
  var in_second = List<Size?>.filled(first.size, none)
  var in_first = List<Size?>.filled(second.size, none)
  for _, found in find_occurrences(first, second) {
    for nth in 0..min(found.first.size, found.second.size) {
      in_second[found.first[nth]] = found.second[nth]
      in_first[found.second[nth]] = found.first[nth]
    }
  }

  Pairing { in_second, in_first }
}

fn find_occurrences(first: [Event], second: [Event]) -> Map<Event, Occurrences> {
  var found = Map<Event, Occurrences>()
  for at, event in first { found.get_or_insert(event, Occurrences {}).first.push(at) }
  for at, event in second { found.get_or_insert(event, Occurrences {}).second.push(at) }
  found
}
