// Decides which event in one log corresponds to which in the other.

import ./alignment { choose_closest, find_stamps }
import ./events { Event }

// Where one event is in each of the two logs.
pub data Pair { first: Size, second: Size }

pub fn Pair.flipped(self) -> Pair { Pair { first: @second, second: @first } }

// For each position in one log, the position of the corresponding event in the other, if any.
pub data Pairing { in_second: List<Size?>, in_first: List<Size?> }

// Returns the pairs in the first log's order.
pub fn Pairing.pairs(self) -> List<Pair> {
  var pairs = List<Pair>()
  for first, partner in @in_second {
    if partner is some(second) { pairs.push(Pair { first, second }) }
  }

  pairs
}

// The positions of one event in each log, in increasing order.
data Occurrences { first: List<Size> = [], second: List<Size> = [] }

// Pairs as many equal events as it can. Equal events never need to pass each other, since swapping
// them changes nothing, so they're paired in order.
pub fn pair_events(first: [Event], second: [Event]) -> Pairing {
  var occurrences = find_occurrences(first, second)
  drop_surplus(edit occurrences, first, second)

  var in_second = List<Size?>.filled(first.size, none)
  var in_first = List<Size?>.filled(second.size, none)
  for _, found in occurrences {
    for nth, at in found.first {
      in_second[at] = found.second[nth]
      in_first[found.second[nth]] = at
    }
  }

  Pairing { in_second, in_first }
}

fn find_occurrences(first: [Event], second: [Event]) -> Map<Event, Occurrences> {
  var found = Map<Event, Occurrences>()
  for at, event in first { found.get_or_insert(event, Occurrences {}).first.push(at) }
  for at, event in second { found.get_or_insert(event, Occurrences {}).second.push(at) }
  found
}

// Leaves each event with equally many positions in the two logs.
fn drop_surplus(edit occurrences: Map<Event, Occurrences>, first: [Event], second: [Event]) {
  var first_landmarks = List.filled(first.size, false)
  var second_landmarks = List.filled(second.size, false)
  for _, found in occurrences {
    if found.first.size != found.second.size { continue }
    for at in found.first { first_landmarks[at] = true }
    for at in found.second { second_landmarks[at] = true }
  }

  first_stamps = find_stamps(first, first_landmarks)
  second_stamps = find_stamps(second, second_landmarks)
  for _, edit found in occurrences {
    if found.first.size > found.second.size {
      found.first = closest(found.first, first_stamps, found.second.map(at => second_stamps[at]))
    } else if found.second.size > found.first.size {
      found.second = closest(found.second, second_stamps, found.first.map(at => first_stamps[at]))
    }
  }
}

// Returns one of the positions for each target, which is a stamp in the other log.
fn closest(positions: [Size], stamps: [Int], targets: [Int]) -> List<Size> {
  is_chosen = choose_closest(positions.map(at => stamps[at]), targets)
  var chosen = List<Size>()
  for nth, at in positions {
    if is_chosen[nth] { chosen.push(at) }
  }

  chosen
}
