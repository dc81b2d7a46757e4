// Measures how far an order of the second log's events is from the first log's. An order is given
// by its events' places in the first log, where an extra event has none.

import ./pairing { Pair }

// The fewest paired events that must be struck to leave the other paired ones in the first log's
// order.
pub spec fn out_of_place(places: [Size?]) -> Int { fewest_struck(places, none) }

// Tries both striking and keeping the last place. `next` is the one that's kept after these, if
// any.
spec fn fewest_struck(places: [Size?], next: Size?) -> Int {
  decreases places.size

  if places.is_empty() { return 0 }
  rest = places[..places.size - 1]
  last = places[places.size - 1] else return fewest_struck(rest, next)
  if_struck = fewest_struck(rest, next) + 1
  if next is some(kept) and kept <= last { return if_struck }
  min(if_struck, fewest_struck(rest, last))
}

// The places of the second log's events, in its own order.
pub spec fn places_in_first(pairs: [Pair], second_size: Int) -> [Size?] {
  range_list(0, second_size).map(at => place_in_first(pairs, at))
}

spec fn place_in_first(pairs: [Pair], at: Int) -> Size? {
  pairs[try pairs.find_where(pair => pair.second == at)].first
}
