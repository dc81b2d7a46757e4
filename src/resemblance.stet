// Measures how far an order of the second log's events is from the first log's. An order is given
// by its events' places in the first log, where an extra event has none.

part proofs/resemblance

import ./events { Event }
import ./pairing { Pair, Pairing, are_pairs, is_pairing }

// The events that stay in place are a longest increasing subsequence, which patience sorting finds.
pub fn count_out_of_place(places: [Size?]) -> Int {
  claim result == out_of_place(places)

  // `ends[n]` is the lowest place at which n + 1 events in the first log's order can end.
  var ends = List<Size>(), struck = 0
  for at, each in places {
    invariant every later in 0..ends.size {
      every nth in 0..later { ends[nth] < ends[later] }
    }

    invariant struck == fewest_struck(places[..at], none)
    invariant every next: Size {
      every length in 0..=ends.size {
        if (length == 0 or ends[length - 1] < next)
            and (length == ends.size or next <= ends[length]) {
          fewest_struck(places[..at], next) == struck + ends.size - length
        }
      }
    }

    prove places[..at + 1][..at] == places[..at]
    place = each else continue
    length = ends.partition_point(end => end < place)
    if length == ends.size {
      ends.push(place)
    } else {
      ends[length] = place
      struck += 1
    }
  }

  struck
}

// The fewest paired events that must be struck to leave the other paired ones in the first log's
// order.
pub spec fn out_of_place(places: [Size?]) -> Int { fewest_struck(places, none) }

// Tries both striking and keeping the last place. `next` is the one that's kept after these, if
// any.
pub spec fn fewest_struck(places: [Size?], next: Size?) -> Int {
  decreases places.size
  claim result >= 0

  if places.is_empty() { return 0 }
  rest = places[..places.size - 1]
  last = places[places.size - 1] else return fewest_struck(rest, next)
  if_struck = fewest_struck(rest, next) + 1
  if next is some(kept) and kept <= last { return if_struck }
  min(if_struck, fewest_struck(rest, last))
}

// The places of the second log's events, in its own order.
pub spec fn places_in_first(pairs: [Pair], second_size: Int) -> [Size?] {
  range_list(0, second_size).map(at => place_in_first(pairs, at))
}

spec fn place_in_first(pairs: [Pair], at: Int) -> Size? {
  pairs[try pairs.find_where(pair => pair.second == at)].first
}
