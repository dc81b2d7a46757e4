// Finds the differences between two logs whose events have been paired.

import ./events { Event }
import ./pairing { Pair, Pairing }

pub type Divergence =
  | missing(at: Size)  // The first log's event at this position isn't in the second.
  | extra(at: Size)  // The second log's event at this position isn't in the first.
  | reversed(before: Pair, after: Pair)  // They conflict, and only the first log has this order.

// Returns every unpaired event, and the reversed dependencies that `find_overtakes` picks.
pub fn find_divergences(first: [Event], second: [Event], pairing: Pairing) -> List<Divergence> {
  var found = Set<Divergence>()
  for at, partner in pairing.in_second {
    if partner is none { found.add(:missing(at)) }
  }

  for at, partner in pairing.in_first {
    if partner is none { found.add(:extra(at)) }
  }

  for (event, write) in find_overtakes(first, pairing.in_second) {
    found.add(:reversed(event, write))
  }

  for (event, write) in find_overtakes(second, pairing.in_first) {
    found.add(:reversed(write.flipped(), event.flipped()))
  }

  found.keys()
}

// A write overtakes an event that uses its resource if it comes after that event in this log, and
// before it in the other. There can be quadratically many of those, so for each event and resource
// this returns only the write that the other log has first. This log is the pairs' `first`.
fn find_overtakes(log: [Event], partners: [Size?]) -> List<(Pair, Pair)> {
  var overtakes = List<(Pair, Pair)>()

  // For each resource, which of the writes later in this log comes soonest in the other.
  var soonest = Map<Str, Pair>()
  for at, event in reverse log {
    partner = partners[at] else continue
    pair = Pair { first: at, second: partner }
    for resource in event.reads {
      if soonest.get(resource) is some(write) and write.second < partner {
        overtakes.push((pair, write))
      }
    }

    for resource in event.writes {
      if soonest.get(resource) is some(write) and write.second < partner {
        overtakes.push((pair, write))
      } else {
        soonest[resource] = pair
      }
    }
  }

  overtakes
}
