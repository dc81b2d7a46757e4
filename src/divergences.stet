// Finds the differences between two logs whose events have been paired.

import ./events { Event, conflict }
import ./pairing { Pair, Pairing, is_pairing }

pub type Divergence =
  | missing(at: Size)  // The first log's event at this position isn't in the second.
  | extra(at: Size)  // The second log's event at this position isn't in the first.
  | reversed(before: Pair, after: Pair)  // They conflict, and only the first log has this order.

// Returns every unpaired event, and the reversed dependencies that `find_overtakes` picks.
pub fn find_divergences(first: [Event], second: [Event], pairing: Pairing) -> List<Divergence> {
  proved require is_pairing(pairing, first, second)
  claim every each in result { is_real(each, first, pairing) }
  claim result.is_empty() == is_match(pairing, first)
  claim every at, partner in pairing.in_second { partner is not none or result.has(:missing(at)) }
  claim every at, partner in pairing.in_first { partner is not none or result.has(:extra(at)) }
  claim every each in result { result.count_of(each) == 1 }

  var found = Set<Divergence>()
  for at, partner in pairing.in_second {
    if partner is none { found.add(:missing(at)) }
  }

  for at, partner in pairing.in_first {
    invariant every done in 0..at {
      pairing.in_first[done] is not none or found.has(:extra(done))
    }

    if partner is none { found.add(:extra(at)) }
  }

  spec unpaired = found
  spec is_all_paired = found.is_empty()
  prove if is_all_paired {
    every partner in pairing.in_second { partner is not none }
  }

  prove if is_all_paired {
    every partner in pairing.in_first { partner is not none }
  }

  // One of two conflicting events is a write, which overtakes the other in one of the directions.
  forward = find_overtakes(first, pairing.in_second)
  for (event, write) in forward {
    invariant every each in unpaired { found.has(each) }

    found.add(:reversed(event, write))
  }

  backward = find_overtakes(second, pairing.in_first)
  for nth, (event, write) in backward {
    invariant every each in unpaired { found.has(each) }
    invariant every each in found { is_real(each, first, pairing) }
    invariant found.is_empty() == (is_all_paired and forward.is_empty() and nth == 0)

    prove is_reversal(write.flipped(), event.flipped(), first, pairing.in_second)
    found.add(:reversed(write.flipped(), event.flipped()))
  }

  prove every _ in found { not is_match(pairing, first) }
  found.keys()
}

// A write overtakes an event that uses its resource if it comes after that event in this log, and
// before it in the other. There can be quadratically many of those, so for each event and resource
// this returns only the write that the other log has first. This log is the pairs' `first`.
fn find_overtakes(log: [Event], partners: [Size?]) -> List<(Pair, Pair)> {
  proved require partners.size == log.size
  claim every (event, write) in result { is_reversal(event, write, log, partners) }
  claim if result.is_empty() { has_no_overtakes(log, partners, 0) }

  var overtakes = List<(Pair, Pair)>()

  // For each resource, which of the writes later in this log comes soonest in the other.
  var soonest = Map<Str, Pair>()
  for at, event in reverse log {
    invariant are_writes(soonest, log, partners, at)
    invariant every later in at..log.size {
      if partners[later] is some(there) {
        every resource in log[later].writes { is_bounded(soonest, resource, there) }
      }
    }

    invariant if overtakes.is_empty() { has_no_overtakes(log, partners, at) }

    partner = partners[at] else continue
    spec before = soonest
    spec was_empty = overtakes.is_empty()
    pair = Pair { first: at, second: partner }
    for nth, resource in event.reads {
      invariant every (one, write) in overtakes { is_reversal(one, write, log, partners) }
      invariant if overtakes.is_empty() {
        was_empty and every done in event.reads[..nth] { not is_bounded(before, done, partner - 1) }
      }

      if soonest.get(resource) is some(write) and write.second < partner {
        overtakes.push((pair, write))
      }
    }

    for nth, resource in event.writes {
      invariant are_writes(soonest, log, partners, at)
      invariant every key, write in before { is_bounded(soonest, key, write.second) }
      invariant every done in event.writes[..nth] { is_bounded(soonest, done, partner) }

      invariant if overtakes.is_empty() {
        every done in event.writes[..nth] { not is_bounded(before, done, partner - 1) }
      }

      if soonest.get(resource) is some(write) and write.second < partner {
        overtakes.push((pair, write))
      } else {
        soonest[resource] = pair
      }
    }
  }

  overtakes
}

pub spec fn is_real(divergence: Divergence, first: [Event], pairing: Pairing) -> Bool {
  match divergence {
    :missing(at) => at < pairing.in_second.size and pairing.in_second[at] is none
    :extra(at) => at < pairing.in_first.size and pairing.in_first[at] is none
    :reversed(before, after) => is_reversal(before, after, first, pairing.in_second)
  }
}

// Every event is paired, and every two that conflict are in the same order in both logs.
pub spec fn is_match(pairing: Pairing, first: [Event]) -> Bool {
  pairing.in_second.size == first.size
    and (every partner in pairing.in_second { partner is not none })
    and (every partner in pairing.in_first { partner is not none })
    and every later in 0..first.size {
      every at in 0..later {
        if conflict(first[at], first[later])
            and pairing.in_second[at] is some(a)
            and pairing.in_second[later] is some(b) {
          a < b
        }
      }
    }
}

spec fn is_reversal(before: Pair, after: Pair, log: [Event], partners: [Size?]) -> Bool {
  is_pair(before, log, partners)
    and is_pair(after, log, partners)
    and before.first < after.first
    and after.second < before.second
    and conflict(log[before.first], log[after.first])
}

spec fn is_pair(pair: Pair, log: [Event], partners: [Size?]) -> Bool {
  pair.first < log.size
    and pair.first < partners.size
    and partners[pair.first] is some(partner)
    and partner == pair.second
}

// No write overtakes an event at or after `start`.
spec fn has_no_overtakes(log: [Event], partners: [Size?], start: Int) -> Bool {
  0 <= start and partners.size == log.size and every at in start..log.size {
    every later in at + 1..log.size {
      if partners[at] is some(a) and partners[later] is some(b) and b < a {
        every resource in log[later].writes {
          not log[at].reads.has(resource) and not log[at].writes.has(resource)
        }
      }
    }
  }
}

spec fn are_writes(soonest: Map<Str, Pair>, log: [Event], partners: [Size?], start: Int) -> Bool {
  every resource, write in soonest {
    start <= write.first and is_pair(write, log, partners) and log[write.first].writes.has(resource)
  }
}

spec fn is_bounded(soonest: Map<Str, Pair>, resource: Str, limit: Int) -> Bool {
  soonest.get(resource) is some(write) and write.second <= limit
}
