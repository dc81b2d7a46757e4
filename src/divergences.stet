// Finds the differences between two logs whose events have been paired.

import ./crossings { find_crossings, is_crossing }
import ./dependencies { are_depths }
import ./events { Event, conflict, is_used }
import ./pairing { Pair, Pairing, is_pairing }

pub type Divergence =
  | missing(at: Size)  // The first log's event at this position isn't in the second.
  | extra(at: Size)  // The second log's event at this position isn't in the first.
  | reversed(before: Pair, after: Pair)  // They conflict, and only the first log has this order.

// Returns every unpaired event, and the reversals that `find_overtakes` and `find_crossings` pick.
pub fn find_divergences(
  first: [Event],
  first_depths: [Size],
  second: [Event],
  second_depths: [Size],
  pairing: Pairing,
) -> List<Divergence> {
  proved require are_depths(first_depths, first) and are_depths(second_depths, second)
  proved require is_pairing(pairing, first, second)
  claim are_divergences(result, first, pairing)
  claim result.is_empty() == is_match(pairing, first)
  claim every each in result { result.count_of(each) == 1 }

  var found = Set<Divergence>()
  for at, partner in pairing.in_second {
    if partner is none { found.add(:missing(at)) }
  }

  for at, partner in pairing.in_first {
    invariant every done in 0..at {
      pairing.in_first[done] is not none or found.has(:extra(done))
    }

    if partner is none { found.add(:extra(at)) }
  }

  prove every at, partner in pairing.in_second { partner is not none or found.has(:missing(at)) }
  spec unpaired = found
  prove every at: Size {
    if is_real(:missing(at), first, pairing) { unpaired.has(:missing(at)) }
  }

  prove every at: Size {
    if is_real(:extra(at), first, pairing) { unpaired.has(:extra(at)) }
  }

  // If one of two reversed events is a write, it overtakes the other in one of the directions.
  forward = find_overtakes(first, pairing.in_second)
  for nth, (event, write) in forward {
    invariant every done in forward[..nth] { found.has(:reversed(done.0, done.1)) }
    invariant every each in unpaired { found.has(each) }

    found.add(:reversed(event, write))
  }

  backward = find_overtakes(second, pairing.in_first)
  for nth, (event, write) in backward {
    invariant every each in unpaired { found.has(each) }
    invariant every each in found { is_real(each, first, pairing) }
    invariant every done in forward { found.has(:reversed(done.0, done.1)) }
    invariant every done in backward[..nth] {
      found.has(:reversed(done.1.flipped(), done.0.flipped()))
    }

    prove is_reversal(write.flipped(), event.flipped(), first, pairing.in_second)
    found.add(:reversed(write.flipped(), event.flipped()))
  }

  crossings = find_crossings(first, first_depths, second, second_depths, pairing)
  spec others = found
  for nth, (before, after) in crossings {
    invariant every each in unpaired { found.has(each) }
    invariant every each in others { found.has(each) }
    invariant every each in found { is_real(each, first, pairing) }
    invariant every done in crossings[..nth] { found.has(:reversed(done.0, done.1)) }

    found.add(:reversed(before, after))
  }

  prove every before: Pair {
    every after: Pair {
      if is_reversal(before, after, first, pairing.in_second) {
        any each in found { stands_for(each, before, after, first) }
      }
    }
  } by {
    if not is_crossing(before, after, first) {
      overtakes_stand_for(before, after, forward, backward, first, second, pairing)
    }
  }

  prove every _ in found { not is_match(pairing, first) }
  listed = found.keys()
  prove every each in unpaired { listed.has(each) }
  prove are_divergences(listed, first, pairing)
  prove if listed.is_empty() { is_match(pairing, first) } by {
    none_is_match(listed, first, second, pairing)
  }

  listed
}

// A write overtakes an event that uses its resource if it comes after that event in this log, and
// before it in the other. There can be quadratically many of those, so for each event and resource
// this returns only the write that the other log has first. This log is the pairs' `first`.
fn find_overtakes(log: [Event], partners: [Size?]) -> List<(Pair, Pair)> {
  proved require partners.size == log.size
  claim every (event, write) in result { is_reversal(event, write, log, partners) }
  claim has_first_overtakes(result, log, partners, 0)

  var overtakes = List<(Pair, Pair)>()

  // For each resource, which of the writes later in this log comes soonest in the other.
  var soonest = Map<Str, Pair>()
  for at, event in reverse log {
    invariant are_writes(soonest, log, partners, at)
    invariant every later in at..log.size {
      if partners[later] is some(there) {
        every resource in log[later].writes { is_bounded(soonest, resource, there) }
      }
    }

    invariant has_first_overtakes(overtakes, log, partners, at)

    partner = partners[at] else continue
    spec before = soonest
    pair = Pair { first: at, second: partner }
    for nth, resource in event.reads {
      invariant every (one, write) in overtakes { is_reversal(one, write, log, partners) }
      invariant every done in event.reads[..nth] { is_checked(overtakes, log, pair, done, before) }

      if soonest.get(resource) is some(write) and write.second < partner {
        overtakes.push((pair, write))
      }
    }

    for nth, resource in event.updates {
      invariant every done in event.updates[..nth] {
        is_checked(overtakes, log, pair, done, before)
      }

      if soonest.get(resource) is some(write) and write.second < partner {
        overtakes.push((pair, write))
      }
    }

    for nth, resource in event.writes {
      invariant are_writes(soonest, log, partners, at)
      invariant every key, write in before { is_bounded(soonest, key, write.second) }
      invariant every done in event.writes[..nth] { is_bounded(soonest, done, partner) }

      invariant has_first_overtakes(overtakes, log, partners, at + 1)
      invariant every done in event.reads { is_checked(overtakes, log, pair, done, before) }
      invariant every done in event.updates { is_checked(overtakes, log, pair, done, before) }
      invariant every done in event.writes[..nth] { is_checked(overtakes, log, pair, done, before) }

      if soonest.get(resource) is some(write) and write.second < partner {
        overtakes.push((pair, write))
      } else {
        soonest[resource] = pair
      }
    }
  }

  overtakes
}

// They're all real, and include every unpaired event and something that stands for each reversal.
pub spec fn are_divergences(found: [Divergence], first: [Event], pairing: Pairing) -> Bool {
  (every each in found { is_real(each, first, pairing) })
    and (every at: Size {
      if is_real(:missing(at), first, pairing) { found.has(:missing(at)) }
    })
    and (every at: Size {
      if is_real(:extra(at), first, pairing) { found.has(:extra(at)) }
    })
    and every before: Pair {
      every after: Pair {
        if is_reversal(before, after, first, pairing.in_second) {
          any each in found { stands_for(each, before, after, first) }
        }
      }
    }
}

pub spec fn is_real(divergence: Divergence, first: [Event], pairing: Pairing) -> Bool {
  match divergence {
    :missing(at) => at < pairing.in_second.size and pairing.in_second[at] is none
    :extra(at) => at < pairing.in_first.size and pairing.in_first[at] is none
    :reversed(before, after) => is_reversal(before, after, first, pairing.in_second)
  }
}

// Whether a divergence is the reversal of these events, or has one of them and, in place of the
// other, an event that comes before that one and conflicts with it. For a crossing, it's enough to
// have one of them.
pub spec fn stands_for(divergence: Divergence, before: Pair, after: Pair, first: [Event]) -> Bool {
  divergence is :reversed(one, other)
    and max(one.first, other.first) < first.size
    and max(before.first, after.first) < first.size
    and ((one == before and other == after)
      or ((one == before or other == after) and is_crossing(before, after, first))
      or (one == before
        and other.second < after.second
        and conflict(first[other.first], first[after.first]))
      or (other == after
        and one.first < before.first
        and conflict(first[one.first], first[before.first])))
}

// If one of two reversed events is a write, it overtakes the other in one of the directions.
proof fn overtakes_stand_for(
  before: Pair,
  after: Pair,
  forward: [(Pair, Pair)],
  backward: [(Pair, Pair)],
  first: [Event],
  second: [Event],
  pairing: Pairing,
) {
  require is_pairing(pairing, first, second)
    and is_reversal(before, after, first, pairing.in_second)
  require every (event, write) in forward { is_reversal(event, write, first, pairing.in_second) }
  require every (event, write) in backward { is_reversal(event, write, second, pairing.in_first) }
  require not is_crossing(before, after, first)
  require has_first_overtakes(forward, first, pairing.in_second, 0)
  require has_first_overtakes(backward, second, pairing.in_first, 0)
  claim (any (event, write) in forward {
    stands_for(:reversed(event, write), before, after, first)
  })
    or any (event, write) in backward {
      stands_for(:reversed(write.flipped(), event.flipped()), before, after, first)
    }

  a = first[before.first]
  b = first[after.first]
  if b.writes.first_where(resource => is_used(resource, a)) is some(resource) {
    // The later event writes, so it overtakes in the first log.
    prove is_overtaken(forward, first, before.first, resource, after.second)
  } else if a.writes.first_where(resource => is_used(resource, b)) is some(resource) {
    prove is_overtaken(backward, second, after.second, resource, before.first)
  }
}

proof fn none_is_match(found: [Divergence], first: [Event], second: [Event], pairing: Pairing) {
  require found.is_empty()
    and are_divergences(found, first, pairing)
    and is_pairing(pairing, first, second)
  claim is_match(pairing, first)

  prove every at, partner in pairing.in_second { partner is not none } by {
    prove not is_real(:missing(at), first, pairing)
  }

  prove every at, partner in pairing.in_first { partner is not none } by {
    prove not is_real(:extra(at), first, pairing)
  }

  prove every later in 0..first.size {
    every at in 0..later {
      if conflict(first[at], first[later])
          and pairing.in_second[at] is some(a)
          and pairing.in_second[later] is some(b) {
        a < b
      }
    }
  } by {
    before = Pair { first: at, second: pairing.in_second[at] else 0 }
    after = Pair { first: later, second: pairing.in_second[later] else 0 }
    prove not is_reversal(before, after, first, pairing.in_second)
  }
}

// Every event is paired, and every two that conflict are in the same order in both logs.
pub spec fn is_match(pairing: Pairing, first: [Event]) -> Bool {
  pairing.in_second.size == first.size
    and (every partner in pairing.in_second { partner is not none })
    and (every partner in pairing.in_first { partner is not none })
    and every later in 0..first.size {
      every at in 0..later {
        if conflict(first[at], first[later])
            and pairing.in_second[at] is some(a)
            and pairing.in_second[later] is some(b) {
          a < b
        }
      }
    }
}

pub spec fn is_reversal(before: Pair, after: Pair, log: [Event], partners: [Size?]) -> Bool {
  is_pair(before, log, partners)
    and is_pair(after, log, partners)
    and before.first < after.first
    and after.second < before.second
    and conflict(log[before.first], log[after.first])
}

pub spec fn is_pair(pair: Pair, log: [Event], partners: [Size?]) -> Bool {
  pair.first < log.size
    and pair.first < partners.size
    and partners[pair.first] is some(partner)
    and partner == pair.second
}

// For each write that overtakes an event at or after `start`, that write or a sooner one is listed.
spec fn has_first_overtakes(
  overtakes: [(Pair, Pair)],
  log: [Event],
  partners: [Size?],
  start: Int,
) -> Bool {
  0 <= start and partners.size == log.size and every at in start..log.size {
    every later in at + 1..log.size {
      if partners[at] is some(a) and partners[later] is some(b) and b < a {
        every resource in log[later].writes {
          if is_used(resource, log[at]) { is_overtaken(overtakes, log, at, resource, b) }
        }
      }
    }
  }
}

// The event is listed with a write of the resource that the other log has no later than `limit`.
spec fn is_overtaken(
  overtakes: [(Pair, Pair)],
  log: [Event],
  at: Int,
  resource: Text,
  limit: Int,
) -> Bool {
  any (event, write) in overtakes {
    event.first == at
      and write.second <= limit
      and write.first < log.size
      and log[write.first].writes.has(resource)
  }
}

// If the resource's soonest write overtakes the event, that's listed.
spec fn is_checked(
  overtakes: [(Pair, Pair)],
  log: [Event],
  event: Pair,
  resource: Text,
  soonest: Map<Str, Pair>,
) -> Bool {
  if soonest.get(resource) is some(write) and write.second < event.second {
    is_overtaken(overtakes, log, event.first, resource, write.second)
  } else {
    true
  }
}

spec fn are_writes(soonest: Map<Str, Pair>, log: [Event], partners: [Size?], start: Int) -> Bool {
  every resource, write in soonest {
    start <= write.first and is_pair(write, log, partners) and log[write.first].writes.has(resource)
  }
}

spec fn is_bounded(soonest: Map<Str, Pair>, resource: Str, limit: Int) -> Bool {
  soonest.get(resource) is some(write) and write.second <= limit
}
