// The lemmas behind overtakes.stet's claims, and the terms that only they and its helpers use.

part of overtakes

// For each write that overtakes an event at or after `start`, that write or a sooner one is listed.
spec fn has_first_overtakes(
  overtakes: [(Pair, Pair)],
  log: [Event],
  partners: [Size?],
  start: Int,
) -> Bool {
  0 <= start and partners.size == log.size and every at in start..log.size {
    every later in at + 1..log.size {
      if partners[at] is some(a) and partners[later] is some(b) and b < a {
        every resource in log[later].writes {
          if is_used(resource, log[at]) { is_overtaken(overtakes, log, at, resource, b) }
        }
      }
    }
  }
}

// The event is listed with a write of the resource that the other log has no later than `limit`.
spec fn is_overtaken(
  overtakes: [(Pair, Pair)],
  log: [Event],
  at: Int,
  resource: Text,
  limit: Int,
) -> Bool {
  any (event, write) in overtakes {
    event.first == at
      and write.second <= limit
      and write.first < log.size
      and log[write.first].writes.has(resource)
  }
}

// If the resource's soonest write overtakes the event, that's listed.
spec fn is_checked(
  overtakes: [(Pair, Pair)],
  log: [Event],
  event: Pair,
  resource: Text,
  soonest: Map<Str, Pair>,
) -> Bool {
  if soonest.get(resource) is some(write) and write.second < event.second {
    is_overtaken(overtakes, log, event.first, resource, write.second)
  } else {
    true
  }
}

spec fn are_writes(soonest: Map<Str, Pair>, log: [Event], partners: [Size?], start: Int) -> Bool {
  every resource, write in soonest {
    start <= write.first and is_pair(write, log, partners) and log[write.first].writes.has(resource)
  }
}

spec fn is_bounded(soonest: Map<Str, Pair>, resource: Str, limit: Int) -> Bool {
  soonest.get(resource) is some(write) and write.second <= limit
}

proof fn all_have_stand_ins(
  forward: [(Pair, Pair)],
  backward: [(Pair, Pair)],
  first: [Event],
  second: [Event],
  pairing: Pairing,
) {
  require is_pairing(pairing, first, second)
  require every (event, write) in forward { is_reversal(event, write, first, pairing.in_second) }
  require every (event, write) in backward { is_reversal(event, write, second, pairing.in_first) }
  require has_first_overtakes(forward, first, pairing.in_second, 0)
  require has_first_overtakes(backward, second, pairing.in_first, 0)
  claim every before: Pair {
    every after: Pair {
      if is_reversal(before, after, first, pairing.in_second)
          and not is_crossing(before, after, first) {
        (any (event, write) in forward {
          stands_for(:reversed(event, write), before, after, first)
        })
          or any (event, write) in backward {
            stands_for(:reversed(write.flipped(), event.flipped()), before, after, first)
          }
      }
    }
  } by {
    a = first[before.first]
    b = first[after.first]
    if b.writes.first_where(resource => is_used(resource, a)) is some(resource) {
      // The later event writes, so it overtakes in the first log.
      prove is_overtaken(forward, first, before.first, resource, after.second)
    } else if a.writes.first_where(resource => is_used(resource, b)) is some(resource) {
      prove is_overtaken(backward, second, after.second, resource, before.first)
    }
  }
}

// Each read at or after `start` that an update overtook is listed.
spec fn has_overtaken_reads(
  overtakes: [(Pair, Pair)],
  log: [Event],
  partners: [Size?],
  start: Int,
) -> Bool {
  0 <= start and partners.size == log.size and every at in start..log.size {
    every later in at + 1..log.size {
      if partners[at] is some(a)
          and partners[later] is some(b)
          and b < a
          and reads_update(log[at], log[later]) {
        any (reader, _) in overtakes { reader.first == at }
      }
    }
  }
}

spec fn are_updates(
  soonest: Map<Str, Update>,
  log: [Event],
  partners: [Size?],
  depths: [Size],
  start: Int,
) -> Bool {
  every resource, update in soonest {
    start <= update.pair.first
      and is_pair(update.pair, log, partners)
      and log[update.pair.first].updates.has(resource)
      and update.pair.second < depths.size
      and update.depth == depths[update.pair.second]
  }
}

// The resource's first update is no deeper than the other log's event at `there`.
spec fn is_no_deeper(
  soonest: Map<Str, Update>,
  resource: Str,
  there: Size,
  depths: [Size],
) -> Bool {
  there < depths.size and soonest.get(resource) is some(update) and update.depth <= depths[there]
}
