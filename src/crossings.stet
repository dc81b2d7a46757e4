// Chooses which crossings to list. A crossing is a reversal in which one event reads a resource
// that the other updates, and n updates and m reads can make n × m of them.

import ./dependencies { are_depths }
import ./divergences { is_pair, is_reversal }
import ./events { Event, reads_update }
import ./pairing { Pair, Pairing, is_pairing }
import ./ranking { rank_updaters }

// Returns a few crossings, each with its events in the first log's order. Every read that crosses
// an update is in one of them.
pub fn find_crossings(
  first: [Event],
  first_depths: [Size],
  second: [Event],
  second_depths: [Size],
  pairing: Pairing,
) -> List<(Pair, Pair)> {
  proved require is_pairing(pairing, first, second)
  proved require are_depths(first_depths, first) and are_depths(second_depths, second)
  claim every (before, after) in result { is_reversal(before, after, first, pairing.in_second) }
  claim every before: Pair {
    every after: Pair {
      if is_reversal(before, after, first, pairing.in_second)
          and is_crossing(before, after, first) {
        any (one, other) in result { one == before or other == after }
      }
    }
  }

  if first.all(event => event.updates.is_empty()) { return [] }
  ranks = rank_updaters(first)
  forward = find_passes(first, pairing.in_second, second_depths, pair => ranks[pair.first])
  backward = find_passes(second, pairing.in_first, first_depths, pair => ranks[pair.second])
  forward + backward.map(((reader, update)) => (update.flipped(), reader.flipped()))
}

// An update, with its depth in the other log and its rank among those that are equally deep.
data Update { pair: Pair, depth: Size, rank: Size }

// Returns, for each read, the first update that comes after it in this log and before it in the
// other. Updates can swap places, so the first is chosen by depth and rank, and not by position. If
// any of them is before the read, then so is the shallowest. This log is the pairs' `first`.
fn find_passes(
  log: [Event],
  partners: [Size?],
  other_depths: [Size],
  rank_of: fn(Pair) -> Size,
) -> List<(Pair, Pair)> {
  proved require partners.size == log.size
  proved require every at in 0..log.size {
    every later in at + 1..log.size {
      if partners[at] is some(a)
          and partners[later] is some(b)
          and reads_update(log[at], log[later]) {
        max(a, b) < other_depths.size
          and if b < a {
            other_depths[b] < other_depths[a]
          } else {
            other_depths[a] < other_depths[b]
          }
      }
    }
  }

  claim every (reader, update) in result { is_reversal(reader, update, log, partners) }
  claim has_passed_reads(result, log, partners, 0)

  var passes = List<(Pair, Pair)>()

  // For each resource, the first of the updates that are later in this log.
  var soonest = Map<Str, Update>()
  for at, event in reverse log {
    invariant every (reader, update) in passes { is_reversal(reader, update, log, partners) }
    invariant are_updates(soonest, log, partners, other_depths, at)
    invariant every later in at..log.size {
      if partners[later] is some(there) {
        every resource in log[later].updates { is_bounded(soonest, resource, there, other_depths) }
      }
    }

    invariant has_passed_reads(passes, log, partners, at)

    partner = partners[at] else continue
    pair = Pair { first: at, second: partner }
    for nth, resource in event.reads {
      invariant every (reader, update) in passes { is_reversal(reader, update, log, partners) }
      invariant has_passed_reads(passes, log, partners, at + 1)
      invariant every done in event.reads[..nth] {
        if soonest.get(done) is some(update) and update.pair.second < partner {
          any (reader, _) in passes { reader.first == at }
        }
      }

      if soonest.get(resource) is some(update) and update.pair.second < partner {
        passes.push((pair, update.pair))
      }
    }

    prove has_passed_reads(passes, log, partners, at)
    spec before = soonest
    for nth, resource in event.updates {
      invariant are_updates(soonest, log, partners, other_depths, at)
      invariant every key, each in before {
        soonest.get(key) is some(now) and now.depth <= each.depth
      }

      invariant every done in event.updates[..nth] {
        is_bounded(soonest, done, partner, other_depths)
      }

      update = Update { pair, depth: other_depths[partner], rank: rank_of(pair) }
      edit best = soonest.get_or_insert(resource, update)
      if (update.depth, update.rank) < (best.depth, best.rank) { best = update }
    }
  }

  passes
}

// Whether one of two paired events reads what the other updates.
pub spec fn is_crossing(one: Pair, other: Pair, first: [Event]) -> Bool {
  max(one.first, other.first) < first.size
    and (reads_update(first[one.first], first[other.first])
      or reads_update(first[other.first], first[one.first]))
}

// Each read at or after `start` that an update passed is listed.
spec fn has_passed_reads(
  passes: [(Pair, Pair)],
  log: [Event],
  partners: [Size?],
  start: Int,
) -> Bool {
  0 <= start and partners.size == log.size and every at in start..log.size {
    every later in at + 1..log.size {
      if partners[at] is some(a)
          and partners[later] is some(b)
          and b < a
          and reads_update(log[at], log[later]) {
        any (reader, _) in passes { reader.first == at }
      }
    }
  }
}

spec fn are_updates(
  soonest: Map<Str, Update>,
  log: [Event],
  partners: [Size?],
  depths: [Size],
  start: Int,
) -> Bool {
  every resource, update in soonest {
    start <= update.pair.first
      and is_pair(update.pair, log, partners)
      and log[update.pair.first].updates.has(resource)
      and update.pair.second < depths.size
      and update.depth == depths[update.pair.second]
  }
}

// The resource's first update is no deeper than the other log's event at `there`.
spec fn is_bounded(soonest: Map<Str, Update>, resource: Str, there: Size, depths: [Size]) -> Bool {
  there < depths.size and soonest.get(resource) is some(update) and update.depth <= depths[there]
}
