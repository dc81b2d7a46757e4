// Chooses a few reversals that stand for all the others, of which there can be quadratically many.
//
// An event overtakes another if it comes after that one in this log, and before it in the other.
// Either log can be this one, so there are two directions. For each event, resource and direction,
// only the first write and the first update to overtake it are chosen.

part proofs/overtakes

import ./dependencies { are_depths }
import ./divergences { Divergence, is_crossing, is_pair, is_real, is_reversal, stands_for }
import ./events { Event, is_used, reads_update }
import ./pairing { Pair, Pairing, is_pairing }

// If one of two reversed events writes what the other uses, it overtakes it in one direction.
pub fn add_write_overtakes(
  edit found: Set<Divergence>,
  first: [Event],
  second: [Event],
  pairing: Pairing,
) {
  proved require is_pairing(pairing, first, second)
  claim every each in old found { found.has(each) }
  claim every each in found { (old found).has(each) or is_real(each, first, pairing) }
  claim every before: Pair {
    every after: Pair {
      if is_reversal(before, after, first, pairing.in_second)
          and not is_crossing(before, after, first) {
        any each in found { stands_for(each, before, after, first) }
      }
    }
  }

  forward = first_writes_to_overtake(first, pairing.in_second)
  backward = first_writes_to_overtake(second, pairing.in_first)
  proof all_have_stand_ins(forward, backward, first, second, pairing)
  add_reversals(edit found, forward, backward)
}

// If one of two reversed events updates what the other reads, it overtakes it in one direction.
pub fn add_update_overtakes(
  edit found: Set<Divergence>,
  first: [Event],
  first_depths: [Size],
  second: [Event],
  second_depths: [Size],
  pairing: Pairing,
) {
  proved require is_pairing(pairing, first, second)
  proved require are_depths(first_depths, first) and are_depths(second_depths, second)
  claim every each in old found { found.has(each) }
  claim every each in found { (old found).has(each) or is_real(each, first, pairing) }
  claim every before: Pair {
    every after: Pair {
      if is_reversal(before, after, first, pairing.in_second)
          and is_crossing(before, after, first) {
        any each in found { stands_for(each, before, after, first) }
      }
    }
  }

  ranks = rank_updaters(first)
  add_reversals(
    edit found,
    first_updates_to_overtake(first, pairing.in_second, second_depths, pair => ranks[pair.first]),
    first_updates_to_overtake(second, pairing.in_first, first_depths, pair => ranks[pair.second]),
  )
}

// Each item is an event and a later one that overtakes it. In `backward`, the pairs' `first` is the
// second log. The lists go straight into the set, since they repeat an item for each resource.
fn add_reversals(edit found: Set<Divergence>, forward: [(Pair, Pair)], backward: [(Pair, Pair)]) {
  claim every each in old found { found.has(each) }
  claim every (event, later) in forward { found.has(:reversed(event, later)) }
  claim every (event, later) in backward { found.has(:reversed(later.flipped(), event.flipped())) }
  claim every each in found {
    (old found).has(each)
      or (each is :reversed(before, after)
        and (forward.has((before, after)) or backward.has((after.flipped(), before.flipped()))))
  }

  for (event, later) in forward { found.add(:reversed(event, later)) }
  for (event, later) in backward { found.add(:reversed(later.flipped(), event.flipped())) }
}

// Returns each event with the write that overtakes it and that the other log has first, for each of
// its resources. This log is the pairs' `first`.
fn first_writes_to_overtake(log: [Event], partners: [Size?]) -> List<(Pair, Pair)> {
  proved require partners.size == log.size
  claim every (event, write) in result { is_reversal(event, write, log, partners) }
  claim has_first_overtakes(result, log, partners, 0)

  var overtakes = List<(Pair, Pair)>()

  // For each resource, which of the writes later in this log comes soonest in the other.
  var soonest = Map<Str, Pair>()
  for at, event in reverse log {
    invariant are_writes(soonest, log, partners, at)
    invariant every later in at..log.size {
      if partners[later] is some(there) {
        every resource in log[later].writes { is_bounded(soonest, resource, there) }
      }
    }

    invariant has_first_overtakes(overtakes, log, partners, at)

    partner = partners[at] else continue
    spec before = soonest
    pair = Pair { first: at, second: partner }
    push_if_overtaken(edit overtakes, pair, event.reads, soonest)
    push_if_overtaken(edit overtakes, pair, event.updates, soonest)
    for nth, resource in event.writes {
      invariant are_writes(soonest, log, partners, at)
      invariant every key, write in before { is_bounded(soonest, key, write.second) }
      invariant every done in event.writes[..nth] { is_bounded(soonest, done, partner) }

      invariant has_first_overtakes(overtakes, log, partners, at + 1)
      invariant every done in event.reads { is_checked(overtakes, log, pair, done, before) }
      invariant every done in event.updates { is_checked(overtakes, log, pair, done, before) }
      invariant every done in event.writes[..nth] { is_checked(overtakes, log, pair, done, before) }

      if soonest.get(resource) is some(write) and write.second < partner {
        overtakes.push((pair, write))
      } else {
        soonest[resource] = pair
      }
    }
  }

  overtakes
}

// Adds the soonest write of each of these resources, if it overtakes the event.
fn push_if_overtaken(
  edit overtakes: List<(Pair, Pair)>,
  event: Pair,
  resources: [Text],
  soonest: Map<Str, Pair>,
) {
  claim every each in old overtakes { overtakes.has(each) }
  claim every (one, write) in overtakes {
    (old overtakes).has((one, write))
      or (one == event
        and write.second < event.second
        and any resource in resources { soonest.get(resource) == write })
  }

  claim every resource in resources {
    if soonest.get(resource) is some(write) and write.second < event.second {
      overtakes.has((event, write))
    }
  }

  for resource in resources {
    if soonest.get(resource) is some(write) and write.second < event.second {
      overtakes.push((event, write))
    }
  }
}

// An update, with its depth in the other log and its rank among those that are equally deep.
data Update { pair: Pair, depth: Size, rank: Size }

// Returns each read with the first update that overtakes it, for each of its resources. Updates can
// swap places, so the first is chosen by depth and rank, and not by position. If any of them is
// before the read in the other log, then so is the shallowest. This log is the pairs' `first`.
fn first_updates_to_overtake(
  log: [Event],
  partners: [Size?],
  other_depths: [Size],
  rank_of: fn(Pair) -> Size,
) -> List<(Pair, Pair)> {
  proved require partners.size == log.size
  proved require every at in 0..log.size {
    every later in at + 1..log.size {
      if partners[at] is some(a)
          and partners[later] is some(b)
          and reads_update(log[at], log[later]) {
        max(a, b) < other_depths.size
          and if b < a {
            other_depths[b] < other_depths[a]
          } else {
            other_depths[a] < other_depths[b]
          }
      }
    }
  }

  claim every (reader, update) in result { is_reversal(reader, update, log, partners) }
  claim has_overtaken_reads(result, log, partners, 0)

  var overtakes = List<(Pair, Pair)>()

  // For each resource, the first of the updates that are later in this log.
  var soonest = Map<Str, Update>()
  for at, event in reverse log {
    invariant every (reader, update) in overtakes { is_reversal(reader, update, log, partners) }
    invariant are_updates(soonest, log, partners, other_depths, at)
    invariant every later in at..log.size {
      if partners[later] is some(there) {
        every resource in log[later].updates {
          is_no_deeper(soonest, resource, there, other_depths)
        }
      }
    }

    invariant has_overtaken_reads(overtakes, log, partners, at)

    partner = partners[at] else continue
    pair = Pair { first: at, second: partner }
    for nth, resource in event.reads {
      invariant every (reader, update) in overtakes { is_reversal(reader, update, log, partners) }
      invariant has_overtaken_reads(overtakes, log, partners, at + 1)
      invariant every done in event.reads[..nth] {
        if soonest.get(done) is some(update) and update.pair.second < partner {
          any (reader, _) in overtakes { reader.first == at }
        }
      }

      if soonest.get(resource) is some(update) and update.pair.second < partner {
        overtakes.push((pair, update.pair))
      }
    }

    prove has_overtaken_reads(overtakes, log, partners, at)
    spec before = soonest
    for nth, resource in event.updates {
      invariant are_updates(soonest, log, partners, other_depths, at)
      invariant every key, each in before {
        soonest.get(key) is some(now) and now.depth <= each.depth
      }

      invariant every done in event.updates[..nth] {
        is_no_deeper(soonest, done, partner, other_depths)
      }

      update = Update { pair, depth: other_depths[partner], rank: rank_of(pair) }
      edit best = soonest.get_or_insert(resource, update)
      if (update.depth, update.rank) < (best.depth, best.rank) { best = update }
    }
  }

  overtakes
}

// Ranks the events that update anything, by what they are and then by position. It's done once,
// since an event with many resources is slow to compare, and may meet another at each of them.
fn rank_updaters(log: [Event]) -> List<Size> {
  var updaters = List<Size>.filled_by(log.size, at => at), ranks = List<Size>.filled(log.size, 0)
  updaters.retain(at => not log[at].updates.is_empty())
  updaters.sort_with((a, b) => log[a] < log[b])
  for rank, at in updaters { ranks[at] = rank }
  ranks
}
