// Finds the crossings that have nothing different before them, which all have to be listed.
//
// A log's frontier is the events that a difference affects, though none affects what they depend
// on. No event on it follows an affected one that it conflicts with. So if two events conflict, and
// one is on each log's frontier, then each log has its own event ahead, and they're reversed.

import ./divergences { Divergence, is_crossing }
import ./events { Event, reads_update }
import ./merged { Merged }
import ./pairing { Pair }
import ./proofs/influence { Logs }

// For each event, whether a difference affects it, though none affects anything that it depends on.
data Frontier { in_first: List<Bool>, in_second: List<Bool> }

// `found` already has enough divergences to tell which events are affected.
pub fn add_earliest_crossings(
  edit found: List<Divergence>,
  first: [Event],
  pairs: [Pair],
  merged: Merged,
  logs: ProofOnly<Logs>,
) {
  proved require logs.first == first and logs.pairs == pairs and are_one_to_one(logs)
  proved require merged.agrees_with(logs) and logs.is_summed_up_by(found)
  proved require logs.lacks_only_crossings(found)
    and every each in found { found.count_of(each) == 1 }
  claim every each in old found { found.has(each) }
  claim logs.is_summed_up_by(found) and every each in found { found.count_of(each) == 1 }
  claim every each: Divergence {
    if logs.is_difference(each) and logs.has_common_past(each) { found.has(each) }
  }

  if first.all(event => event.updates.is_empty()) { return }
  crossings = cross_frontiers(find_frontier(found, merged, logs), first, pairs, logs)
  add_once(edit found, crossings)
}

fn add_once(edit found: List<Divergence>, more: Set<Divergence>) {
  proved require every each in found { found.count_of(each) == 1 }
  claim every each in found { found.count_of(each) == 1 }
  claim every each: Divergence { found.has(each) == ((old found).has(each) or more.has(each)) }

  found.retain(each => not more.has(each))
  found.append(more.keys())
}

fn find_frontier(divergences: [Divergence], merged: Merged, logs: ProofOnly<Logs>) -> Frontier {
  proved require merged.agrees_with(logs) and logs.is_summed_up_by(divergences)
  claim result.is_of(logs)

  effects = merged.find_effects(divergences, logs)
  Frontier {
    in_first: List.filled_by(effects.common_in_first.size, at => {
      effects.common_in_first[at] and effects.sources[merged.first.nodes[at]] is not none
    }),
    in_second: List.filled_by(effects.common_in_second.size, at => {
      effects.common_in_second[at] and effects.sources[merged.second.nodes[at]] is not none
    }),
  }
}

fn cross_frontiers(
  frontier: Frontier,
  first: [Event],
  pairs: [Pair],
  logs: ProofOnly<Logs>,
) -> Set<Divergence> {
  proved require logs.first == first and logs.pairs == pairs and are_one_to_one(logs)
  proved require frontier.is_of(logs)
  claim every each in result { logs.is_difference(each) }
  claim every each: Divergence {
    if logs.is_difference(each) and logs.has_common_past(each) and logs.is_crossing(each) {
      result.has(each)
    }
  }

  befores = pairs.filter(pair => frontier.in_first[pair.first])
  afters = pairs.filter(pair => frontier.in_second[pair.second])
  prove every before in befores {
    every after in afters {
      if before != after and is_crossing(before, after, first) {
        logs.is_difference(:reversed(before, after))
      }
    }
  } by {
    frontiers_are_reversed(logs, before, after)
  }

  var crossings = Set<Divergence>()
  read_first = join(befores, afters, first)
  for nth, (reader, updater) in read_first {
    invariant every each in crossings { logs.is_difference(each) }
    invariant every done in read_first[..nth] { crossings.has(:reversed(done.0, done.1)) }

    crossings.add(:reversed(reader, updater))
  }

  update_first = join(afters, befores, first)
  for nth, (reader, updater) in update_first {
    invariant every done in read_first { crossings.has(:reversed(done.0, done.1)) }
    invariant every done in update_first[..nth] { crossings.has(:reversed(done.1, done.0)) }

    crossings.add(:reversed(updater, reader))
  }

  prove every each: Divergence {
    if logs.is_difference(each) and logs.has_common_past(each) and logs.is_crossing(each) {
      crossings.has(each)
    }
  } by {
    if each is :reversed(before, after) {
      starts_are_affected(logs, before, after)
      prove befores.has(before) and afters.has(after)
      prove read_first.has((before, after)) or update_first.has((after, before))
    }
  }

  crossings
}

// Returns each of the readers with each other event, among the updaters, that updates what it
// reads.
fn join(readers: [Pair], updaters: [Pair], first: [Event]) -> List<(Pair, Pair)> {
  claim every (reader, updater) in result {
    readers.has(reader) and updaters.has(updater) and sees(reader, updater, first)
  }

  claim every reader in readers {
    every updater in updaters {
      if sees(reader, updater, first) { result.has((reader, updater)) }
    }
  }

  by_resource = index_updaters(updaters, first)
  var joined = List<(Pair, Pair)>()

  // Two events may share many resources, but are only joined once.
  var last_reader = List.filled(updaters.size, -1)
  for nth, reader in readers {
    invariant last_reader.size == updaters.size and every last in last_reader { last < nth }
    invariant every (one, other) in joined {
      readers.has(one) and updaters.has(other) and sees(one, other, first)
    }

    spec before = joined
    for count, resource in first[reader.first].reads {
      invariant every each in before { joined.has(each) }

      invariant every done in first[reader.first].reads[..count] {
        every updater in updaters {
          if updater != reader and updates(updater, done, first) { joined.has((reader, updater)) }
        }
      }

      rivals = by_resource.get(resource) else continue
      spec so_far = joined
      for turn, rival in rivals {
        invariant every each in so_far { joined.has(each) }

        invariant last_reader.size == updaters.size and every at, last in last_reader {
          last < nth or (last == nth and joined.has((reader, updaters[at])))
        }

        invariant every at in rivals[..turn] {
          updaters[at] == reader or joined.has((reader, updaters[at]))
        }

        if last_reader[rival] == nth or updaters[rival] == reader { continue }
        last_reader[rival] = nth
        joined.push((reader, updaters[rival]))
      }
    }
  }

  joined
}

// Returns, for each resource, the indexes of those that update it.
fn index_updaters(updaters: [Pair], first: [Event]) -> Map<Str, List<Size>> {
  from first

  claim every resource, rivals in result {
    every nth in rivals {
      nth < updaters.size and updates(updaters[nth], resource, first)
    }
  }

  claim every nth, updater in updaters {
    updater.first < first.size
      and every resource in first[updater.first].updates { is_indexed(nth, resource, result) }
  }

  var by_resource = Map<Str, List<Size>>()
  for nth, updater in updaters {
    invariant every at in 0..nth {
      updaters[at].first < first.size
        and every done in first[updaters[at].first].updates { is_indexed(at, done, by_resource) }
    }

    for count, resource in first[updater.first].updates {
      invariant every at in 0..nth {
        updaters[at].first < first.size
          and every done in first[updaters[at].first].updates { is_indexed(at, done, by_resource) }
      }

      invariant every done in first[updater.first].updates[..count] {
        is_indexed(nth, done, by_resource)
      }

      by_resource.get_or_insert(resource, []).push(nth)
    }
  }

  by_resource
}

spec fn Frontier.is_of(self, logs: Logs) -> Bool {
  @in_first.size == logs.first.size
    and @in_second.size == logs.second.size
    and (every at, is_on in @in_first { is_on == logs.is_on_frontier(at) })
    and every at, is_on in @in_second { is_on == logs.is_on_frontier(logs.first.size + at) }
}

spec fn is_indexed(nth: Int, resource: Str, by_resource: Map<Str, List<Size>>) -> Bool {
  by_resource.get(resource) is some(rivals) and any rival in rivals { rival == nth }
}

spec fn updates(pair: Pair, resource: Str, first: [Event]) -> Bool {
  pair.first < first.size and first[pair.first].updates.has(resource)
}

// Whether one event reads what another updates.
spec fn sees(reader: Pair, updater: Pair, first: [Event]) -> Bool {
  updater != reader
    and max(updater.first, reader.first) < first.size
    and reads_update(first[reader.first], first[updater.first])
}

// The pairs join equal events, and no event is in two of them.
pub spec fn are_one_to_one(logs: Logs) -> Bool {
  every pair in logs.pairs {
    pair.first < logs.first.size
      and pair.second < logs.second.size
      and logs.first[pair.first] == logs.second[pair.second]
      and every other in logs.pairs { (other.first == pair.first) == (other.second == pair.second) }
  }
}

proof fn frontiers_are_reversed(logs: Logs, before: Pair, after: Pair) {
  require are_one_to_one(logs) and logs.pairs.has(before) and logs.pairs.has(after)
  require before != after and is_crossing(before, after, logs.first)
  require logs.is_on_frontier(before.first) and logs.is_on_frontier(logs.first.size + after.second)
  claim logs.is_difference(:reversed(before, after))

  // Each is affected in the other's log too, so it can't come before the other there.
  logs.affects_what_follows(before.first, logs.first.size + before.second)
  logs.affects_what_follows(logs.first.size + after.second, after.first)
}

proof fn starts_are_affected(logs: Logs, before: Pair, after: Pair) {
  require logs.is_difference(:reversed(before, after))
  claim logs.is_affected(before.first) and logs.is_affected(logs.first.size + after.second)

  logs.affects_what_follows(before.first, after.first)
}
