// Finds the crossings that have nothing different before them, which all have to be listed.
//
// A log's frontier is the events that a difference affects, though none affects what they depend
// on. No event on it follows an affected one that it conflicts with. So if two events conflict, and
// one is on each log's frontier, then each log has its own event ahead, and they're reversed.

part proofs/frontier

import ./divergences { Divergence, is_crossing }
import ./events { Event, reads_update }
import ./merged { Merged }
import ./pairing { Pair }
import ./proofs/influence { Logs }

// For each event, whether a difference affects it, though none affects anything that it depends on.
data Frontier { in_first: List<Bool>, in_second: List<Bool> }

// `found` has enough divergences to tell which events are affected. Some of them may be returned
// again, and a crossing may be returned twice.
pub fn find_earliest_crossings(
  found: [Divergence],
  first: [Event],
  pairs: [Pair],
  merged: Merged,
  logs: ProofOnly<Logs>,
) -> List<Divergence> {
  proved require logs.first == first and logs.pairs == pairs and are_one_to_one(logs)
  proved require merged.agrees_with(logs) and logs.is_summed_up_by(found)
  claim every each in result { logs.is_difference(each) }
  claim every each: Divergence {
    if logs.is_difference(each) and logs.has_common_past(each) and logs.is_crossing(each) {
      result.has(each)
    }
  }

  frontier = find_frontier(found, merged, logs)
  befores = pairs.filter(pair => frontier.in_first[pair.first])
  afters = pairs.filter(pair => frontier.in_second[pair.second])
  prove every before in befores {
    every after in afters {
      if before != after and is_crossing(before, after, first) {
        logs.is_difference(:reversed(before, after))
      }
    }
  } by {
    frontiers_are_reversed(logs, before, after)
  }

  read_first = join(befores, afters, first)
  update_first = join(afters, befores, first)
  crossings = read_first.map(((reader, updater)) => Divergence.reversed(reader, updater))
    + update_first.map(((reader, updater)) => Divergence.reversed(updater, reader))

  prove every each: Divergence {
    if logs.is_difference(each) and logs.has_common_past(each) and logs.is_crossing(each) {
      crossings.has(each)
    }
  } by {
    if each is :reversed(before, after) {
      starts_are_affected(logs, before, after)
      prove befores.has(before) and afters.has(after)
      prove read_first.has((before, after)) or update_first.has((after, before))
    }
  }

  crossings
}

fn find_frontier(divergences: [Divergence], merged: Merged, logs: ProofOnly<Logs>) -> Frontier {
  proved require merged.agrees_with(logs) and logs.is_summed_up_by(divergences)
  claim result.is_of(logs)

  effects = merged.find_effects(divergences, logs)
  Frontier {
    in_first: List.filled_by(effects.common_in_first.size, at => {
      effects.common_in_first[at] and effects.sources[merged.first.nodes[at]] is not none
    }),
    in_second: List.filled_by(effects.common_in_second.size, at => {
      effects.common_in_second[at] and effects.sources[merged.second.nodes[at]] is not none
    }),
  }
}

// Returns each of the readers with each other event, among the updaters, that updates what it
// reads.
fn join(readers: [Pair], updaters: [Pair], first: [Event]) -> List<(Pair, Pair)> {
  claim every (reader, updater) in result {
    readers.has(reader) and updaters.has(updater) and sees(reader, updater, first)
  }

  claim every reader in readers {
    every updater in updaters {
      if sees(reader, updater, first) { result.has((reader, updater)) }
    }
  }

  by_resource = index_updaters(updaters, first)
  var joined = List<(Pair, Pair)>()

  // Two events may share many resources, but are only joined once.
  var last_reader = List.filled(updaters.size, -1)
  for nth, reader in readers {
    invariant last_reader.size == updaters.size and every last in last_reader { last < nth }
    invariant every (one, other) in joined {
      readers.has(one) and updaters.has(other) and sees(one, other, first)
    }

    spec before = joined
    for count, resource in first[reader.first].reads {
      invariant every each in before { joined.has(each) }

      invariant every done in first[reader.first].reads[..count] {
        every updater in updaters {
          if updater != reader and updates(updater, done, first) { joined.has((reader, updater)) }
        }
      }

      indexes = by_resource.get(resource) else continue
      spec so_far = joined
      for turn, index in indexes {
        invariant every each in so_far { joined.has(each) }

        invariant last_reader.size == updaters.size and every at, last in last_reader {
          last < nth or (last == nth and joined.has((reader, updaters[at])))
        }

        invariant every at in indexes[..turn] {
          updaters[at] == reader or joined.has((reader, updaters[at]))
        }

        if last_reader[index] == nth or updaters[index] == reader { continue }
        last_reader[index] = nth
        joined.push((reader, updaters[index]))
      }
    }
  }

  joined
}

// Returns, for each resource, the indexes of those that update it.
fn index_updaters(updaters: [Pair], first: [Event]) -> Map<Str, List<Size>> {
  from first

  claim every resource, indexes in result {
    every nth in indexes {
      nth < updaters.size and updates(updaters[nth], resource, first)
    }
  }

  claim every nth, updater in updaters {
    updater.first < first.size
      and every resource in first[updater.first].updates { is_indexed(nth, resource, result) }
  }

  var by_resource = Map<Str, List<Size>>()
  for nth, updater in updaters {
    invariant every at in 0..nth {
      updaters[at].first < first.size
        and every done in first[updaters[at].first].updates { is_indexed(at, done, by_resource) }
    }

    for count, resource in first[updater.first].updates {
      invariant every at in 0..nth {
        updaters[at].first < first.size
          and every done in first[updaters[at].first].updates { is_indexed(at, done, by_resource) }
      }

      invariant every done in first[updater.first].updates[..count] {
        is_indexed(nth, done, by_resource)
      }

      by_resource.get_or_insert(resource, []).push(nth)
    }
  }

  by_resource
}

// The pairs join equal events, and no event is in two of them.
pub spec fn are_one_to_one(logs: Logs) -> Bool {
  every pair in logs.pairs {
    pair.first < logs.first.size
      and pair.second < logs.second.size
      and logs.first[pair.first] == logs.second[pair.second]
      and every other in logs.pairs { (other.first == pair.first) == (other.second == pair.second) }
  }
}
