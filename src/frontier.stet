// Finds the crossings that have nothing different before them, which all have to be listed.
//
// A log's frontier is the events that a difference affects, though none affects what they depend
// on. No event on it follows an affected one that it conflicts with. So if two events conflict, and
// one is on each log's frontier, then each log has its own event ahead, and they're reversed.

import ./causes { Merged }
import ./divergences { Divergence }
import ./events { Event, reads_update }
import ./influence { Logs }
import ./pairing { Pair }

pub fn add_earliest_crossings(
  edit found: List<Divergence>,
  first: [Event],
  pairs: [Pair],
  merged: Merged,
  logs: ProofOnly<Logs>,
) {
  if first.all(event => event.updates.is_empty()) { return }
  frontier = merged.find_frontier(found, logs)
  befores = pairs.filter(pair => frontier.in_first[pair.first])
  afters = pairs.filter(pair => frontier.in_second[pair.second])

  var crossings = Set<Divergence>()
  for (before, after) in join(befores, afters, first) { crossings.add(:reversed(before, after)) }
  for (after, before) in join(afters, befores, first) { crossings.add(:reversed(before, after)) }
  found.retain(each => not crossings.has(each))
  found.append(crossings.keys())
}

// Returns each of the readers with each other event, among the updaters, that updates what it
// reads.
fn join(readers: [Pair], updaters: [Pair], first: [Event]) -> List<(Pair, Pair)> {
  by_resource = index_updaters(updaters, first)
  var joined = List<(Pair, Pair)>()

  // Two events may share many resources, but are only joined once.
  var last_reader = List.filled(updaters.size, -1)
  for nth, reader in readers {
    for resource in first[reader.first].reads {
      rivals = by_resource.get(resource) else continue
      for rival in rivals {
        if last_reader[rival] == nth or updaters[rival] == reader { continue }
        last_reader[rival] = nth
        joined.push((reader, updaters[rival]))
      }
    }
  }

  joined
}

// Returns, for each resource, the indexes of those that update it.
fn index_updaters(updaters: [Pair], first: [Event]) -> Map<Str, List<Size>> {
  from first

  var by_resource = Map<Str, List<Size>>()
  for nth, updater in updaters {
    for resource in first[updater.first].updates {
      by_resource.get_or_insert(resource, []).push(nth)
    }
  }

  by_resource
}
