// Finds the resources that each of many reversals is on. Asking `contested_resources` about each
// goes through an event's resources once for every reversal that it's in, so where both events are
// in many, the resources are looked up in an index instead. Both ways go by `clash` and give the
// same lists, which contests.tests checks. The first stays because the index costs more to build
// than it saves for an event that's in few reversals.

import ./divergences { Divergence }
import ./events { Access, Event, access_to, clash }

// Indexing an event's resources costs about as much as going through them this many times.
const few_reversals = 8

// An event's rival is one that it's reversed with. This has its position, and the reversal's index.
data Rival { at: Size, reversal: Size }

// The positions of the events that have each kind of access to each resource.
type Users = Map<(Str, Access), List<Size>>

// Returns, for each divergence, the resources that its events conflict over, in byte order and
// joined by commas. No reversal may be there twice.
pub fn list_contested(divergences: [Divergence], first: [Event]) -> List<Text> {
  counts = count_reversals(divergences, first.size)
  var lists = List.filled(divergences.size, Text()), rivals_by_event = Map<Size, List<Rival>>()
  for reversal, divergence in divergences {
    :reversed(before, after) = divergence else continue
    (a, b) = (before.first, after.first)
    if min(counts[a], counts[b]) <= few_reversals {
      lists[reversal] = first[a].contested_resources(first[b]).join(", ")
    } else {
      // Only the narrower event is gone through, since a barrier may name every resource there is.
      (narrow, wide) = if width(first[a]) <= width(first[b]) { (a, b) } else { (b, a) }
      rivals_by_event.get_or_insert(narrow, []).push(Rival { at: wide, reversal })
    }
  }

  users = index_rivals(rivals_by_event, first)
  var slots = List<Size?>.filled(first.size, none)
  for at, rivals in rivals_by_event {
    for slot, rival in rivals { slots[rival.at] = slot }
    contested = find_contested(first[at], rivals, slots, users, first)
    for slot, rival in rivals {
      lists[rival.reversal] = contested[slot].join(", ")
      slots[rival.at] = none
    }
  }

  lists
}

// Returns how many reversals each of the first log's events is in.
fn count_reversals(divergences: [Divergence], size: Size) -> List<Int> {
  var counts = List.filled(size, 0)
  for divergence in divergences {
    :reversed(before, after) = divergence else continue
    counts[before.first] += 1
    counts[after.first] += 1
  }

  counts
}

fn width(event: Event) -> Int { event.reads.size + event.writes.size + event.updates.size }

fn index_rivals(rivals_by_event: Map<Size, List<Rival>>, first: [Event]) -> Users {
  from first

  var is_rival = List.filled(first.size, false)
  for _, rivals in rivals_by_event {
    for rival in rivals { is_rival[rival.at] = true }
  }

  var users = Users()
  for at, event in first {
    if not is_rival[at] { continue }
    for resource in event.resources() {
      users.get_or_insert((resource, access_to(event, resource)), []).push(at)
    }
  }

  users
}

// Returns the resources that an event contests with each of its rivals. `slots` has the index in
// `rivals` of each position that's there.
fn find_contested(
  event: Event,
  rivals: [Rival],
  slots: [Size?],
  users: Users,
  first: [Event],
) -> List<List<Str>> {
  from event

  var contested = List.filled(rivals.size, List<Str>())
  for resource in event.resources() {
    own = access_to(event, resource)
    for access in Access.all {
      if not clash(own, access) { continue }
      clashing = users.get((resource, access)) else continue

      // The events that are in both lists are wanted, and either list may be long.
      if clashing.size <= rivals.size {
        for at in clashing {
          if slots[at] is some(slot) { contested[slot].push(resource) }
        }
      } else {
        for slot, rival in rivals {
          if access_to(first[rival.at], resource) == access { contested[slot].push(resource) }
        }
      }
    }
  }

  contested
}
