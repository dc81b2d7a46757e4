// Finds the differences between two logs whose events have been paired, and decides which to list.
//
// Every unpaired event is listed. A reversal is two paired events that conflict and come in
// opposite orders, and there can be quadratically many, so only these are listed:
// - Those with the first write or update to overtake an event, which src/overtakes.stet finds.
// - The crossings with nothing different before them, which src/frontier.stet finds. A crossing is
//   a reversal in which one event reads what the other updates. Any other reversal with nothing
//   different before it is already among the overtakes.

part proofs/divergences

import ./dependencies { are_depths, depths_grow, find_depths }
import ./events { Event, conflict, reads_update }
import ./frontier { find_earliest_crossings }
import ./merged { Merged }
import ./overtakes { add_update_overtakes, add_write_overtakes }
import ./pairing { Pair, Pairing, have_same_events, is_pairing, pairs_by_repeat }
import ./proofs/influence { Logs, nothing_is_hidden }
import ./proofs/listing { choice_is_full_listing, has_every_root_cause, is_full_listing }
import ./ranking { sort_divergences }

pub type Divergence =
  | missing(at: Size)  // The first log's event at this position isn't in the second.
  | extra(at: Size)  // The second log's event at this position isn't in the first.
  | reversed(before: Pair, after: Pair)  // They conflict, and only the first log has this order.

// Returns all that a comparison with no limit lists, beginning with those that start soonest.
pub fn find_divergences(
  first: [Event],
  second: [Event],
  pairing: Pairing,
  pairs: [Pair],
  merged: Merged,
  logs: ProofOnly<Logs>,
) -> List<Divergence> {
  proved require logs.first == first and logs.second == second and logs.pairs == pairs
  proved require logs.is_paired_by(pairing) and merged.agrees_with(logs)
  proved require if have_same_events(first, second) { pairs_by_repeat(pairing, first, second) }
  claim is_full_listing(logs, result) and result.is_empty() == is_match(pairing, first)

  first_depths = find_depths(merged.first.dependencies)
  second_depths = find_depths(merged.second.dependencies)
  proof depths_grow(first_depths, merged.first.dependencies, first)
  proof depths_grow(second_depths, merged.second.dependencies, second)
  var found =
    choose_divergences(first, first_depths, second, second_depths, pairing, pairs, merged, logs)
  spec chosen = found
  sort_divergences(edit found, first, first_depths, second, second_depths)
  proof choice_is_full_listing(logs, pairing, chosen, found)
  found
}

fn choose_divergences(
  first: [Event],
  first_depths: [Size],
  second: [Event],
  second_depths: [Size],
  pairing: Pairing,
  pairs: [Pair],
  merged: Merged,
  logs: ProofOnly<Logs>,
) -> List<Divergence> {
  proved require are_depths(first_depths, first) and are_depths(second_depths, second)
  proved require logs.first == first and logs.second == second and logs.pairs == pairs
  proved require logs.is_paired_by(pairing) and merged.agrees_with(logs)
  claim are_divergences(result, first, pairing)
  claim result.is_empty() == is_match(pairing, first)
  claim every each in result { result.count_of(each) == 1 }
  claim has_every_root_cause(logs, result)

  var found = find_unpaired(pairing)
  add_write_overtakes(edit found, first, second, pairing)

  // What's left to find is crossings, which takes a search of both logs. Each has an update that's
  // paired, and so is in the first log. If that has none, the search is saved.
  if first.any(event => not event.updates.is_empty()) {
    add_update_overtakes(edit found, first, first_depths, second, second_depths, pairing)
    so_far = found.keys()
    prove every each in found { so_far.has(each) }
    proof nothing_is_hidden(logs, pairing, so_far)
    crossings = find_earliest_crossings(so_far, first, pairs, merged, logs)
    prove every each in crossings { is_real(each, first, pairing) }
    found.extend(crossings)
  }

  listed = found.keys()
  prove every each in listed { is_real(each, first, pairing) }
  prove every each in found { listed.has(each) }
  prove are_divergences(listed, first, pairing)
  proof nothing_is_hidden(logs, pairing, listed)
  proof none_is_match(listed, first, second, pairing)
  listed
}

fn find_unpaired(pairing: Pairing) -> Set<Divergence> {
  claim every each in result { is_unpaired(each, pairing) }
  claim every at: Size {
    if is_unpaired(:missing(at), pairing) { result.has(:missing(at)) }
  }

  claim every at: Size {
    if is_unpaired(:extra(at), pairing) { result.has(:extra(at)) }
  }

  var found = Set<Divergence>()
  for at, partner in pairing.in_second {
    if partner is none { found.add(:missing(at)) }
  }

  for at, partner in pairing.in_first {
    if partner is none { found.add(:extra(at)) }
  }

  found
}

// They're all real, and include every unpaired event and something that stands for each reversal.
pub spec fn are_divergences(found: [Divergence], first: [Event], pairing: Pairing) -> Bool {
  (every each in found { is_real(each, first, pairing) })
    and (every at: Size {
      if is_real(:missing(at), first, pairing) { found.has(:missing(at)) }
    })
    and (every at: Size {
      if is_real(:extra(at), first, pairing) { found.has(:extra(at)) }
    })
    and every before: Pair {
      every after: Pair {
        if is_reversal(before, after, first, pairing.in_second) {
          any each in found { stands_for(each, before, after, first) }
        }
      }
    }
}

pub spec fn is_real(divergence: Divergence, first: [Event], pairing: Pairing) -> Bool {
  match divergence {
    :missing(at) => at < pairing.in_second.size and pairing.in_second[at] is none
    :extra(at) => at < pairing.in_first.size and pairing.in_first[at] is none
    :reversed(before, after) => is_reversal(before, after, first, pairing.in_second)
  }
}

// Whether a divergence is the reversal of these events, or has one of them and, in place of the
// other, an event that comes before that one and conflicts with it. For a crossing, it's enough to
// have one of them.
pub spec fn stands_for(divergence: Divergence, before: Pair, after: Pair, first: [Event]) -> Bool {
  divergence is :reversed(one, other)
    and max(one.first, other.first) < first.size
    and max(before.first, after.first) < first.size
    and ((one == before and other == after)
      or ((one == before or other == after) and is_crossing(before, after, first))
      or (one == before
        and other.second < after.second
        and conflict(first[other.first], first[after.first]))
      or (other == after
        and one.first < before.first
        and conflict(first[one.first], first[before.first])))
}

// Every event is paired, and every two that conflict are in the same order in both logs.
pub spec fn is_match(pairing: Pairing, first: [Event]) -> Bool {
  pairing.in_second.size == first.size
    and (every partner in pairing.in_second { partner is not none })
    and (every partner in pairing.in_first { partner is not none })
    and every later in 0..first.size {
      every at in 0..later {
        if conflict(first[at], first[later])
            and pairing.in_second[at] is some(a)
            and pairing.in_second[later] is some(b) {
          a < b
        }
      }
    }
}

pub spec fn is_reversal(before: Pair, after: Pair, log: [Event], partners: [Size?]) -> Bool {
  is_pair(before, log, partners)
    and is_pair(after, log, partners)
    and before.first < after.first
    and after.second < before.second
    and conflict(log[before.first], log[after.first])
}

// Whether one of two paired events reads what the other updates.
pub spec fn is_crossing(one: Pair, other: Pair, first: [Event]) -> Bool {
  max(one.first, other.first) < first.size
    and (reads_update(first[one.first], first[other.first])
      or reads_update(first[other.first], first[one.first]))
}

pub spec fn is_pair(pair: Pair, log: [Event], partners: [Size?]) -> Bool {
  pair.first < log.size
    and pair.first < partners.size
    and partners[pair.first] is some(partner)
    and partner == pair.second
}
