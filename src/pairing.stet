// Decides which event in one log corresponds to which in the other.

import ./alignment { choose_closest, discount_repeats, find_stamps }
import ./events { Event }

// Where one event is in each of the two logs.
pub data Pair { first: Size, second: Size }

pub fn Pair.flipped(self) -> Pair { Pair { first: @second, second: @first } }

// For each position in one log, the position of the corresponding event in the other, if any.
pub data Pairing { in_second: List<Size?>, in_first: List<Size?> }

// Returns the pairs in the first log's order.
pub fn Pairing.pairs(self) -> List<Pair> {
  claim are_pairs(result, @in_second)

  var pairs = List<Pair>()
  for first, partner in @in_second {
    if partner is some(second) { pairs.push(Pair { first, second }) }
  }

  pairs
}

// The positions of one event in each log, in increasing order.
data Occurrences { first: List<Size> = [], second: List<Size> = [] }

// The stamp of each position in each log.
data Stamps { first: List<Int>, second: List<Int> }

// Pairs as many equal events as it can. Equal events never need to pass each other, since swapping
// them changes nothing, so they're paired in order.
pub fn pair_events(first: [Event], second: [Event]) -> Pairing {
  claim is_pairing(result, first, second)
  claim leaves_only_surplus(result.in_second, first, second)
  claim leaves_only_surplus(result.in_first, second, first)
  claim keeps_repeats_in_order(result.in_second, first)
  claim if have_same_events(first, second) { pairs_by_repeat(result, first, second) }

  var occurrences = find_occurrences(first, second)
  spec is_balanced = have_same_events(first, second)
  prove if is_balanced {
    every _, found in occurrences { found.first.size == found.second.size }
  }

  drop_surplus(edit occurrences, first, second)

  var pairing = Pairing {
    in_second: List.filled(first.size, none),
    in_first: List.filled(second.size, none),
  }

  for _, found in occurrences {
    invariant is_pairing(pairing, first, second)
    invariant every at in 0..first.size {
      if _rest.has(first[at]) { pairing.in_second[at] is none }
    }

    invariant keeps_repeats_in_order(pairing.in_second, first)
    invariant every at in 0..first.size {
      _rest.has(first[at])
        or pairing.in_second[at] is not none
        or has_more(first, second, first[at])
    }

    invariant every at in 0..second.size {
      _rest.has(second[at])
        or pairing.in_first[at] is not none
        or has_more(second, first, second[at])
    }

    invariant if is_balanced {
      every at in 0..first.size {
        _rest.has(first[at])
          or (pairing.in_second[at] is some(partner)
            and repeat_number(second, partner) == repeat_number(first, at))
      }
    }

    pairing.link(found)
  }

  pairing
}

fn Pairing.link(edit self, found: Occurrences) {
  proved require is_increasing(found.first) and is_increasing(found.second)
  claim found.first.size <= found.second.size
  claim is_linked(@in_second, old @in_second, found.first, found.second, found.first.size)
  claim is_linked(@in_first, old @in_first, found.second, found.first, found.first.size)

  for nth, at in found.first {
    @in_second[at] = found.second[nth]
    @in_first[found.second[nth]] = at
  }
}

fn find_occurrences(first: [Event], second: [Event]) -> Map<Event, Occurrences> {
  claim are_occurrences(result, first, second)
  claim has_every_occurrence(result, first, first.size, second, second.size)

  var found = Map<Event, Occurrences>()
  for at, event in first {
    invariant every key, each in found {
      are_positions(each.first, key, first, at) and each.second.is_empty()
    }

    invariant has_every_occurrence(found, first, at, second, 0)

    prove found.has(event) or first[..at].count_of(event) == 0
    found.get_or_insert(event, Occurrences {}).first.push(at)
  }

  for at, event in second {
    invariant every key, each in found { are_positions(each.first, key, first, first.size) }
    invariant every key, each in found { are_positions(each.second, key, second, at) }
    invariant has_every_occurrence(found, first, first.size, second, at)

    prove found.has(event) or (first.count_of(event) == 0 and second[..at].count_of(event) == 0)
    found.get_or_insert(event, Occurrences {}).second.push(at)
  }

  found
}

// Leaves each event with equally many positions in the two logs.
fn drop_surplus(edit occurrences: Map<Event, Occurrences>, first: [Event], second: [Event]) {
  proved require are_occurrences(occurrences, first, second)
  proved require has_every_occurrence(occurrences, first, first.size, second, second.size)
  claim are_occurrences(occurrences, first, second)
  claim (every event in first { occurrences.has(event) })
    and every event in second { occurrences.has(event) }
  claim every event, found in occurrences { lacks_only_surplus(found, event, first, second) }
  claim if every _, found in old occurrences { found.first.size == found.second.size } {
    identical(occurrences, old occurrences)
  }

  if occurrences.all((_, found) => found.is_even()) { return }

  // The surest landmarks are the events that both logs have equally often. But a loop that stops
  // early has none, so the pairs that they give are the landmarks for a second look.
  rough = stamp_logs(occurrences, first, second, found => {
    if found.is_even() { found } else { Occurrences {} }
  })

  fine = stamp_logs(occurrences, first, second, found => found.lined_up(rough))
  for _, edit found in occurrences {
    invariant are_occurrences(occurrences, first, second)
    invariant every event, each in occurrences {
      if _rest.has(event) {
        are_all_positions(each.first, event, first, first.size)
          and are_all_positions(each.second, event, second, second.size)
      } else {
        lacks_only_surplus(each, event, first, second)
      }
    }

    if found.is_even() { continue }
    guess = found.lined_up(rough)
    revision = found.lined_up(fine)
    found = if found.prefers(revision, guess, fine) { revision } else { guess }
  }
}

// Stamps each event by the landmarks among the other events' occurrences.
fn stamp_logs(
  occurrences: Map<Event, Occurrences>,
  first: [Event],
  second: [Event],
  landmarks_of: fn(Occurrences) -> Occurrences,
) -> Stamps {
  var in_first = List.filled(first.size, false), in_second = List.filled(second.size, false)
  for _, found in occurrences {
    landmarks = landmarks_of(found)
    for at in landmarks.first { in_first[at] = true }
    for at in landmarks.second { in_second[at] = true }
  }

  var stamps = Stamps {
    first: find_stamps(first, in_first),
    second: find_stamps(second, in_second),
  }

  for event, found in occurrences {
    discount_repeats(edit stamps.first, event, found.first, in_first)
    discount_repeats(edit stamps.second, event, found.second, in_second)
  }

  stamps
}

fn Occurrences.is_even(self) -> Bool { @first.size == @second.size }

// Returns the positions to pair, which leave out the surplus of the log that has more.
fn Occurrences.lined_up(self, stamps: Stamps) -> Occurrences {
  claim result.first.size == result.second.size
  claim is_chosen_from(result.first, @first) and is_chosen_from(result.second, @second)
  claim @first.size > @second.size or result.first == @first
  claim @second.size > @first.size or result.second == @second

  var kept = self
  if @first.size > @second.size {
    kept.first = closest(@first, stamps.first, @second.map(at => stamps.second[at]))
  } else if @second.size > @first.size {
    kept.second = closest(@second, stamps.second, @first.map(at => stamps.first[at]))
  }

  kept
}

// Skipping repeats can explain away a real race. So a revision has to replace twice as many misfits
// as it costs, in misfits of its own and in further repeats that it skips.
fn Occurrences.prefers(self, revision: Occurrences, guess: Occurrences, stamps: Stamps) -> Bool {
  var replaced = 0, cost = 0
  for nth in 0..guess.first.size {
    if revision.pair(nth) == guess.pair(nth) { continue }
    if stamps.is_misfit(guess.pair(nth)) { replaced += 1 }
    if stamps.is_misfit(revision.pair(nth)) { cost += 1 }
  }

  if replaced == 0 { return false }
  last = guess.first.size - 1
  cost += @first.count(at => guess.first[last] < at <= revision.first[last])
  cost += @second.count(at => guess.second[last] < at <= revision.second[last])
  replaced >= 2 * cost
}

fn Occurrences.pair(self, nth: Size) -> Pair { Pair { first: @first[nth], second: @second[nth] } }

fn Stamps.is_misfit(self, pair: Pair) -> Bool { @first[pair.first] != @second[pair.second] }

// Returns one of the positions for each target, which is a stamp in the other log.
fn closest(positions: [Size], stamps: [Int], targets: [Int]) -> List<Size> {
  claim result.size == targets.size and is_chosen_from(result, positions)

  choose_closest(positions.map(at => stamps[at]), targets).map(nth => positions[nth])
}

// The pairs are exactly those that `partners` gives, in order.
pub spec fn are_pairs(pairs: [Pair], partners: [Size?]) -> Bool {
  (every pair in pairs {
    pair.first < partners.size and partners[pair.first] == some(pair.second)
  })
    and (every at in 0..partners.size {
      if partners[at] is some(partner) {
        any pair in pairs { pair.first == at and pair.second == partner }
      }
    })
    and every later in 0..pairs.size {
      every nth in 0..later { pairs[nth].first < pairs[later].first }
    }
}

// The two directions agree, and only join equal events.
pub spec fn is_pairing(pairing: Pairing, first: [Event], second: [Event]) -> Bool {
  leads_back(pairing.in_second, pairing.in_first, first, second)
    and leads_back(pairing.in_first, pairing.in_second, second, first)
}

spec fn leads_back(there: [Size?], back: [Size?], log: [Event], other: [Event]) -> Bool {
  there.size == log.size and back.size == other.size and every at in 0..log.size {
    if there[at] is some(partner) {
      partner < other.size
        and other[partner] == log[at]
        and back[partner] is some(again)
        and again == at
    }
  }
}

// An event is only left unpaired if this log has it more often than the other.
pub spec fn leaves_only_surplus(partners: [Size?], log: [Event], other: [Event]) -> Bool {
  partners.size == log.size
    and every at in 0..log.size { partners[at] is not none or has_more(log, other, log[at]) }
}

pub spec fn has_more(log: [Event], other: [Event], event: Event) -> Bool {
  log.count_of(event) > other.count_of(event)
}

pub spec fn keeps_repeats_in_order(partners: [Size?], log: [Event]) -> Bool {
  partners.size == log.size and every later in 0..log.size {
    every at in 0..later {
      if log[at] == log[later] and partners[at] is some(a) and partners[later] is some(b) { a < b }
    }
  }
}

// Both logs have equally many positions left, and one has only lost some if it had more.
spec fn lacks_only_surplus(
  found: Occurrences,
  event: Event,
  first: [Event],
  second: [Event],
) -> Bool {
  found.first.size == found.second.size
    and (has_more(first, second, event) or are_all_positions(found.first, event, first, first.size))
    and (has_more(second, first, event)
      or are_all_positions(found.second, event, second, second.size))
}

spec fn are_occurrences(found: Map<Event, Occurrences>, first: [Event], second: [Event]) -> Bool {
  every event, each in found {
    are_positions(each.first, event, first, first.size)
      and are_positions(each.second, event, second, second.size)
  }
}

spec fn are_positions(positions: [Size], event: Event, log: [Event], end: Int) -> Bool {
  end <= log.size
    and is_increasing(positions)
    and every at in positions { at < end and log[at] == event }
}

spec fn is_chosen_from(kept: [Size], positions: [Size]) -> Bool {
  (every at in kept { positions.has(at) }) and if is_increasing(positions) { is_increasing(kept) }
}

spec fn is_increasing(positions: [Size]) -> Bool {
  every later in 0..positions.size {
    every nth in 0..later { positions[nth] < positions[later] }
  }
}

// The first `count` positions in `from` now lead to those in `to`, and nothing else has changed.
spec fn is_linked(
  partners: [Size?],
  before: [Size?],
  from: [Size],
  to: [Size],
  count: Int,
) -> Bool {
  partners.size == before.size
    and count <= from.size
    and count <= to.size
    and (every nth in 0..count {
      from[nth] < partners.size and partners[from[nth]] == some(to[nth])
    })
    and every at in 0..partners.size {
      partners[at] == before[at] or any nth in 0..count { from[nth] == at }
    }
}

pub spec fn have_same_events(first: [Event], second: [Event]) -> Bool {
  every event: Event { first.count_of(event) == second.count_of(event) }
}

// How many times the event at this position has already happened.
pub spec fn repeat_number(log: [Event], at: Int) -> Int {
  if 0 <= at < log.size { log[..at].count_of(log[at]) } else { -1 }
}

// Every event is paired, and the nth repeat of one is paired with its nth repeat.
pub spec fn pairs_by_repeat(pairing: Pairing, first: [Event], second: [Event]) -> Bool {
  (every partner in pairing.in_first { partner is not none })
    and every at, partner in pairing.in_second {
      partner is some(there) and repeat_number(second, there) == repeat_number(first, at)
    }
}

spec fn has_every_occurrence(
  found: Map<Event, Occurrences>,
  first: [Event],
  first_end: Int,
  second: [Event],
  second_end: Int,
) -> Bool {
  0 <= first_end <= first.size
    and 0 <= second_end <= second.size
    and (every at in 0..first_end { found.has(first[at]) })
    and (every at in 0..second_end { found.has(second[at]) })
    and every event, each in found {
      are_all_positions(each.first, event, first, first_end)
        and are_all_positions(each.second, event, second, second_end)
    }
}

spec fn are_all_positions(positions: [Size], event: Event, log: [Event], end: Int) -> Bool {
  0 <= end <= log.size
    and positions.size == log[..end].count_of(event)
    and (every nth, at in positions { repeat_number(log, at) == nth })
    and every at in 0..end {
      if log[at] == event {
        any each in positions { each == at }
      }
    }
}
