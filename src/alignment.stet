// Chooses which repeats of an event to pair, when one log has more of them than the other.
//
// If a loop skipped an early pass, pairing from the start would match each later pass with its
// neighbor, and make it look reversed against everything around it. So each repeat gets a stamp,
// which says how far its resources had got, and repeats are paired to bring their stamps together.

import ./events { Access, Event, clash }

data Tally { reads: Int = 0, writes: Int = 0, updates: Int = 0 }

// An event's stamp counts the earlier uses of its resources that conflict with it. Only landmarks
// are counted, which are events that have a counterpart in the other log. A resource that's in
// several of an event's sets is a use for each, so this can't go by `access_to`, which merges them.
pub fn find_stamps(log: [Event], is_landmark: [Bool]) -> List<Int> {
  var stamps = List<Int>(), tallies = Map<Str, Tally>()
  for at, event in log {
    stamps.push(
      count_clashes(event.reads, :reading, tallies)
        + count_clashes(event.updates, :updating, tallies)
        + count_clashes(event.writes, :exclusive, tallies)
    )

    if not is_landmark[at] { continue }
    for resource in event.reads { tallies.get_or_insert(resource, Tally {}).reads += 1 }
    for resource in event.writes { tallies.get_or_insert(resource, Tally {}).writes += 1 }
    for resource in event.updates { tallies.get_or_insert(resource, Tally {}).updates += 1 }
  }

  stamps
}

// Counts the uses so far that clash with one of an event's sets. It's inline so that `clash` is
// worked out when the package is built.
inline fn count_clashes(resources: [Text], access: Access, tallies: Map<Str, Tally>) -> Int {
  var count = 0
  for resource in resources {
    tally = tallies.get(resource) else continue
    if clash(access, :reading) { count += tally.reads }
    if clash(access, :updating) { count += tally.updates }
    if clash(access, :exclusive) { count += tally.writes }
  }

  count
}

// Takes out of an event's stamps what its own repeats added. If they counted, the repeats would
// always look best lined up the way that they're already paired.
pub fn discount_repeats(edit stamps: [Int], event: Event, positions: [Size], is_landmark: [Bool]) {
  if positions.size < 2 { return }
  per_repeat = find_stamps([event, event], [true, true])[1]
  var added = 0
  for at in positions {
    stamps[at] -= added
    if is_landmark[at] { added += per_repeat }
  }
}

// The best stamp to leave out on a level so far, and its cost. Leaving out the next one would cost
// `balance` less that stamp. Costs omit a constant, so they only compare within a level.
data Level { left_out: Size, cost: Int, balance: Int }

// Returns the index of one of the longer list's stamps for each of the shorter's. Pairing those in
// order gives the least total distance, and on a tie the last stamps are left out, so that a start
// which the lists have in common is always paired.
//
// This is Karp and Li's linear method. In a merge of the lists, a stamp's level is how far ahead
// the longer list is. On each level from 1 to the surplus the two lists alternate, and the longer
// has one stamp over, which can be chosen without regard to other levels.
pub fn choose_closest(longer: [Int], shorter: [Int]) -> List<Size> {
  require longer.size >= shorter.size and longer.is_sorted() and shorter.is_sorted()
  claim result.size == shorter.size and are_indexes(result, longer.size)

  surplus = longer.size - shorter.size
  var levels = List<Level>(), passed = 0
  for at, stamp in longer {
    invariant min(surplus, at - passed) <= levels.size <= surplus and 0 <= passed <= shorter.size
    invariant leave_out_different(levels, at)

    while passed < shorter.size and shorter[passed] <= stamp {
      if edit levels.get(at - passed - 1) is some(level) { level.balance += 2 * shorter[passed] }
      passed += 1
    }

    if edit levels.get(at - passed) is some(level) {
      if level.balance - stamp <= level.cost {
        level.left_out = at
        level.cost = level.balance - stamp
      }

      level.balance -= 2 * stamp
    } else if 0 <= at - passed < surplus {
      levels.push(Level { left_out: at, cost: -stamp, balance: -2 * stamp })
    }
  }

  var is_chosen = List.filled(longer.size, true)
  for nth, level in levels {
    invariant is_chosen.size == longer.size and is_chosen.count_of(true) == longer.size - nth
    invariant every later in nth..levels.size { is_chosen[levels[later].left_out] }

    is_chosen[level.left_out] = false
  }

  prefer_first(longer, is_chosen)
}

// Returns the chosen stamps' indexes, after trading each for the first equal stamp that's free.
// Equal stamps tie, but a level can't settle that, since they needn't be on the same one.
fn prefer_first(stamps: [Int], is_chosen: [Bool]) -> List<Size> {
  proved require is_chosen.size == stamps.size
  claim result.size == is_chosen.count_of(true) and are_indexes(result, stamps.size)

  var chosen = List<Size>(), next = 0
  for at, stamp in stamps {
    invariant are_indexes(chosen, next) and 0 <= next <= stamps.size

    if not is_chosen[at] { continue }
    while stamps[next] != stamp { next += 1 }
    chosen.push(next)
    next += 1
  }

  chosen
}

// The indexes increase, and are all less than `end`.
spec fn are_indexes(indexes: [Size], end: Int) -> Bool {
  every later in 0..indexes.size {
    indexes[later] < end and every nth in 0..later { indexes[nth] < indexes[later] }
  }
}

// Each level leaves out a stamp of its own, from those before `end`.
spec fn leave_out_different(levels: [Level], end: Int) -> Bool {
  every later in 0..levels.size {
    levels[later].left_out < end
      and every nth in 0..later { levels[nth].left_out != levels[later].left_out }
  }
}
