import ../tests/model { are_dependent, depths }
import ../tests/samples { Edit, Sample, edited, jumbled_updates, log, sample_log }
import ../tracediff { compare }
import ./dependencies { find_dependencies, find_depths }
import ./pairing { pair_events }

fn listed(first: [Event], second: [Event]) -> List<Divergence> {
  comparison = compare(first, second)
  comparison.earliest + comparison.downstream.map(each => each.divergence)
}

// All that's listed but for the earliest crossings, which tests/causes.tests checks.
fn unpaired_and_overtakes(first: [Event], second: [Event]) -> Set<Divergence> {
  pairing = pair_events(first, second)
  first_depths = find_depths(find_dependencies(first))
  second_depths = find_depths(find_dependencies(second))
  var found = find_unpaired(pairing)
  add_write_overtakes(edit found, first, second, pairing)
  add_update_overtakes(edit found, first, first_depths, second, second_depths, pairing)
  found
}

test "an event that only one log has is missing or extra" {
  expect Set.of(listed(log("a b"), log("c d a")))
    == Set<Divergence>.of([:missing(1), :extra(0), :extra(1)])
}

test "a reversal over several resources is found once" {
  first = log("a:XYz b:XYZ")
  second = log("b:XYZ a:XYz")
  expect listed(first, second)
    == [:reversed(Pair { first: 0, second: 1 }, Pair { first: 1, second: 0 })]
}

test "a reversal is found across an event that only one log has" {
  expect listed(log("a:X b:X c:X"), log("c:X a:X"))
    .has(:reversed(Pair { first: 0, second: 1 }, Pair { first: 2, second: 0 }))
}

// Returns the write that overtook `event` first. The log is the one that the pairs call `first`.
fn first_overtaker(events: [Event], pairs: [Pair], event: Pair, resource: Text) -> Pair? {
  overtakers = pairs.filter(write => {
    events[write.first].writes.has(resource)
      and write.first > event.first
      and write.second < event.second
  })

  try overtakers.min_by(write => write.second)
}

// Returns the update that overtook a read first, going by the other log's chains.
fn first_updater(other: [Event], pairs: [Pair], reader: Pair, resource: Text) -> Pair? {
  overtakers = pairs.filter(update => {
    other[update.second].updates.has(resource)
      and update.first > reader.first
      and update.second < reader.second
  })

  try overtakers.min_by(update => {
    Event { label, reads, writes, updates } = other[update.second]
    (depths(other)[update.second], copy label, copy reads, copy writes, copy updates, update.second)
  })
}

fn check_listed(first: [Event], second: [Event]) {
  pairs = pair_events(first, second).pairs()
  flipped = pairs.map(pair => pair.flipped())

  var expected = Set<Divergence>()
  for at in 0..first.size {
    if not pairs.any(pair => pair.first == at) { expected.add(:missing(at)) }
  }

  for at in 0..second.size {
    if not pairs.any(pair => pair.second == at) { expected.add(:extra(at)) }
  }

  for pair in pairs {
    event = first[pair.first]
    for resource in event.reads {
      if first_updater(second, pairs, pair, resource) is some(update) {
        expected.add(:reversed(pair, update))
      }

      if first_updater(first, flipped, pair.flipped(), resource) is some(update) {
        expected.add(:reversed(update.flipped(), pair))
      }
    }

    for resource in event.reads + event.writes + event.updates {
      if first_overtaker(first, pairs, pair, resource) is some(write) {
        expected.add(:reversed(pair, write))
      }

      if first_overtaker(second, flipped, pair.flipped(), resource) is some(write) {
        expected.add(:reversed(write.flipped(), pair))
      }
    }
  }

  expect unpaired_and_overtakes(first, second) == expected

  // A comparison has them all, and only adds earliest ones.
  comparison = compare(first, second)
  expect Set.of(comparison.downstream.map(each => each.divergence))
    == expected.difference(Set.of(comparison.earliest))
}

test "the divergences are the unpaired events, and the first writes and updates to overtake" (
  samples: List<Sample>,
  edits: List<Edit>,
) {
  first = sample_log(samples)
  check_listed(first, edited(first, edits))
}

fn check_coverage(first: [Event], second: [Event]) {
  found = unpaired_and_overtakes(first, second)
  pairs = pair_events(first, second).pairs()
  for a in pairs {
    for b in pairs {
      if a.first < b.first
          and a.second > b.second
          and are_dependent(first[a.first], first[b.first]) {
        expect found.any(each => each is :reversed(before, after) and (before == a or after == b))
      } else {
        expect not found.has(:reversed(a, b))
      }
    }
  }
}

test "every reversal is real, and every real one has an event in one that's found" (
  samples: List<Sample>,
  edits: List<Edit>,
) {
  first = sample_log(samples)
  check_coverage(first, edited(first, edits))
}

test "jumbled reads and updates list the first to overtake, and an event of every reversal" (
  steps: [(u8, u8, u8); 12],
) {
  (first, second) = jumbled_updates(steps)
  check_listed(first, second)
  check_coverage(first, second)
}
