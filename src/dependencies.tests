import ../tests/model { are_dependent, pasts }
import ../tests/samples { Sample, log, sample_log }

test "a read depends on the last write, and a write on the reads since then too" {
  expect find_dependencies(log("a:X b:x c:x d:X e:X f:Y")) == [[], [0], [0], [0, 1, 2], [3], []]
}

test "an event that reads and writes a resource doesn't depend on itself" {
  expect find_dependencies(log("a:xX b:x")) == [[], [0]]
}

test "chains of direct dependencies lead to exactly an event's past" (samples: List<Sample>) {
  events = sample_log(samples)
  expected = pasts(events)
  for at, direct in find_dependencies(events) {
    var past = Set<Int>()
    for earlier in direct {
      expect earlier < at and are_dependent(events[earlier], events[at])
      past.add(earlier)
      past.add_all(expected[earlier])
    }

    expect past == expected[at]
  }
}

test "an event's depth is that of its longest chain of dependencies" {
  expect find_depths(find_dependencies(log("a:X b:X c:Y d:xy e:x f"))) == [0, 1, 0, 2, 2, 0]
}
