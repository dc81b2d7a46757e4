import ../tests/model { are_dependent, depths, pasts }
import ../tests/samples { Sample, log, sample_log }

test "a read depends on the last write, and a write on the group of reads since then" {
  expect find_dependencies(log("a:X b:x c:x d:X e:X f:Y"))
    == Dependencies { size: 6, direct: [[], [0], [0], [6], [3], [], [1, 2]] }
}

test "an event that reads and writes a resource doesn't depend on itself" {
  expect find_dependencies(log("a:xX b:x")).direct == [[], [0]]
}

test "reads depend on the updates before them through one group" {
  expect find_dependencies(log("a:+x b:+x c:x d:x e:+x"))
    == Dependencies { size: 5, direct: [[], [], [5], [5], [6], [0, 1], [2, 3]] }
}

test "an event that reads and updates a resource has a turn to itself" {
  expect find_dependencies(log("a:x b:x+x c:x+x d:+x")).direct == [[], [0], [1], [2]]
}

test "chains of direct dependencies lead to exactly an event's past" (samples: List<Sample>) {
  events = sample_log(samples)
  expected = pasts(events)
  Dependencies { size, direct } = find_dependencies(events)
  expect size == events.size
  for at in 0..size {
    var past = Set<Int>()
    for earlier in direct[at].flat_map(node => if node < size {
      List.filled(1, node)
    } else {
      direct[node]
    }) {
      expect earlier < at and are_dependent(events[earlier], events[at])
      past.add(earlier)
      past.add_all(expected[earlier])
    }

    expect past == expected[at]
  }
}

test "an event's depth is that of its longest chain of dependencies" {
  expect find_depths(find_dependencies(log("a:X b:X c:Y d:xy e:x f"))) == [0, 1, 0, 2, 2, 0]
}

test "a group of reads or updates adds nothing to an event's depth" (samples: List<Sample>) {
  events = sample_log(samples)
  expect find_depths(find_dependencies(events)).map(depth => Int(depth)) == depths(events)
}
