import ../tests/samples { Resource, names }

test "a write conflicts with a read or a write of the same resource" {
  write = Event("write", writes: ["x"])
  other = each(Event("read", reads: ["x"]), Event("overwrite", writes: ["x"]), write)
  expect write.conflicts_with(other) and other.conflicts_with(write)
}

test "two reads of the same resource don't conflict" {
  left = Event("left", reads: ["x"], writes: ["y"])
  right = Event("right", reads: ["x"], writes: ["z"])
  expect not left.conflicts_with(right)
}

test "an update conflicts with a read or a write, but not with another update" {
  add = Event("add", updates: ["x"])
  expect not add.conflicts_with(add)
  other = each(Event("get", ["x"]), Event("set", [], ["x"]), Event("next", ["x"], [], ["x"]))
  expect add.conflicts_with(other) and other.conflicts_with(add)
}

test "an event with no resources conflicts with nothing" {
  idle = Event("idle")
  expect not idle.conflicts_with(each(idle, Event("write", writes: [""])))
}

test "the order and repeats of an event's resources don't matter" {
  expect Event("e", ["b", "a", "b"], ["d", "c"]) == Event("e", ["a", "b"], ["c", "d", "d"])
  expect Event("e", reads: ["a"]) != Event("e", writes: ["a"])
}

test "an event that reads what it writes isn't one that only writes it" {
  expect Event("e", ["a"], ["a"]) != Event("e", writes: ["a"])
}

test "an event's updates are its last argument, are a set, and are empty if they're left out" {
  expect Event("e", ["a"], ["b"], ["n", "m", "n"]).updates == ["m", "n"]
  expect Event("e", ["a"], ["b"]).updates.is_empty()
}

test "events are only equal if their updates are" {
  expect Event("e", updates: ["a"])
    != each(Event("e"), Event("e", updates: ["b"]), Event("e", ["a"]), Event("e", writes: ["a"]))
}

test "labels and resources are compared byte for byte" {
  (one, other) = each(("a", "A"), ("a", "a "), ("\u{e9}", "e\u{301}"))
  expect Event(one) != Event(other)
  expect not Event("e", writes: [one]).conflicts_with(Event("e", writes: [other]))
}

test "the contested resources are those that both use, unless both only read or only update" (
  left_sets: [List<Resource>; 3],
  right_sets: [List<Resource>; 3],
) {
  left = Event("left", names(left_sets[0]), names(left_sets[1]), names(left_sets[2]))
  right = Event("right", names(right_sets[0]), names(right_sets[1]), names(right_sets[2]))
  contested = Resource.all.filter(resource => {
    is_read = (left_sets[0] + right_sets[0]).has(resource)
    is_written = (left_sets[1] + right_sets[1]).has(resource)
    is_updated = (left_sets[2] + right_sets[2]).has(resource)
    left_sets.any(set => set.has(resource))
      and right_sets.any(set => set.has(resource))
      and (is_written or (is_read and is_updated))
  })

  expect left.contested_resources(right) == names(contested)
  expect left.conflicts_with(right) == not contested.is_empty()
}
