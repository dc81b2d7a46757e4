import ../tests/samples { Edit, Sample, edited, log, sample_log }

fn partners(first: Str, second: Str) -> List<Size?> {
  pair_events(log(first), log(second)).in_second
}

test "events are paired wherever they are" {
  expect partners("a b c", "c d a") == [some(2), none, some(0)]
}

test "repeats of an event are paired in order" {
  expect partners("a:X b:X a:X", "b:X a:X a:X") == [some(1), some(0), some(2)]
}

test "the repeat that's left out is the one whose surroundings don't match" {
  expect partners("a:X b:X a:X b:X a:X", "b:X a:X b:X a:X")
    == [none, some(0), some(1), some(2), some(3)]

  expect partners("a:X b:X b:X a:X", "a:X b:X a:X b:X a:X") == [some(0), some(1), some(3), some(4)]
}

test "an early reversal doesn't shift the pairs of a log that was cut short" {
  expect partners("a:X b:X c:X a:X d:X a:X", "b:X a:X c:X a:X d:X")
    == [some(1), some(0), some(2), some(3), some(4), none]
}

test "if nothing tells repeats apart, the last are left out" {
  expect partners("a:X a:X a:X", "a:X") == [some(0), none, none]
}

test "events with the same label but other resources aren't paired" {
  expect partners("a:X", each("a:x", "a:Y", "a:XY", "a")) == [none]
}

test "a pairing joins equal events both ways, and as many as it can" (
  samples: List<Sample>,
  edits: List<Edit>,
) {
  first = sample_log(samples)
  second = edited(first, edits)
  pairing = pair_events(first, second)
  for at, event in first {
    if pairing.in_second[at] is some(partner) {
      expect second[partner] == event and pairing.in_first[partner] == at
    } else {
      expect second.count(each => each == event) < first.count(each => each == event)
    }
  }

  for at, event in second {
    if pairing.in_first[at] is some(partner) {
      expect pairing.in_second[partner] == at
    } else {
      expect first.count(each => each == event) < second.count(each => each == event)
    }
  }
}
