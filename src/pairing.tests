import ../tests/samples { Edit, Sample, edited, log, sample_log }

fn partners(first: Str, second: Str) -> List<Size?> {
  pair_events(log(first), log(second)).in_second
}

test "events are paired wherever they are" {
  expect partners("a b c", "c d a") == [some(2), none, some(0)]
}

test "repeats of an event are paired in order" {
  expect partners("a:X b:X a:X", "b:X a:X a:X") == [some(1), some(0), some(2)]
}

test "events with the same label but other resources aren't paired" {
  expect partners("a:X", each("a:x", "a:Y", "a:XY", "a")) == [none]
}

test "a pairing joins equal events both ways, and as many as it can" (
  samples: List<Sample>,
  edits: List<Edit>,
) {
  first = sample_log(samples)
  second = edited(first, edits)
  pairing = pair_events(first, second)
  for at, event in first {
    if pairing.in_second[at] is some(partner) {
      expect second[partner] == event and pairing.in_first[partner] == at
    } else {
      expect second.count(each => each == event) < first.count(each => each == event)
    }
  }

  for at, event in second {
    if pairing.in_first[at] is some(partner) {
      expect pairing.in_second[partner] == at
    } else {
      expect first.count(each => each == event) < second.count(each => each == event)
    }
  }
}
