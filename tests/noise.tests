import ../tracediff { Divergence, Event, Pair, compare }
import ./model { reachable_by_swaps, shuffled }
import ./samples { Edit, Sample, edited, jumbled_updates, log, sample_log }

// Names an event by what it is and how many equal ones come before it, and not by its position.
fn name(events: [Event], at: Size) -> Text {
  "{events[at].label}{events[at].updates}{events[..at].count(each => each == events[at])}"
}

fn pair_name(pair: Pair, first: [Event], second: [Event]) -> Text {
  "{name(first, pair.first)}={name(second, pair.second)}"
}

fn divergence_name(divergence: Divergence, first: [Event], second: [Event]) -> Text {
  match divergence {
    :missing(at) => "-{name(first, at)}"
    :extra(at) => "+{name(second, at)}"
    :reversed(a, b) => "{pair_name(a, first, second)}/{pair_name(b, first, second)}"
  }
}

fn findings(first: [Event], second: [Event]) -> List<Text> {
  comparison = compare(first, second)
  comparison.pairs.map(pair => pair_name(pair, first, second)).sorted()
    + comparison.earliest.map(each => divergence_name(each, first, second))
    + comparison.downstream.map(each => {
      "{divergence_name(each.divergence, first, second)} after {each.cause}"
    })
}

test "shuffling independent events changes no finding, nor their order" (
  samples: List<Sample>,
  edits: List<Edit>,
  first_swaps: List<u8>,
  second_swaps: List<u8>,
) {
  first = sample_log(samples)
  second = edited(first, edits)
  expect findings(shuffled(first, first_swaps), shuffled(second, second_swaps))
    == findings(first, second)
}

test "shuffling updates doesn't change which of them a read is listed with" (
  steps: [(u8, u8, u8); 12],
  first_swaps: [u8; 40],
  second_swaps: [u8; 40],
) {
  (jumbled, second) = jumbled_updates(steps)
  first = log(each("", "gone:XY")) + jumbled
  expect findings(shuffled(first, first_swaps), shuffled(second, second_swaps))
    == findings(first, second)
}

test "the same divergence stands for a knot in every interleaving" {
  first = log("a:PX b:QY c:RZ d:PY e:QZ f:RX g:x g:x")
  second = log("g:x d:PY e:QZ f:RX a:PX b:QY c:RZ")
  expected = findings(first, second)
  for one in reachable_by_swaps(first) {
    for other in reachable_by_swaps(second) { expect findings(one, other) == expected }
  }
}
