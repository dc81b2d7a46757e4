import ../tracediff { Event, compare }
import ./model { are_dependent, could_be_next, pasts, shuffled }
import ./samples { Edit, Sample, edited, log, sample_log }

fn reordered(first: [Event], second: [Event]) -> List<Event> {
  compare(first, second).reordering.map(at => second[at])
}

test "a reversed dependency stays reversed, and the rest follows the first log" {
  first = log("a:X b:X c:Y d:Z")
  expect reordered(first, log("d:Z c:Y b:X a:X")) == log("b:X a:X c:Y d:Z")
}

test "events that a reversal holds up still take the first log's order" {
  first = log("a:Px b:Qx c:P d:Q w:X")
  expect reordered(first, log("w:X b:Qx d:Q a:Px c:P")) == log("w:X a:Px b:Qx c:P d:Q")
}

test "an extra event follows what it depends on" {
  expect reordered(log("a:X b:Y c:X"), log("b:Y a:X new:X c:X")) == log("a:X new:X b:Y c:X")
}

test "an equivalent log is reordered into the first" (samples: List<Sample>, swaps: List<u8>) {
  first = sample_log(samples)
  expect reordered(first, shuffled(first, swaps)) == first
}

test "a reordering keeps every event, and swaps no dependent pair" (
  samples: List<Sample>,
  edits: List<Edit>,
) {
  first = sample_log(samples)
  second = edited(first, edits)
  order = compare(first, second).reordering
  expect order.sorted() == List<Size>.filled_by(second.size, at => at)
  for later in 0..order.size {
    for earlier in 0..later {
      expect order[earlier] < order[later]
        or not are_dependent(second[order[earlier]], second[order[later]])
    }
  }
}

test "a reordering only departs from the first log where a dependency forces it to" (
  samples: List<Sample>,
  edits: List<Edit>,
  swaps: List<u8>,
) {
  first = sample_log(samples)
  second = shuffled(edited(first, edits), swaps)
  comparison = compare(first, second)
  order = comparison.reordering
  past = pasts(second)
  for nth, pair in comparison.pairs {
    for passer in comparison.pairs[nth + 1..] {
      passed_at = order.find(passer.second) else panic("every event is kept")
      if order[passed_at..].has(pair.second) {
        expect order[passed_at..].any(at => past[pair.second].has(at))
      }
    }
  }
}

test "a reordering always takes an extra event if it can, or else the first log's soonest" (
  samples: List<Sample>,
  edits: List<Edit>,
  swaps: List<u8>,
) {
  first = sample_log(samples)
  second = shuffled(edited(first, edits), swaps)
  comparison = compare(first, second)
  var left = List.filled_by(second.size, at => at)
  for at in comparison.reordering {
    ready = could_be_next(second, left)
    extras = ready.filter(each => not comparison.pairs.any(pair => pair.second == each))
    if extras.first() is some(extra) {
      expect at == extra
    } else {
      expect comparison.pairs.first_where(pair => ready.has(pair.second))?.second == at
    }

    left.retain(each => each != at)
  }
}
