import ../tracediff { Event, Pair, compare }
import ./model { are_dependent, could_be_next, pasts, reachable_by_swaps, shuffled }
import ./samples { Edit, Sample, all_logs, edited, log, sample_log }

fn reordered(first: [Event], second: [Event]) -> List<Event> {
  compare(first, second).reordering.map(at => second[at])
}

// Counts the paired events that the longest run in the first log's order leaves out.
fn out_of_place(order: [Size], pairs: [Pair]) -> Int {
  places = order.filter_map(at => pairs.first_where(pair => pair.second == at)?.first)
  var longest_to = List<Int>()
  for nth, place in places {
    var longest = 1
    for earlier in 0..nth {
      if places[earlier] < place { longest = max(longest, longest_to[earlier] + 1) }
    }

    longest_to.push(longest)
  }

  places.size - (longest_to.max() else 0)
}

fn left_out_of_place(first: [Event], second: [Event]) -> Int {
  comparison = compare(first, second)
  out_of_place(comparison.reordering, comparison.pairs)
}

fn own_order(second: [Event]) -> List<Size> { List<Size>.filled_by(second.size, at => at) }

// Always takes an extra event if it can, or else the one that `pairs` has soonest.
fn forward_order(second: [Event], pairs: [Pair]) -> List<Size> {
  var order = List<Size>(), left = List.filled_by(second.size, at => at)
  while not left.is_empty() {
    ready = could_be_next(second, left)
    extra = ready.first_where(at => not pairs.any(pair => pair.second == at))
    next = extra else pairs.filter(pair => ready.has(pair.second))[0].second
    order.push(next)
    left.retain(at => at != next)
  }

  order
}

// Works from the end, and always takes an extra event if it can, or else the first log's latest.
fn backward_order(second: [Event], pairs: [Pair]) -> List<Size> {
  var order = List<Size>(), left = own_order(second).reversed()
  while not left.is_empty() {
    ready = left.filter(
      at => not left.any(later => later > at and are_dependent(second[at], second[later]))
    )
    extra = ready.first_where(at => not pairs.any(pair => pair.second == at))
    next = extra else pairs.reversed().filter(pair => ready.has(pair.second))[0].second
    order.insert(0, next)
    left.retain(at => at != next)
  }

  order
}

fn inserted(event: Event, at: Size, events: [Event]) -> List<Event> {
  events[..at] + [event] + events[at..]
}

test "a reversed dependency stays reversed, and the rest follows the first log" {
  first = log("a:X b:X c:Y d:Z")
  expect reordered(first, log("d:Z c:Y b:X a:X")) == log("b:X a:X c:Y d:Z")
}

test "events that a reversal holds up still take the first log's order" {
  first = log("a:Px b:Qx c:P d:Q w:X")
  expect reordered(first, log("w:X b:Qx d:Q a:Px c:P")) == log("w:X a:Px b:Qx c:P d:Q")
}

test "an extra event follows what it depends on" {
  expect reordered(log("a:X b:Y c:X"), log("b:Y a:X new:X c:X")) == log("a:X new:X b:Y c:X")
}

test "an extra event goes as early as it can, even if a paired one ran early" {
  first = log("gone w:X a1:xA b1:B a2:xA b2:B r:x")
  expect reordered(first, log("b1:B r:x w:X b2:B a1:xA new:x a2:xA idle"))
    == log("idle r:x w:X new:x a1:xA b1:B a2:xA b2:B")
}

// Two threads take turns, and only the first of them reads x.
fn turns(count: Size) -> List<Event> {
  List.filled_by(count, nth => nth + 1).flat_map(nth => log("a{nth}:xA b{nth}:B"))
}

test "an event that ran early is the only one out of place" {
  middle = turns(each(2, 500))
  second = log("r:x w:X") + middle
  expect compare(log("w:X") + middle + log("r:x"), second).reordering == own_order(second)
}

test "a reordering removes the noise around an event that ran early" {
  first = log("w:X a1:xA b1:B a2:xA b2:B r:x")
  expect compare(first, log("b1:B r:x w:X b2:B a1:xA a2:xA")).reordering == [1, 2, 4, 0, 5, 3]
}

test "an event that ran late is the only one out of place" {
  first = log("r:x w:X a1:xA b1:B a2:xA b2:B")
  expect compare(first, log("b1:B b2:B w:X a1:xA a2:xA r:x")).reordering == [2, 5, 3, 0, 4, 1]
}

test "a log with one early event and one late one isn't made worse" {
  first = log("w:X a1:xA b1:B a2:xA b2:B r:x s:y d1:D c1:yC d2:D c2:yC v:Y")
  second = log("r:x w:X a1:xA b1:B a2:xA b2:B d1:D c1:yC d2:D c2:yC v:Y s:y")
  expect compare(first, second).reordering == [0, 1, 2, 3, 4, 5, 6, 7, 8, 9, 10, 11]
}

test "independent events that both ran early take the first log's order" {
  middle = log("w:X") + turns(3)
  expect reordered(middle + log("r:x s:x"), log("s:x r:x") + middle) == log("r:x s:x") + middle
}

test "an equivalent log is reordered into the first" (samples: List<Sample>, swaps: List<u8>) {
  first = sample_log(samples)
  expect reordered(first, shuffled(first, swaps)) == first
}

test "a reordering keeps every event, and swaps no dependent pair" (
  samples: List<Sample>,
  edits: List<Edit>,
) {
  first = sample_log(samples)
  second = edited(first, edits)
  order = compare(first, second).reordering
  expect order.sorted() == own_order(second)
  for later in 0..order.size {
    for earlier in 0..later {
      expect order[earlier] < order[later]
        or not are_dependent(second[order[earlier]], second[order[later]])
    }
  }
}

test "a reordering never has more events out of place than the second log" (
  samples: List<Sample>,
  edits: List<Edit>,
) {
  first = sample_log(samples)
  second = edited(first, edits)
  comparison = compare(first, second)
  expect out_of_place(comparison.reordering, comparison.pairs)
    <= out_of_place(own_order(second), comparison.pairs)
}

test "moving one event that has no repeats leaves at most one out of place" (
  samples: List<Sample>,
  moved: Sample,
  from: u8,
  to: u8,
  swaps: List<u8>,
) {
  others = sample_log(samples)
  event = log("moved_{moved.spelling}")[0]
  first = inserted(event, Int(from) % (others.size + 1), others)
  second = inserted(event, Int(to) % (others.size + 1), others)
  expect left_out_of_place(first, shuffled(second, swaps)) <= 1
}

test "moving one event of any short log, and then shuffling, leaves at most one out of place" {
  event = log(each("m:x", "m:X", "m:Xy", "m:XY", "m:+x"))[0]
  for others in all_logs(log(each("a:X b:x c:xY d:y", "a:+x b:x c:Y+x")), 4) {
    for to in 0..=others.size {
      for second in reachable_by_swaps(inserted(event, to, others)) {
        for from in 0..=others.size {
          expect left_out_of_place(inserted(event, from, others), second) <= 1
        }
      }
    }
  }
}

test "a reordering only departs from the first log where it has to, or to get closer overall" (
  samples: List<Sample>,
  edits: List<Edit>,
  swaps: List<u8>,
) {
  first = sample_log(samples)
  second = shuffled(edited(first, edits), swaps)
  comparison = compare(first, second)
  order = comparison.reordering
  forward = forward_order(second, comparison.pairs)
  if order != forward {
    expect out_of_place(order, comparison.pairs) < out_of_place(forward, comparison.pairs)
  }

  past = pasts(second)
  for nth, pair in comparison.pairs {
    for passer in comparison.pairs[nth + 1..] {
      passed_at = forward.find(passer.second) else panic("every event is kept")
      if forward[passed_at..].has(pair.second) {
        expect forward[passed_at..].any(at => past[pair.second].has(at))
      }
    }
  }
}

test "a reordering is the first of the forward, backward and unchanged orders that's closest" (
  samples: List<Sample>,
  edits: List<Edit>,
  swaps: List<u8>,
) {
  first = sample_log(samples)
  second = shuffled(edited(first, edits), each(swaps, []))
  comparison = compare(first, second)
  orders = [
    forward_order(second, comparison.pairs),
    backward_order(second, comparison.pairs),
    own_order(second),
  ]
  closest =
    orders.min_by(order => out_of_place(order, comparison.pairs)) else panic("there are three")

  // That decides the order of the paired events, and the extra ones go as early as they can.
  in_order = closest.flat_map(at => comparison.pairs.filter(pair => pair.second == at))
  expect comparison.reordering == forward_order(second, in_order)
}
