// Which repeats of an event are paired, when one log has more of them.

import ../tracediff { Event, Pair, compare }
import ./samples { Edit, Sample, all_logs, edited, log, sample_log }

fn pairs(first: Str, second: Str) -> List<(Size, Size)> {
  compare(log(first), log(second)).pairs.map(pair => (pair.first, pair.second))
}

test "of repeats on the same side of a write, the last are left out" {
  expect pairs("w:X a:x", "a:x a:x w:X") == [(0, 2), (1, 0)]
  expect pairs("a:x a:x w:X", "w:X a:x") == [(0, 1), (2, 0)]
  expect pairs("a:x w:X", "w:X a:x a:x") == [(0, 1), (1, 0)]
  expect pairs("w:X a:x a:x", "a:x a:x a:x a:x w:X") == [(0, 4), (1, 0), (2, 1)]
}

test "of two repeats that are equally far off, in opposite directions, the last is left out" {
  expect pairs("v:X a:x w:X", "a:x v:X w:X a:x") == [(0, 1), (1, 0), (2, 2)]
}

type Use = reads | writes | updates

fn uses(event: Event) -> List<(Text, Use)> {
  event.reads.map(name => (name, Use.reads))
    + event.writes.map(name => (name, Use.writes))
    + event.updates.map(name => (name, Use.updates))
}

// Counts the uses that come before this event's and conflict with them, by landmarks other than its
// own repeats.
fn progress(events: [Event], at: Size, landmarks: [Size]) -> Int {
  var count = 0
  for landmark in landmarks {
    earlier = events[landmark]
    if landmark >= at or earlier == events[at] { continue }
    for (name, kind) in uses(earlier) {
      count += uses(events[at]).count(use => use.0 == name and (use.1 != kind or kind == :writes))
    }
  }

  count
}

// Returns every way to keep this many of the positions, beginning with those that keep the soonest.
fn choices(positions: [Size], count: Int) -> List<List<Size>> {
  if count == 0 { return [[]] }
  if positions.size < count { return [] }
  choices(positions[1..], count - 1).map(rest => positions[..1] + rest)
    + choices(positions[1..], count)
}

fn positions_of(event: Event, events: [Event]) -> List<Size> {
  List<Size>.filled_by(events.size, at => at).filter(at => events[at] == event)
}

data Progress { first: List<Int>, second: List<Int> }

fn Progress.new(first: [Event], second: [Event], landmarks: [Pair]) -> Progress {
  in_first = landmarks.map(pair => pair.first)
  in_second = landmarks.map(pair => pair.second)
  Progress {
    first: List.filled_by(first.size, at => progress(first, at, in_first)),
    second: List.filled_by(second.size, at => progress(second, at, in_second)),
  }
}

fn Progress.distance(self, pair: Pair) -> Int { (@first[pair.first] - @second[pair.second]).abs() }

// One event's positions in the two logs.
data Repeats { here: List<Size>, there: List<Size> }

// Tries every way to pair the repeats in order, and keeps the first of the best.
fn Repeats.best_way(self, counts: Progress) -> List<Pair> {
  count = min(@here.size, @there.size)
  var best = List<Pair>(), least = Int.max_value()
  for left in choices(@here, count) {
    for right in choices(@there, count) {
      way = List.filled_by(count, nth => Pair { first: left[nth], second: right[nth] })
      distance = way.sum(pair => counts.distance(pair))
      if distance < least {
        best = way
        least = distance
      }
    }
  }

  best
}

fn Repeats.skipped_by(self, way: [Pair]) -> Int {
  @here.count(at => way.all(pair => pair.first != at) and way.any(pair => pair.first > at))
    + @there.count(at => way.all(pair => pair.second != at) and way.any(pair => pair.second > at))
}

fn expected_pairs(first: [Event], second: [Event]) -> List<Pair> {
  all = Set.of(first).map(event => {
    Repeats { here: positions_of(event, first), there: positions_of(event, second) }
  })

  unaided = Progress(first, second, [])
  even = all.filter(repeats => repeats.here.size == repeats.there.size)
  rough = Progress(first, second, even.flat_map(repeats => repeats.best_way(unaided)))
  fine = Progress(first, second, all.flat_map(repeats => repeats.best_way(rough)))
  expected = all.flat_map(repeats => {
    guess = repeats.best_way(rough)
    revision = repeats.best_way(fine)
    replaced = guess.count(pair => not revision.has(pair) and fine.distance(pair) > 0)
    added = revision.count(pair => not guess.has(pair) and fine.distance(pair) > 0)
    skipped = max(repeats.skipped_by(revision) - repeats.skipped_by(guess), 0)
    if replaced >= 2 * (added + skipped) { revision } else { guess }
  })

  expected.sorted_by(pair => pair.first)
}

test "the repeats of every two short logs are paired as the model says" {
  logs = all_logs(log(each("a:x w:X", "a:xY w:Xy", "a:+x r:x", "a:+x f:x+x")), 6)
  for first in logs {
    for second in logs {
      expect compare(first, second).pairs == expected_pairs(first, second)
    }
  }
}

// The model's time is exponential in an event's repeats, so these lists are bounded.
type Samples = List<Sample> where it.size <= 16
type Edits = List<Edit> where it.size <= 6
type Picks = List<u8> where it.size <= 12

test "the repeats of edited logs are paired as the model says" (samples: Samples, edits: Edits) {
  first = sample_log(samples)
  second = edited(first, edits)
  expect compare(first, second).pairs == expected_pairs(first, second)
}

test "repeats that are scattered among the same events are paired as the model says" (
  samples: Samples,
  first_picks: Picks,
  second_picks: Picks,
) {
  common = sample_log(samples.filter(sample => sample is not :read_both))
  first = edited(common, first_picks.map(at => Edit.insert(at, :read_both)))
  second = edited(common, second_picks.map(at => Edit.insert(at, :read_both)))
  expect compare(first, second).pairs == expected_pairs(first, second)
}

test "the repeats of an edited loop that stops early are paired as the model says" (
  body: [Sample; 3],
  edits: Edits,
) {
  first = sample_log(List.filled_by(18, at => body[at % 3]))
  second = edited(first[..15], edits)
  expect compare(first, second).pairs == expected_pairs(first, second)
  expect compare(second, first).pairs == expected_pairs(second, first)
}
