// A run that went wrong often stops early, which leaves none of a loop's events equally often in
// both logs. These tests make a known change to such a run, and expect that change to be found.

import ../tracediff { Divergence, Event, Pair, compare }
import ./model { are_dependent, shuffled }
import ./samples { Sample, log, sample_log }

type Body = List<Sample> where 1 <= it.size <= 6
type PassCount = Int where 0 <= it <= 3

fn passes(body: [Event], count: Size) -> List<Event> {
  List.filled_by(body.size * count, at => body[at % body.size])
}

fn reversals(first: [Event], second: [Event]) -> List<Divergence> {
  comparison = compare(first, second)
  all = comparison.earliest + comparison.downstream.map(each => each.divergence)
  all.filter(each => each is :reversed(_, _))
}

test "a lost update is blamed for the crash that follows it" {
  good = passes(log("get:nA put:NA get:nB put:NB"), 4)
  bad = good[..4] + log("get:nA get:nB put:NA put:NB")
  expect compare(good, bad).earliest
    == [:reversed(Pair { first: 5, second: 6 }, Pair { first: 6, second: 5 })]
}

// The full run has at least one more pass. Without it, the same logs can differ by just one event.
test "a race in a loop is the only reversal, wherever the run stops" (body: Body, more: PassCount) {
  good = passes(sample_log(body), 3 + more)
  short = good[..good.size - body.size]
  for at in 1..short.size {
    if good[at - 1] == good[at] or not are_dependent(good[at - 1], good[at]) { continue }
    var bad = copy short
    bad.swap(at - 1, at)
    delayed = Pair { first: at - 1, second: at }
    for end in at + 1..=bad.size {
      expect reversals(good, bad[..end]) == [:reversed(delayed, delayed.flipped())]
      expect reversals(bad[..end], good) == [:reversed(delayed, delayed.flipped())]
    }
  }
}

test "a skipped lock is blamed, though the run stops early" {
  good = passes(log("lock:T work:T unlock:T"), 5)
  bad = good[..3] + good[4..12]
  expect compare(good, bad).earliest == [:missing(3)]
  expect reversals(good, bad).is_empty()
}

// With fewer than two passes after it, a skipped event can't be told from one that was delayed.
test "skipping any event of any loop reverses nothing, wherever the run stops" (
  body: Body,
  more: PassCount,
  swaps: List<u8>,
) {
  good = passes(sample_log(body), 4 + more)
  for at in 0..2 * body.size {
    for end in at + 2 * body.size + 1..=good.size {
      bad = shuffled(good[..at] + good[at + 1..end], swaps)
      expect reversals(good, bad).is_empty()
      expect reversals(bad, good).is_empty()
    }
  }
}

test "a race can be shown as a skipped event, if the reader dies and the writer goes on" {
  pass = log("put:N get:nR")
  good = passes(pass, 1000)
  bad = passes(pass, 10) + log("put:N put:N get:nR") + passes(pass[..1], 988)
  expect compare(good, bad).earliest == [:missing(21)]
  expect reversals(good, bad).is_empty()
}

test "a skipped event can be shown as a race, if the passes differ in their order" {
  (good, bad) = (log("a:N b:N b:N a:N a:N b:N a:N b:N"), log("a:N b:N a:N a:N b:N"))
  comparison = compare(good, bad)
  all = comparison.earliest + comparison.downstream.map(each => each.divergence)
  expect reversals(good, bad).size == 2
  expect all.size == 5 and all.count(each => each is :missing(_)) == 3
}

test "a race is the only reversal in a run that also skips an event and stops early" {
  good = passes(log("get:nA put:NA get:nB put:NB"), 15)
  var bad = copy good[..50]
  bad.swap(25, 26)
  _ = bad.remove(each(4, 5, 6, 7, 36, 37, 38, 39))
  expect reversals(good, bad) is [:reversed(Pair { first: 25, .. }, Pair { first: 26, .. })]
}
