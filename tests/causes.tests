import ../tracediff { Comparison, Divergence, Event, Pair, compare }
import ./model { after_common_start, are_dependent, could_be_next, depths }
import ./samples { Edit, Sample, all_logs, edited, jumbled_updates, log, sample_log }

// Lists each earliest divergence with its consequences. "-a" is missing, "+a" is extra, and "a/b"
// is reversed.
fn outline(first_line: Str, second_line: Str) -> List<Text> {
  first = log(first_line)
  second = log(second_line)
  comparison = compare(first, second)
  var lines = comparison.earliest.map(each => spelled(each, first, second))
  for each in comparison.downstream {
    lines[each.cause].add(" {spelled(each.divergence, first, second)}")
  }

  lines
}

fn spelled(divergence: Divergence, first: [Event], second: [Event]) -> Text {
  match divergence {
    :missing(at) => "-{first[at].label}"
    :extra(at) => "+{second[at].label}"
    :reversed(before, after) => "{first[before.first].label}/{first[after.first].label}"
  }
}

test "what follows a race is downstream of it" {
  expect outline("set:X get:xT ok:T", "get:xT crash:T set:X") == ["set/get +crash -ok"]
}

test "a missing event explains an extra one, through an event that both logs have" {
  expect outline("set:X get:xT", "get:xT crash:T") == ["-set +crash"]
}

test "unrelated divergences are all earliest, however late in the log" {
  expect outline("a:X b:X c:X d:Y e:Y", "b:X a:X d:Y") == ["a/b -c", "-e"]
}

test "a divergence doesn't spread from one read to another" {
  expect outline("w:X a:x b:xT c:T", "w:X b:xT") == ["-a", "-c"]
}

test "an event that jumps a queue diverges first from the head of that queue" {
  expect outline("a:X b:X c:X", "c:X a:X b:X") == ["a/c b/c"]
}

test "of two reversals that are downstream of each other, one is earliest" {
  expect outline("a:XP b:YP c:YQ d:XQ", "c:YQ d:XQ a:XP b:YP") == ["a/d b/c"]
}

test "a knot isn't earliest if something outside it comes before" {
  expect outline("new:P a:XP b:YP c:YQ d:XQ", "c:YQ d:XQ a:XP b:YP") == ["-new b/c a/d"]
}

test "missing and extra events can form a knot" {
  expect outline("a:P old:PQ b:Q", "b:Q new:PQ a:P") == ["+new -old"]
}

test "divergences are listed by the chain before them, and then by label" {
  expect outline("s:X a:X c:Y b:Z", "s:X") == ["-b", "-c", "-a"]
  expect outline("b:X d:Y", "c:Z a:W") == ["+a", "-b", "+c", "-d"]
  expect outline("s:X t:X a:X u:Y z:Y", "s:X t:X u:Y") == ["-z", "-a"]
}

test "a reversal is listed by the sooner of its two starts, and then by the other" {
  expect outline("m:Z s:X z:X a:XY", "s:X a:XY z:X") == ["-m", "z/a"]
  expect outline("m:Z z:X a:X", "a:X z:X") == ["z/a", "-m"]
  expect outline("a:X c:x b:x", "c:x b:x a:X") == ["a/b", "a/c"]
}

test "a divergence with two causes is put under the one that's listed first" {
  expect outline("b:X a:Y c:xy", "") == ["-a -c", "-b"]
  expect outline("s:Y b:X a:Y c:xy", "s:Y") == ["-b -c", "-a"]
}

test "dropping any one event is the only divergence" (samples: List<Sample>, at: u8) {
  first = sample_log(samples + [:write_x])
  second = edited(first, [:drop(at)])
  for comparison in [compare(first, second), compare(second, first)] {
    expect comparison.earliest.size == 1 and comparison.downstream.is_empty()
  }
}

// The events of a divergence, as positions in the two logs laid end to end.
fn events_of(divergence: Divergence, first_size: Size) -> List<Int> {
  match divergence {
    :missing(at) => [at]
    :extra(at) => [first_size + at]
    :reversed(before, after) => [before.first, after.first]
  }
}

// Follows conflicts forward in either log, and crosses between the logs at paired events.
fn influenced_by(
  divergence: Divergence,
  first: [Event],
  second: [Event],
  pairs: [Pair],
) -> Set<Int> {
  both = first + second
  var reached = Set<Int>(), waiting = events_of(divergence, first.size)
  while waiting.pop() is some(at) {
    if reached.has(at) { continue }
    reached.add(at)
    for later in at + 1..if at < first.size { first.size } else { both.size } {
      if are_dependent(both[at], both[later]) { waiting.push(later) }
    }

    for pair in pairs {
      if at == pair.first { waiting.push(first.size + pair.second) }
      if at == first.size + pair.second { waiting.push(pair.first) }
    }
  }

  reached
}

// Returns the divergences that show where the logs can't be run together any further.
fn stopping_points(first: [Event], second: [Event], pairs: [Pair]) -> List<Divergence> {
  (first_left, second_left) = after_common_start(first, second)
  first_next = could_be_next(first, first_left)
  second_next = could_be_next(second, second_left)
  var found = List<Divergence>()
  for at in first_next {
    if not pairs.any(pair => pair.first == at) { found.push(:missing(at)) }
  }

  for at in second_next {
    if not pairs.any(pair => pair.second == at) { found.push(:extra(at)) }
  }

  for a in pairs.filter(pair => first_next.has(pair.first)) {
    for b in pairs.filter(pair => second_next.has(pair.second)) {
      if are_dependent(first[a.first], second[b.second]) { found.push(:reversed(a, b)) }
    }
  }

  found
}

// Where a divergence begins, as positions in the two logs laid end to end.
fn starts_of(divergence: Divergence, first_size: Size) -> List<Int> {
  match divergence {
    :missing(at) => [at]
    :extra(at) => [first_size + at]
    :reversed(before, after) => [before.first, first_size + after.second]
  }
}

// Sorts divergences in the order that NOTES.md gives.
fn in_listed_order(divergences: [Divergence], first: [Event], second: [Event]) -> List<Divergence> {
  both = first + second
  depth = depths(first) + depths(second)
  divergences.sorted_by(divergence => {
    starts_of(divergence, first.size)
      .map(at => {
        Event { label, reads, writes, updates } = both[at]
        (depth[at], copy label, copy reads, copy writes, copy updates, at)
      })
      .sorted()
  })
}

fn check_causes(first: [Event], second: [Event]) {
  Comparison { pairs, earliest, downstream, .. } = compare(first, second)
  later = downstream.map(each => each.divergence)
  all = in_listed_order(earliest + later, first, second)
  expect Set.of(all).size == all.size
  expect earliest == all.filter(each => earliest.has(each))
  expect later == all.filter(each => later.has(each))

  influence = Map.of(all, each => (each, influenced_by(each, first, second, pairs)))
  for each in downstream {
    event = events_of(each.divergence, first.size)[0]
    expect earliest.find_where(cause => influence[cause].has(event)) == each.cause
  }

  stops = stopping_points(first, second, pairs)
  expect stops.all(stop => earliest.has(stop))

  // Any other earliest divergence stands alone for a knot that nothing outside leads to, and is the
  // first in it.
  for knot in earliest.filter(each => not stops.has(each)) {
    for other in all {
      if other == knot or not influence[other].has(events_of(knot, first.size)[0]) { continue }
      expect influence[knot].has(events_of(other, first.size)[0]) and not earliest.has(other)
      expect not all[all.find(other) else panic("it's one of them")..].has(knot)
    }
  }
}

test "the earliest divergences of edited logs are where they stop agreeing" (
  samples: List<Sample>,
  edits: List<Edit>,
) {
  first = sample_log(samples)
  check_causes(first, edited(first, edits))
}

test "the earliest divergences of every two short logs are where they stop agreeing" {
  logs = all_logs(log("a:X b:Y c:XY d:xy"), 4)
  for first in logs {
    for second in logs { check_causes(first, second) }
  }
}

test "the earliest divergences of every two short logs with updates are where they stop agreeing" {
  logs = all_logs(log(each("a:+x b:+x c:x d:x", "a:y+x b:x+y c:x+x d:X")), 4)
  for first in logs {
    for second in logs { check_causes(first, second) }
  }
}

// With so few writes, many crossings have nothing different before them.
test "the earliest divergences of jumbled reads and updates are where they stop agreeing" (
  steps: [(u8, u8, u8); 10],
) {
  (first, second) = jumbled_updates(steps)
  check_causes(first, second)
  check_causes(first[1..], second[..second.size - 1])
}

// Few of these events have a past in common, so there are many knots, some downstream of others.
test "the earliest divergences of jumbled logs are where they stop agreeing" (
  steps: [(Resource, Resource, u8, u8); 10],
) {
  events = List.filled_by(steps.size, at => {
    Event("{at % 7}", writes: ["{steps[at].0.name}", "{steps[at].1.name}"])
  })

  positions = List<Size>.filled_by(steps.size, at => at)
  first = positions.sorted_by(at => steps[at].2).map(at => events[at])
  second = positions.sorted_by(at => steps[at].3).map(at => events[at])
  check_causes(first, second)
  check_causes(first[1..], second[..second.size - 1])
}

type Resource = p | q | r | s | t | u | v | w

test "divergences whose events have the same label are listed as the model says" {
  logs = all_logs(log("a:X a:x a:y a:xY"), 3)
  for first in logs {
    for second in logs { check_causes(first, second) }
  }
}
