// When the earliest divergences alone exceed the limit, those that are alike share a line.

import ../tracediff { Divergence, Event, compare, describe }
import ./samples { Edit, edited, jumbled_updates, log, report }

test "alike divergences share a line, though the comparison lists each" {
  (first, second) = (log("hit:+n ".repeat(5)), log("hit:+n ".repeat(2)))
  comparison = compare(first, second, limit: 2)
  expect comparison.earliest == [:missing(2), :missing(3), :missing(4)] and comparison.left_out == 0
  expect report(first, second, 2) == `missing: "hit" (first[2]); updates n; and 2 more like it`
}

test "no line is shared if there's no limit, or the earliest fit in it" {
  hits = log("hit:+n ".repeat(5))
  expect report(hits, hits[..2], each(some(3), none)) == """
    missing: "hit" (first[2]); updates n
    missing: "hit" (first[3]); updates n
    missing: "hit" (first[4]); updates n
    """
}

test "missing and extra events only share lines once they exceed the limit" {
  (first, second) = (log("tap:+n tap:+n"), log("hit:+n hit:+n hit:+n"))
  expect report(first, second, 5).lines().size == 5
  expect report(first, second, 4) == """
    extra: "hit" (second[0]); updates n; and 2 more like it
    missing: "tap" (first[0]); updates n; and 1 more like it
    """
}

test "describing a divergence doesn't count those that share its line" {
  (first, second) = (log("hit:+n hit:+n peek:n set:N"), log("peek:n hit:+n hit:+n"))
  comparison = compare(first, second, limit: 1)
  line = `reversed on n: "hit" (first[0], second[1]) and "peek" (first[2], second[0])`
  expect describe(comparison.earliest[0], first, second) == line
  expect comparison.report(first, second) == "{line}; and 1 more like it\nand 1 more"
}

test "divergences that share a line aren't counted as left out" {
  expect report(log("hit:+n hit:+n tap:+n hit:+n peek:n"), [], 1) == """
    missing: "hit" (first[0]); updates n; and 2 more like it
    missing: "tap" (first[2]); updates n
    and 1 more
    """
}

test "reversals of equal events share a line" {
  expect report(log("u:+n u:+n r:n r:n"), log("r:n r:n u:+n u:+n"), 0)
    == `reversed on n: "u" (first[0], second[2]) and "r" (first[2], second[0]); and 3 more like it`
}

test "events aren't alike just because their labels are equal, or are shown the same way" {
  expect report(log("a:+m a:+n \u{1} \u{2}"), [], 0) == """
    missing: "\u{fffd}" (first[2])
    missing: "\u{fffd}" (first[3])
    missing: "a" (first[0]); updates m
    missing: "a" (first[1]); updates n
    """
}

fn are_alike(one: Divergence, other: Divergence, first: [Event], second: [Event]) -> Bool {
  match (one, other) {
    (:missing(a), :missing(b)) => first[a] == first[b]
    (:extra(a), :extra(b)) => second[a] == second[b]
    (:reversed(a, b), :reversed(c, d)) => {
      first[a.first] == first[c.first] and first[b.first] == first[d.first]
    }
    else => false
  }
}

type Copies = Int where 1 <= it <= 3

// Updates and reads give many earliest divergences, and several events here share a label.
test "over the limit, each earliest divergence has a line or is counted in an alike one's" (
  steps: List<(u8, u8, u8)>,
  first_edits: List<Edit>,
  second_edits: List<Edit>,
  copies: (Copies, Copies),
  choice: u8,
) {
  (one, other) = jumbled_updates(steps)
  first = edited(one, first_edits).flat_map(event => List.filled(copies.0, event))
  second = edited(other, second_edits).flat_map(event => List.filled(copies.1, event))
  full = compare(first, second)
  if full.is_equivalent() { return }

  var expected = List<Text>()
  for divergence in full.earliest {
    alike = full.earliest.filter(each => are_alike(each, divergence, first, second))
    if alike[0] != divergence { continue }
    ending = if alike.size == 1 { "" } else { "; and {alike.size - 1} more like it" }
    expected.push(describe(divergence, first, second) + ending)
  }

  if not full.downstream.is_empty() { expected.push("and {full.downstream.size} more") }
  comparison = compare(first, second, limit: Int(choice) % full.earliest.size)
  expect comparison.earliest == full.earliest
  expect comparison.report(first, second) == expected.join("\n")
}
