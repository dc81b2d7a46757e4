// When the earliest divergences alone exceed the limit, those that are alike share a line.

import ../tracediff { compare }
import ./samples { log }

fn report(first: Str, second: Str, limit: Size?) -> Text {
  compare(log(first), log(second), limit).report(log(first), log(second))
}

test "alike divergences share a line, though the comparison lists each" {
  (first, second) = ("hit:+n ".repeat(5), "hit:+n ".repeat(2))
  comparison = compare(log(first), log(second), limit: 2)
  expect comparison.earliest == [:missing(2), :missing(3), :missing(4)] and comparison.left_out == 0
  expect report(first, second, 2) == `missing: "hit" (first[2]); updates n; and 2 more like it`
}

test "no line is shared if there's no limit, or the earliest fit in it" {
  expect report("hit:+n ".repeat(5), "hit:+n ".repeat(2), each(some(3), none)) == """
    missing: "hit" (first[2]); updates n
    missing: "hit" (first[3]); updates n
    missing: "hit" (first[4]); updates n
    """
}

test "those that share a line aren't counted as left out" {
  expect report("hit:+n hit:+n tap:+n hit:+n peek:n", "", 1) == """
    missing: "hit" (first[0]); updates n; and 2 more like it
    missing: "tap" (first[2]); updates n
    and 1 more
    """
}

test "reversals of equal events share a line" {
  expect report("u:+n u:+n r:n r:n", "r:n r:n u:+n u:+n", 0)
    == `reversed on n: "u" (first[0], second[2]) and "r" (first[2], second[0]); and 3 more like it`
}

test "events aren't alike just because their labels are equal, or are shown the same way" {
  expect report("a:+m a:+n \u{1} \u{2}", "", 0) == """
    missing: "\u{fffd}" (first[2])
    missing: "\u{fffd}" (first[3])
    missing: "a" (first[0]); updates m
    missing: "a" (first[1]); updates n
    """
}
