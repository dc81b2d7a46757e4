// A report is only given for the logs that were compared.

import runtime
import sim
import tasks
import ../tracediff { Comparison, Event, compare, describe }
import ./samples { Mark, Marks, log, spelled_logs }
import ./saved { Storage, reopened }

const refusal = "stopped: these aren't the logs that were compared"

// Returns the report, or else the message with which it stopped.
fn outcome(comparison: Comparison, first: [Event], second: [Event]) -> Text {
  sim.allow_panics(1)
  tasks.isolated(() => comparison.report(first, second)) catch _ {
    "stopped: {runtime.last_stop()?.message else ""}"
  }
}

test "a report refuses logs that are swapped or changed, even after it's saved" {
  comparison = reopened(compare(log("prints"), log("crashes")), each(Storage.all))
  expect outcome(comparison, log("prints"), log("crashes")) == """
    extra: "crashes" (second[0])
    missing: "prints" (first[0])
    """

  expect outcome(comparison, log("crashes"), log("prints")) == refusal
  expect outcome(comparison, log("prints"), []) == refusal
  expect outcome(comparison, log("prints"), log("crashes:N")) == refusal
}

test "a report refuses other logs even if the comparison found no difference" {
  both = log("hit:+n tap:+n")
  comparison = compare(both, both)
  expect outcome(comparison, both, both) == "the logs are equivalent"
  expect outcome(comparison, both, log(each("tap:+n hit:+n", "hit:+n tap:+n crashes"))) == refusal
}

test "a report accepts an event whose resources were listed in another order, or twice" {
  comparison = compare([Event("copy", reads: ["src", "cfg"], writes: ["dst"])], [])
  expect outcome(comparison, [Event("copy", reads: ["cfg", "src", "cfg"], writes: ["dst"])], [])
    == `missing: "copy" (first[0]); reads cfg, src; writes dst`
  expect outcome(comparison, [Event("copy", reads: ["cfg"], writes: ["dst"])], []) == refusal
}

test "a single divergence is described from whichever logs are given" {
  comparison = compare(log("prints"), log("crashes"))
  expect describe(comparison.earliest[0], [], log("other")) == `extra: "other" (second[0])`
}

// Returns every way to add a mark, drop one, change one or swap two neighbors.
fn neighbors(marks: [Mark]) -> List<List<Mark>> {
  var all = List<List<Mark>>()
  for at in 0..=marks.size {
    for mark in Mark.all { all.push(marks[..at] + [mark] + marks[at..]) }
    if at == marks.size { break }
    all.push(marks[..at] + marks[at + 1..])
    for mark in Mark.all { all.push(marks[..at] + [mark] + marks[at + 1..]) }
    if at > 0 {
      all.push(marks[..at - 1] + [marks[at], marks[at - 1]] + marks[at + 1..])
    }
  }

  all
}

test "a report refuses exactly the logs that aren't equal to those compared" (
  marks: Marks,
  storage: Storage,
  limit: u8?,
) {
  (first, second) = spelled_logs(marks)
  comparison = compare(first, second, limit.map(most => Int(most)))
  report = comparison.report(first, second)
  opened = reopened(comparison, storage)
  for given in neighbors(marks).map(spelled_logs) + [(first, second), (second, first)] {
    expect outcome(opened, given.0, given.1)
      == if given == (first, second) { report } else { refusal }
  }
}
