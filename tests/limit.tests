import sim
import tasks
import ../tracediff { Comparison, Event, compare }
import ./samples { Edit, Sample, edited, log, sample_log }

// The logs of README.md's first example.
fn good_and_bad() -> (List<Event>, List<Event>) {
  tick = Event("clock ticks", writes: ["clock"])
  save = Event("ann saves", writes: ["ann", "file"])
  load = Event("bob loads", reads: ["file"], writes: ["bob"])
  (
    [tick, save, load, Event("bob prints", writes: ["bob"])],
    [load, Event("bob crashes", writes: ["bob"]), save, tick],
  )
}

fn two_threads() -> List<Event> {
  List.filled_by(3, nth => Event("a{nth + 1}", writes: ["A"]))
    + List.filled_by(3, nth => Event("b{nth + 1}", writes: ["B"]))
}

test "a report ends with how many divergences were left out" {
  (good, bad) = good_and_bad()
  comparison = compare(good, bad, limit: 2)
  expect comparison.left_out == 1
  expect comparison.report(good, bad) == """
    reversed on file: "ann saves" (first[1], second[2]) and "bob loads" (first[2], second[0])
      then extra: "bob crashes" (second[1]); writes bob
    and 1 more
    """

  expect comparison.pairs == compare(good, bad).pairs
  expect comparison.reordering == compare(good, bad).reordering
}

test "a limit that isn't exceeded changes nothing" {
  (good, bad) = good_and_bad()
  limit = each(3, 1_000_000, Int.max_value())
  comparison = compare(good, bad, limit)
  expect comparison == compare(good, bad)
  expect comparison.left_out == 0
  expect comparison.report(good, bad) == """
    reversed on file: "ann saves" (first[1], second[2]) and "bob loads" (first[2], second[0])
      then extra: "bob crashes" (second[1]); writes bob
      then missing: "bob prints" (first[3]); writes bob
    """
}

test "downstream divergences are kept in their list's order, and not the report's" {
  comparison = compare(two_threads(), [], limit: 4)
  expect comparison.left_out == 2
  expect comparison.report(two_threads(), []) == """
    missing: "a1" (first[0]); writes A
      then missing: "a2" (first[1]); writes A
    missing: "b1" (first[3]); writes B
      then missing: "b2" (first[4]); writes B
    and 2 more
    """
}

test "the earliest divergences are all kept, whether they fill the limit or exceed it" {
  limit = each(2, 1, 0)
  comparison = compare(two_threads(), [], limit)
  expect not comparison.is_equivalent()
  expect comparison.downstream.is_empty()
  expect comparison.report(two_threads(), []) == """
    missing: "a1" (first[0]); writes A
    missing: "b1" (first[3]); writes B
    and 4 more
    """
}

test "equivalent logs have nothing to leave out" {
  first = log("a1:A b1:B")
  second = log("b1:B a1:A")
  comparison = compare(first, second, limit: 0)
  expect comparison.is_equivalent()
  expect comparison.left_out == 0
  expect comparison.report(first, second) == "the logs are equivalent"
}

test "empty logs are equivalent under a limit of 0" {
  comparison = compare([], [], limit: 0)
  expect comparison.left_out == 0
  expect comparison.report([], []) == "the logs are equivalent"
}

fn is_stopped_by(limit: Int) -> Bool {
  sim.allow_panics(1)
  _ = tasks.isolated(() => compare([], [], limit)) catch _ { return true }
  false
}

test "a limit that works out to be negative stops the program" {
  expect is_stopped_by(-1) and not is_stopped_by(0)
}

test "any limit drops the last downstream divergences that don't fit, and counts them" (
  samples: List<Sample>,
  edits: List<Edit>,
  choice: u8,
) {
  first = sample_log(samples)
  second = edited(first, edits)
  var expected = compare(first, second), dropped = 0
  expect expected.left_out == 0

  limit = Int(choice) % (expected.earliest.size + expected.downstream.size + 2)
  while expected.earliest.size + expected.downstream.size > limit {
    if expected.downstream.pop() is none { break }
    dropped += 1
  }

  expected.is_over_limit = expected.earliest.size > limit
  comparison = compare(first, second, limit)
  ending = if dropped == 0 { "" } else { "\nand {dropped} more" }
  expect comparison == Comparison { ..expected, left_out: dropped }
  expect comparison.report(first, second) == expected.report(first, second) + ending
}

fn polling_run(polls_per_job: Size, failed_job: Int?) -> List<Event> {
  var events = List<Event>()
  for job in 0..100 {
    events.grow_by(polls_per_job, Event("poll {job}", reads: ["q"]))
    events.push(Event("job {job} {if failed_job == job { "fails" } else { "ok" }}", writes: ["q"]))
  }

  events
}

test "harmless polls can be named as the cause of a failure, which a limit then cuts" {
  (good, bad) = (polling_run(1, none), polling_run(2, 70))
  polls = List.filled_by(20, job => "extra: \"poll {job}\" (second[{3 * job + 1}]); reads q")
  expect compare(good, bad, limit: 20).report(good, bad)
    == polls.join("\n  then ") + "\nand 82 more"
}

test "leaving harmless polls out of the logs shows a failure that they hid" {
  (good, bad) = (polling_run(0, none), polling_run(0, 70))
  expect compare(good, bad, limit: 20).report(good, bad) == """
    extra: "job 70 fails" (second[70]); writes q
    missing: "job 70 ok" (first[70]); writes q
    """
}
