// A report is only given for the logs that were compared.

import bytes { Bytes }
import codec
import json { Json }
import runtime
import sim
import tasks
import ../tracediff { Comparison, Consequence, Divergence, Event, Pair, compare, describe }
import ./samples { log }

const refusal = "stopped: these aren't the logs that were compared"

// Returns the report, or else the message with which it stopped.
fn outcome(comparison: Comparison, first: [Event], second: [Event]) -> Text {
  sim.allow_panics(1)
  tasks.isolated(() => comparison.report(first, second)) catch _ {
    "stopped: {runtime.last_stop()?.message else ""}"
  }
}

data Saved is Json, Bytes { comparison: Comparison }

type Storage = memory | as_json | as_bytes

fn reopened(comparison: Comparison, storage: Storage) -> Comparison {
  saved = Saved { comparison }
  opened = match storage {
    :memory => some(saved)
    :as_json => json.try_decode<Saved>(json.encode(saved))
    :as_bytes => bytes.try_decode<Saved>(bytes.encode(saved))
  }

  opened?.comparison else panic("what was saved opens")
}

const prints_and_crashes = """
  extra: "crashes" (second[0])
  missing: "prints" (first[0])
  """

test "a report refuses logs that are swapped or changed, even after it's saved" {
  comparison = reopened(compare(log("prints"), log("crashes")), each(Storage.all))
  expect outcome(comparison, log("prints"), log("crashes")) == prints_and_crashes
  expect outcome(comparison, log("crashes"), log("prints")) == refusal
  expect outcome(comparison, log("prints"), []) == refusal
  expect outcome(comparison, log("prints"), log("crashes:N")) == refusal
}

test "a report refuses other logs even if the comparison found no difference" {
  both = log("hit:+n tap:+n")
  comparison = compare(both, both)
  expect outcome(comparison, both, both) == "the logs are equivalent"
  expect outcome(comparison, both, log(each("tap:+n hit:+n", "hit:+n tap:+n crashes"))) == refusal
}

test "a report accepts an event whose resources were listed in another order, or twice" {
  comparison = compare([Event("copy", reads: ["src", "cfg"], writes: ["dst"])], [])
  expect outcome(comparison, [Event("copy", reads: ["cfg", "src", "cfg"], writes: ["dst"])], [])
    == `missing: "copy" (first[0]); reads cfg, src; writes dst`
  expect outcome(comparison, [Event("copy", reads: ["cfg"], writes: ["dst"])], []) == refusal
}

test "a comparison that was saved without a fingerprint opens, and reports on any logs" {
  old_json = """
    \{"comparison":\{"pairs":[],"earliest":[\{"extra":0},\{"missing":0}],"downstream":[],
    "reordering":[0],"left_out":0}}
    """

  old_hex = "81b2c28555177c26137fe1a1fcbe0041006062c179b500c1f3b40060"
  old_bytes = codec.from_hex(old_hex) else panic("it's hex")
  saved = try each(json.try_decode<Saved>(old_json), bytes.try_decode<Saved>(old_bytes))
  expect saved.comparison.report(log("prints"), log("crashes")) == prints_and_crashes
  expect saved.comparison.report(log("prints"), log("other")) == """
    extra: "other" (second[0])
    missing: "prints" (first[0])
    """
}

// If this fails, comparisons that users have saved will refuse their own logs.
test "a fingerprint is the same in every run and every release" {
  expect compare(log("a:xyZ+n b"), log("c:Y")).fingerprint == "8e23a300cccc532d"
}

// What a comparison held before it knew its logs.
data Bare {
  pairs: List<Pair>,
  earliest: List<Divergence>,
  downstream: List<Consequence>,
  reordering: List<Size>,
  left_out: Size,
}

data SavedBare is Json, Bytes { comparison: Bare }

test "knowing its logs adds under 100 bytes to a saved comparison" (marks: Marks, limit: u8?) {
  (first, second) = spelled_logs(marks)
  saved = Saved { comparison: compare(first, second, limit.map(most => Int(most))) }
  bare = json.decode<SavedBare>(json.encode(saved))
  expect json.encode(saved).size < json.encode(bare).size + 100
  expect bytes.encode(saved).size < bytes.encode(bare).size + 100
}

test "a single divergence is described from whichever logs are given" {
  comparison = compare(log("prints"), log("crashes"))
  expect describe(comparison.earliest[0], [], log("other")) == `extra: "other" (second[0])`
}

// Two logs, spelled in one list of marks. Changing one mark gives logs that are as alike as they
// can be, such as the same letters cut into other names, sets, events or logs.
type Mark = a | b | read_name | write_name | update_name | next_event | second_log
type Marks = List<Mark> where it.size <= 16

fn spelled_logs(marks: [Mark]) -> (List<Event>, List<Event>) {
  middle = marks.find(:second_log) else marks.size
  (spelled_log(marks[..middle]), spelled_log(marks[middle..]))
}

fn spelled_log(marks: [Mark]) -> List<Event> {
  // The label, reads, writes and updates of each event.
  var events = List<[List<Text>; 4]>(), part = 0
  for mark in marks {
    if mark == :second_log { continue }
    if events.is_empty() or mark == :next_event {
      events.push([[""], [], [], []])
      part = 0
    }

    edit parts = events[events.size - 1]
    if [Mark.read_name, :write_name, :update_name].find(mark) is some(nth) {
      part = nth + 1
      parts[part].push("")
    } else if mark is :a | :b {
      parts[part][parts[part].size - 1].add(mark.name)
    }
  }

  events.map(parts => Event(parts[0][0], parts[1], parts[2], parts[3]))
}

// Returns every way to add a mark, drop one, change one or swap two neighbors.
fn neighbors(marks: [Mark]) -> List<List<Mark>> {
  var all = List<List<Mark>>()
  for at in 0..=marks.size {
    for mark in Mark.all { all.push(marks[..at] + [mark] + marks[at..]) }
    if at == marks.size { break }
    all.push(marks[..at] + marks[at + 1..])
    for mark in Mark.all { all.push(marks[..at] + [mark] + marks[at + 1..]) }
    if at > 0 {
      all.push(marks[..at - 1] + [marks[at], marks[at - 1]] + marks[at + 1..])
    }
  }

  all
}

test "a report refuses exactly the logs that aren't equal to those compared" (
  marks: Marks,
  storage: Storage,
  limit: u8?,
) {
  (first, second) = spelled_logs(marks)
  comparison = compare(first, second, limit.map(most => Int(most)))
  report = comparison.report(first, second)
  opened = reopened(comparison, storage)
  for given in neighbors(marks).map(spelled_logs) + [(first, second), (second, first)] {
    expect outcome(opened, given.0, given.1)
      == if given == (first, second) { report } else { refusal }
  }
}
