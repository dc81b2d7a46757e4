// A report is only given for the logs that were compared.

import bytes { Bytes }
import json { Json }
import runtime
import sim
import tasks
import ../tracediff { Comparison, Event, compare, describe }
import ./samples { log }

const refusal = "stopped: these aren't the logs that were compared"

// Returns the report, or else the message with which it stopped.
fn outcome(comparison: Comparison, first: [Event], second: [Event]) -> Text {
  sim.allow_panics(1)
  tasks.isolated(() => comparison.report(first, second)) catch _ {
    "stopped: {runtime.last_stop()?.message else ""}"
  }
}

data Saved is Json, Bytes { comparison: Comparison }

type Storage = memory | as_json | as_bytes

fn reopened(comparison: Comparison, storage: Storage) -> Comparison {
  saved = Saved { comparison }
  opened = match storage {
    :memory => some(saved)
    :as_json => json.try_decode<Saved>(json.encode(saved))
    :as_bytes => bytes.try_decode<Saved>(bytes.encode(saved))
  }

  opened?.comparison else panic("what was saved opens")
}

const prints_and_crashes = """
  extra: "crashes" (second[0])
  missing: "prints" (first[0])
  """

test "a report refuses logs that are swapped or changed, even after it's saved" {
  comparison = reopened(compare(log("prints"), log("crashes")), each(Storage.all))
  expect outcome(comparison, log("prints"), log("crashes")) == prints_and_crashes
  expect outcome(comparison, log("crashes"), log("prints")) == refusal
  expect outcome(comparison, log("prints"), []) == refusal
  expect outcome(comparison, log("prints"), log("crashes:N")) == refusal
}

test "a report refuses other logs even if the comparison found no difference" {
  both = log("hit:+n tap:+n")
  comparison = compare(both, both)
  expect outcome(comparison, both, both) == "the logs are equivalent"
  expect outcome(comparison, both, log(each("tap:+n hit:+n", "hit:+n tap:+n crashes"))) == refusal
}

test "a single divergence is described from whichever logs are given" {
  comparison = compare(log("prints"), log("crashes"))
  expect describe(comparison.earliest[0], [], log("other")) == `extra: "other" (second[0])`
}
