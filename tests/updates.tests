// Updates may pass each other, but not a read or a write.

import random
import ../tracediff { Event, compare }

fn event(label: Str) -> Event {
  match label {
    "a" => Event(label, writes: ["A"], updates: ["n"])
    "b" => Event(label, writes: ["B"], updates: ["n"])
    "c" => Event(label, reads: ["A"], updates: ["n"])
    "u" => Event(label, updates: ["n"])
    "f" => Event(label, reads: ["n"], updates: ["n"])
    "r" | "s" => Event(label, reads: ["n"])
    "z" => Event(label, writes: ["n"])
    else => panic("there's no such event")
  }
}

fn run(labels: Str) -> List<Event> { labels.words().map(label => event(label)) }

fn report(first: Str, second: Str) -> Text {
  compare(run(first), run(second)).report(run(first), run(second))
}

test "updates may come in any order, and so may the reads after them" {
  comparison = compare(run("a b r s"), run("b a s r"))
  expect comparison.is_equivalent() and comparison.reordering == [1, 0, 3, 2]
}

test "it matters which updates a read sees" {
  expect report("a b r", "b r a")
    == `reversed on n: "a" (first[0], second[2]) and "r" (first[2], second[1])`
}

test "an update may not pass a write" {
  expect report("z a b", "b z a")
    == `reversed on n: "z" (first[0], second[1]) and "b" (first[2], second[0])`
}

test "an update may not pass one that also reads" {
  expect report("a f", "f a")
    == `reversed on n: "a" (first[0], second[1]) and "f" (first[1], second[0])`
}

test "a reversal doesn't name a resource that both events only update" {
  expect report("a c", "c a")
    == `reversed on A: "a" (first[0], second[1]) and "c" (first[1], second[0])`
}

test "every crossing with nothing different before it is listed" {
  expect compare(run("a b r s"), run("s r b a")).reordering == [1, 0, 3, 2]
  expect report("a b r s", "s r b a") == """
    reversed on n: "a" (first[0], second[3]) and "r" (first[2], second[1])
    reversed on n: "a" (first[0], second[3]) and "s" (first[3], second[0])
    reversed on n: "b" (first[1], second[2]) and "r" (first[2], second[1])
    reversed on n: "b" (first[1], second[2]) and "s" (first[3], second[0])
    """
}

test "after a difference, each read is only listed with the first update that it crossed" {
  expect report("z b a r s", "s r b a") == """
    missing: "z" (first[0]); writes n
      then reversed on n: "a" (first[2], second[3]) and "r" (first[3], second[1])
      then reversed on n: "a" (first[2], second[3]) and "s" (first[4], second[0])
    """
}

test "a divergence spreads from an update to a read, but not to another update" {
  expect report("a b r", "") == """
    missing: "a" (first[0]); writes A; updates n
      then missing: "r" (first[2]); reads n
    missing: "b" (first[1]); writes B; updates n
    """
}

test "repeats of an update are lined up by the reads, and the other way round" {
  expect report("u r u", "r u") == `missing: "u" (first[0]); updates n`
  expect report("r u r", "u r") == `missing: "r" (first[0]); reads n`
}

// Four workers each run 100 jobs and count them, interleaved as the seed decides.
fn workers(seed: u64) -> List<Event> {
  var turns = List.filled_by(1600, at => at % 4), rng = random.new(seed)
  rng.shuffle(edit turns)

  var events = List<Event>(), progress = [0; 4]
  for worker in turns {
    writes: List<Text> = ["t{worker}"]
    events.push(match progress[worker] % 4 {
      0 => Event("job {progress[worker] / 4} ok", [], writes)
      1 => Event("lock", [], writes, ["mutex"])
      2 => Event("count", [], writes, ["done"])
      else => Event("unlock", [], writes, ["mutex"])
    })

    progress[worker] += 1
  }

  events + [Event("total", reads: ["done"])]
}

test "any two interleavings of workers that share a counter are equivalent" (one: u64, other: u64) {
  expect compare(workers(one), workers(other)).is_equivalent()
}

test "a job that fails is all that's reported, however the workers race" (one: u64, other: u64) {
  ok = Event("job 70 ok", writes: ["t2"])
  good = workers(one)
  var bad = workers(other)
  in_good = good.find(ok) else panic("every job is run")
  in_bad = bad.find(ok) else panic("every job is run")
  bad[in_bad] = Event("job 70 fails", writes: ["t2"])

  comparison = compare(good, bad)
  expect comparison.earliest == [:extra(in_bad), :missing(in_good)]
  expect comparison.downstream.is_empty()
}
