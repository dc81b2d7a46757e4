// Updates may pass each other, but not a read or a write.

import random
import ../tracediff { Event, compare }
import ./samples { log, report }

test "updates may come in any order, and so may the reads after them" {
  comparison = compare(log("a:P+n b:Q+n r:n s:n"), log("b:Q+n a:P+n s:n r:n"))
  expect comparison.is_equivalent() and comparison.reordering == [1, 0, 3, 2]
}

test "it matters which updates a read sees" {
  expect report(log("a:P+n b:Q+n r:n"), log("b:Q+n r:n a:P+n"))
    == `reversed on n: "a" (first[0], second[2]) and "r" (first[2], second[1])`
}

test "an update may not pass a write" {
  expect report(log("z:N a:P+n b:Q+n"), log("b:Q+n z:N a:P+n"))
    == `reversed on n: "z" (first[0], second[1]) and "b" (first[2], second[0])`
}

test "an update may not pass one that also reads" {
  expect report(log("a:P+n f:n+n"), log("f:n+n a:P+n"))
    == `reversed on n: "a" (first[0], second[1]) and "f" (first[1], second[0])`
}

test "a reversal doesn't name a resource that both events only update" {
  expect report(log("a:P+n c:p+n"), log("c:p+n a:P+n"))
    == `reversed on p: "a" (first[0], second[1]) and "c" (first[1], second[0])`
}

test "every crossing with nothing different before it is listed" {
  (first, second) = (log("a:P+n b:Q+n r:n s:n"), log("s:n r:n b:Q+n a:P+n"))
  expect compare(first, second).reordering == [1, 0, 3, 2]
  expect report(first, second) == """
    reversed on n: "a" (first[0], second[3]) and "r" (first[2], second[1])
    reversed on n: "a" (first[0], second[3]) and "s" (first[3], second[0])
    reversed on n: "b" (first[1], second[2]) and "r" (first[2], second[1])
    reversed on n: "b" (first[1], second[2]) and "s" (first[3], second[0])
    """
}

test "after a difference, each read is only listed with the first update that it crossed" {
  expect report(log("z:N b:Q+n a:P+n r:n s:n"), log("s:n r:n b:Q+n a:P+n")) == """
    missing: "z" (first[0]); writes n
      then reversed on n: "a" (first[2], second[3]) and "r" (first[3], second[1])
      then reversed on n: "a" (first[2], second[3]) and "s" (first[4], second[0])
    """
}

test "a divergence spreads from an update to a read, but not to another update" {
  expect report(log("a:P+n b:Q+n r:n"), []) == """
    missing: "a" (first[0]); writes p; updates n
      then missing: "r" (first[2]); reads n
    missing: "b" (first[1]); writes q; updates n
    """
}

test "repeats of an update are lined up by the reads, and the other way round" {
  expect report(log("u:+n r:n u:+n"), log("r:n u:+n")) == `missing: "u" (first[0]); updates n`
  expect report(log("r:n u:+n r:n"), log("u:+n r:n")) == `missing: "r" (first[0]); reads n`
}

// Four workers each run 100 jobs and count them, interleaved as the seed decides.
fn workers(seed: u64) -> List<Event> {
  var turns = List.filled_by(1600, at => at % 4), rng = random.new(seed)
  rng.shuffle(edit turns)

  var events = List<Event>(), progress = [0; 4]
  for worker in turns {
    writes: List<Text> = ["t{worker}"]
    events.push(match progress[worker] % 4 {
      0 => Event("job {progress[worker] / 4} ok", [], writes)
      1 => Event("lock", [], writes, ["mutex"])
      2 => Event("count", [], writes, ["done"])
      else => Event("unlock", [], writes, ["mutex"])
    })

    progress[worker] += 1
  }

  events + [Event("total", reads: ["done"])]
}

test "any two interleavings of workers that share a counter are equivalent" (one: u64, other: u64) {
  expect compare(workers(one), workers(other)).is_equivalent()
}

test "a job that fails is all that's reported, however the workers race" (one: u64, other: u64) {
  ok = Event("job 70 ok", writes: ["t2"])
  good = workers(one)
  var bad = workers(other)
  in_good = good.find(ok) else panic("every job is run")
  in_bad = bad.find(ok) else panic("every job is run")
  bad[in_bad] = Event("job 70 fails", writes: ["t2"])

  comparison = compare(good, bad)
  expect comparison.earliest == [:extra(in_bad), :missing(in_good)]
  expect comparison.downstream.is_empty()
}
