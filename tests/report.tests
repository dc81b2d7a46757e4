import ../tracediff { Event, compare, describe }
import ./samples { Edit, Sample, edited, log, report, sample_log }

test "a report says so if the logs are equivalent" {
  expect report(log("a:X b:Y"), log("b:Y a:X")) == "the logs are equivalent"
}

test "a report puts each divergence under its cause" {
  expect report(log("set:XYz get:xyzT ok:T a:W b:W"), log("b:W get:xyzT crash:T set:XYz")) == """
    missing: "a" (first[3]); writes w
    reversed on x, y: "set" (first[0], second[3]) and "get" (first[1], second[1])
      then extra: "crash" (second[2]); writes t
      then missing: "ok" (first[2]); writes t
    """
}

test "a report shows how two events with the same label differ" {
  expect report(log("open:A"), log("open:B")) == """
    missing: "open" (first[0]); writes a
    extra: "open" (second[0]); writes b
    """
}

test "a report gives an event's reads before its writes, and each in byte order" {
  expect report([Event("copy", reads: ["src", "cfg"], writes: ["t1", "dst"])], [])
    == `missing: "copy" (first[0]); reads cfg, src; writes dst, t1`
}

test "a report gives an event's updates after its reads and writes" {
  expect report(log("a:xY+z"), []) == `missing: "a" (first[0]); reads x; writes y; updates z`
}

test "a resource that's in all of an event's sets is listed in each, but contested once" {
  expect report(log("all:nN+n"), []) == `missing: "all" (first[0]); reads n; writes n; updates n`
  expect report(log("all:nN+n peek:n"), log("peek:n all:nN+n"))
    == `reversed on n: "all" (first[0], second[1]) and "peek" (first[1], second[0])`
}

test "an extra update is listed among the crossings, by where each begins" {
  (first, second) = (log("peek:n tap:+n hit:+n"), log("hit:+n new:+n tap:+n peek:n"))
  comparison = compare(first, second)
  expect comparison.earliest.size == 3 and comparison.reordering == [1, 2, 0, 3]
  expect comparison.report(first, second) == """
    reversed on n: "peek" (first[0], second[3]) and "hit" (first[2], second[0])
    extra: "new" (second[1]); updates n
    reversed on n: "peek" (first[0], second[3]) and "tap" (first[1], second[2])
    """
}

test "events that are in many reversals name just the resources of each" {
  updates = log("u0:+mn u1:+n u2:+n u3:+n u4:+n u5:+n u6:+n u7:+n u8:+n")
  reads = log("r0:n r1:n r2:n r3:n r4:n r5:n r6:n r7:n r8:mn")
  text = report(updates + reads, reads + updates)
  lines = text.lines()
  expect lines.size == 81
  expect lines[72] == `reversed on m, n: "u0" (first[0], second[9]) and "r8" (first[17], second[8])`
  expect lines.count(line => line.starts_with("reversed on n: ")) == 80
}

test "an update doesn't correspond to a write with the same label" {
  expect report([Event("inc", writes: ["n"])], [Event("inc", updates: ["n", "m", "n"])]) == """
    extra: "inc" (second[0]); updates m, n
    missing: "inc" (first[0]); writes n
    """
}

test "events that differ only in their updates are listed by those" {
  expect report(log("a:+y"), log("a:+x")) == """
    extra: "a" (second[0]); updates x
    missing: "a" (first[0]); updates y
    """
}

test "a report only mentions reads and writes if there are any" {
  expect report([], log("note peek:x")) == """
    extra: "note" (second[0])
    extra: "peek" (second[1]); reads x
    """
}

test "a label can't add a line to a report" {
  expect report([Event("a\nb")], []) == "missing: \"a\u{fffd}b\" (first[0])"
}

test "a resource can't add a line to a report" {
  a = Event("a", writes: ["x\n\u{1b}"])
  b = Event("b", reads: ["x\n\u{1b}"])
  expect report([a, b], [b, a])
    == "reversed on x\u{fffd}\u{fffd}: \"a\" (first[0], second[1]) and \"b\" (first[1], second[0])"
}

test "odd resources are all listed on one line, and quotes in a label are left alone" {
  event = Event(`say "hi"`, reads: ["é", "a", "Z", "\n", "a"], writes: ["a", "\u{1b}"])
  expect describe(:extra(0), [], [event])
    == "extra: \"say \"hi\"\" (second[0]); reads \u{fffd}, Z, a, é; writes \u{fffd}, a"
  expect report([Event("a", writes: [""])], []) == `missing: "a" (first[0]); writes `
}

test "a report against an empty log keeps each cause's consequences apart" {
  expect report([], log("a:X b:Y c:y d:x")) == """
    extra: "a" (second[0]); writes x
      then extra: "d" (second[3]); reads x
    extra: "b" (second[1]); writes y
      then extra: "c" (second[2]); reads y
    """
}

test "any report has a line for each divergence, under its cause" (
  samples: List<Sample>,
  edits: List<Edit>,
) {
  first = sample_log(samples)
  second = edited(first, edits)
  comparison = compare(first, second)
  var expected = List<Text>()
  for at, cause in comparison.earliest {
    expected.push(describe(cause, first, second))
    for each in comparison.downstream {
      if each.cause == at {
        expected.push("  then {describe(each.divergence, first, second)}")
      }
    }
  }

  if expected.is_empty() { expected.push("the logs are equivalent") }
  expect comparison.report(first, second) == expected.join("\n")
}

// Reads the event back from a line, whose label and resources have no punctuation.
fn event_in(line: Str) -> Event {
  [_, label, rest] = line.split('"').list() else panic("the label is in quotes")
  (others, updates) = rest.cut_text("; updates ")
  (start, writes) = others.cut_text("; writes ")
  (_, reads) = start.cut_text("; reads ")
  Event(label, resources_in(reads), resources_in(writes), resources_in(updates))
}

fn resources_in(list: Str?) -> List<Text> {
  names = list else return []
  names.split_text(", ").map(name => "{name}")
}

fn numerals(numbers: [u8]) -> List<Text> { numbers.map(number => "{number}") }

test "the line for any missing or extra event says just which event it is" (
  label: u8,
  reads: List<u8>,
  writes: List<u8>,
  updates: List<u8>,
) {
  event = Event("{label}", numerals(reads), numerals(writes), numerals(updates))
  expect event_in(describe(:missing(0), [event], log("other:Xy"))) == event
  expect event_in(describe(:extra(0), log("other:Xy"), [event])) == event
}
