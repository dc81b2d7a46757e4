import ../tracediff { Event, compare }
import ./samples { log }

fn report(first: [Event], second: [Event]) -> Text { compare(first, second).report(first, second) }

test "a report says so if the logs are equivalent" {
  expect report(log("a:X b:Y"), log("b:Y a:X")) == "the logs are equivalent"
}

test "a report puts each divergence under its cause" {
  expect report(log("set:XYz get:xyzT ok:T a:W b:W"), log("b:W get:xyzT crash:T set:XYz")) == """
    missing: "a" (first[3])
    reversed on x, y: "set" (first[0], second[3]) and "get" (first[1], second[1])
      then extra: "crash" (second[2])
      then missing: "ok" (first[2])
    """
}

test "a label can't add a line to a report" {
  expect report([Event("a\nb")], []) == "missing: \"a\u{fffd}b\" (first[0])"
}
