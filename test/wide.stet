// Reports on updates that all cross reads, when each event has many resources. The number of
// updates, of reads and of each one's resources is the first argument, if there is one.

import tracediff { Event, compare }

data WrongAnswer { shape: Text }
data TooSlow { shape: Text }

fn names(prefix: Str, count: Size) -> List<Text> { List.filled_by(count, nth => "{prefix}.{nth}") }

data Run { report: Text, comparing: Duration, reporting: Duration }

fn run(first: [Event], second: [Event]) -> Run {
  start = Clock.monotonic()
  comparison = compare(first, second)
  middle = Clock.monotonic()
  report = comparison.report(first, second)
  Run { report, comparing: middle - start, reporting: Clock.monotonic() - middle }
}

// The resources that the events don't conflict over mustn't change the report, and may only cost it
// about what they cost the comparison. Times are compared, so that the machine doesn't matter.
fn check(shape: Str, wide: Run, narrow: Run) {
  Console.print("{shape}: compared in {wide.comparing}, reported in {wide.reporting}")
  if wide.report != narrow.report { fail WrongAnswer { shape } }
  if wide.reporting > (wide.comparing + narrow.reporting) * 3 { fail TooSlow { shape } }
}

fn cross_with_own(size: Size, own: Size) -> Run {
  updates = List.filled_by(size, nth => Event("u{nth}", updates: names("u{nth}", own) + ["n"]))
  reads = List.filled_by(size, nth => Event("r{nth}", reads: names("r{nth}", own) + ["n"]))
  run(updates + reads, reads + updates)
}

fn check_own(size: Size) {
  shape = "resources of their own"
  wide = cross_with_own(size, size - 1)
  check(shape, wide, cross_with_own(size, 0))
  lines = wide.report.lines()
  start = "reversed on n: \"u0\" (first[0], second[{size}]) and \"r0\" (first[{size}], second[0])"
  if lines.size != size * size or lines[0] != start { fail WrongAnswer { shape } }
}

fn main() {
  size = match Env.args() {
    [argument] => argument.to_int() else panic("the size has to be a number")
    else => 1000
  }

  check_own(size)
}
