// Reports on updates of n that all cross reads of n, when each event has many other resources. The
// number of updates, of reads and of each one's resources is the first argument, if there is one.

import tracediff { Event, compare }

data WrongAnswer { shape: Shape }
data TooSlow { shape: Shape }

// Which other events on its side have an event's resources. In a window, each resource has
// different events.
type Sharing = nobody | twin | window | side

// How an event uses those resources: as it does n, as the other side does, or by writing them.
type Use = same | opposite | writes

// With sweeps, each side is also reversed with an event that writes all of that side's resources.
data Shape { sharing: Sharing, use: Use, has_sweeps: Bool }

fn resources(side: Str, nth: Size, sharing: Sharing, width: Size) -> List<Text> {
  start = match sharing {
    :nobody => nth * width
    :twin => nth / 2 * width
    :window => nth
    :side => 0
  }

  List.filled_by(width, offset => "{side}.{start + offset}")
}

fn event(side: Str, nth: Size, shape: Shape, width: Size) -> Event {
  others = resources(side, nth, shape.sharing, width)
  same = ["n"] + if shape.use == :same { others } else { [] }
  opposite = if shape.use == :opposite { others } else { [] }
  writes = if shape.use == :writes { others } else { [] }
  if side == "u" {
    Event("u{nth}", opposite, writes, same)
  } else {
    Event("r{nth}", same, writes, opposite)
  }
}

fn sweep(side: Str, size: Size, shape: Shape, width: Size) -> Event {
  all = List.filled_by(size, nth => resources(side, nth, shape.sharing, width))
  Event("sweep", writes: all.flat_map(each => each))
}

// `lines` are those about n.
data Run { lines: List<Text>, comparing: Duration, reporting: Duration }

fn run(shape: Shape, size: Size, width: Size) -> Run {
  updates = List.filled_by(size, nth => event("u", nth, shape, width))
  reads = List.filled_by(size, nth => event("r", nth, shape, width))
  sides = if shape.has_sweeps { ["u", "r"][..] } else { [] }
  sweeps = sides.map(side => sweep(side, size, shape, width))
  (first, second) = (updates + sweeps + reads, reads + sweeps.reversed() + updates)

  start = Clock.monotonic()
  comparison = compare(first, second)
  middle = Clock.monotonic()
  report = comparison.report(first, second)
  end = Clock.monotonic()
  lines = report.lines().filter(line => line.starts_with("reversed on n: ")).map(line => "{line}")
  if not shape.has_sweeps and lines.join("\n") != report { fail WrongAnswer { shape } }
  Run { lines, comparing: middle - start, reporting: end - middle }
}

// The other resources mustn't change the lines about n, and may only cost the report about what
// they cost the comparison. Times are compared, so that the machine's speed doesn't matter.
fn check(shape: Shape, size: Size) {
  wide = run(shape, size, size - 1)
  narrow = run(shape, size, 0)
  Console.print("{shape}: compared in {wide.comparing}, reported in {wide.reporting}")
  at = size + if shape.has_sweeps { 2 } else { 0 }
  start = "reversed on n: \"u0\" (first[0], second[{at}]) and \"r0\" (first[{at}], second[0])"
  if wide.lines.size != size * size or wide.lines[0] != start or wide.lines != narrow.lines {
    fail WrongAnswer { shape }
  }

  if wide.reporting > (wide.comparing + narrow.reporting) * 3 { fail TooSlow { shape } }
}

fn main() {
  size = match Env.args() {
    [argument] => argument.to_int() else panic("the size has to be a number")
    else => 1000
  }

  for sharing in Sharing.all {
    for use in Use.all {
      // Events that wrote the same resources would keep each other from crossing.
      if use == :writes and sharing != :nobody { continue }
      for has_sweeps in [false, true] { check(Shape { sharing, use, has_sweeps }, size / 2) }
    }
  }

  check(Shape { sharing: :nobody, use: :same, has_sweeps: false }, size)
}
