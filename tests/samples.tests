// Logs for the tests to compare, and the helpers that several of them share.

import ../tracediff { Event, compare }

// Spells a log in a line. "a:Xy b:x" is an event a that writes x and reads y, and then an event b
// that reads x. What an event updates comes after a plus sign, as in "c:y+x" or "d:+x".
pub fn log(line: Str) -> List<Event> {
  line.words().map(word => {
    (label, uses) = word.cut(':')
    (others, updates) = (uses else "").cut('+')
    letters = others.char_list()
    reads = letters.filter(letter => letter is 'a'..='z')
    writes = letters.filter(letter => letter is 'A'..='Z')
    Event(label, resources(reads), resources(writes), resources((updates else "").char_list()))
  })
}

fn resources(letters: [Char]) -> List<Text> { letters.map(letter => "{letter.lower_ascii()}") }

pub fn report(first: [Event], second: [Event], limit: Size? = none) -> Text {
  compare(first, second, limit).report(first, second)
}

// There are few enough of these that generated events often share one.
pub type Resource = unnamed | x | y | z

pub fn names(named: [Resource]) -> List<Text> {
  named.map(resource => if resource == :unnamed { "" } else { "{resource.name}" })
}

// There are few enough of these that a generated log has many repeats and conflicts.
pub table Sample | spelling: Str {
  write_x        | "a:X"
  rewrite_x      | "b:X"
  read_x         | "c:x"
  write_y        | "d:Y"
  read_y         | "e:y"
  x_to_y         | "f:xY"
  y_to_z         | "g:yZ"
  modify_z       | "h:zZ"
  write_all      | "i:XYZ"
  read_both      | "j:xz"
  write_w        | "k:W"
  idle           | "l"
  update_x       | "m:+x"
  update_both    | "n:+xy"
  take_ticket    | "o:x+x"
  w_into_x       | "p:W+x"
  x_into_y       | "q:x+y"
  reset_y        | "r:Y+yz"
}

pub fn sample_log(samples: [Sample]) -> List<Event> {
  samples.flat_map(sample => log(sample.spelling))
}

// A change to a log. Its numbers are positions, and wrap around.
pub type Edit = move(u8, u8) | drop(u8) | insert(u8, Sample)

pub fn edited(events: [Event], edits: [Edit]) -> List<Event> {
  var changed = copy events
  for change in edits {
    match change {
      :move(from, to) => if not changed.is_empty() {
        event = changed.remove(Int(from) % changed.size)
        changed.insert(Int(to) % (changed.size + 1), event)
      }
      :drop(at) => if not changed.is_empty() { _ = changed.remove(Int(at) % changed.size) }
      :insert(at, sample) => changed.insert(Int(at) % (changed.size + 1), log(sample.spelling)[0])
    }
  }

  changed
}

// Returns every log of at most this many events from the alphabet.
pub fn all_logs(alphabet: [Event], max_size: Size) -> List<List<Event>> {
  var logs: List<List<Event>> = [[]], next = 0
  while next < logs.size and logs[next].size < max_size {
    for event in alphabet { logs.push(logs[next] + [event]) }
    next += 1
  }

  logs
}

// Returns two orders of the same events, which mostly read and update. Each step picks an event,
// and how soon it comes in each log.
pub fn jumbled_updates(steps: [(u8, u8, u8)]) -> (List<Event>, List<Event>) {
  kinds = log("a:+x b:+x c:x d:x e:+xy f:xy g:+y h:y i:y+x j:T+x k:xT l:y+y a:+xz")
  (
    steps.sorted_by(step => step.1).map(step => kinds[Int(step.0) % kinds.size]),
    steps.sorted_by(step => step.2).map(step => kinds[Int(step.0) % kinds.size]),
  )
}

// Two logs, spelled in one list of marks. Changing one mark gives logs that are as alike as they
// can be, such as the same letters cut into other names, sets, events or logs.
pub type Mark = a | b | read_name | write_name | update_name | next_event | second_log
pub type Marks = List<Mark> where it.size <= 16

pub fn spelled_logs(marks: [Mark]) -> (List<Event>, List<Event>) {
  middle = marks.find(:second_log) else marks.size
  (spelled_log(marks[..middle]), spelled_log(marks[middle..]))
}

fn spelled_log(marks: [Mark]) -> List<Event> {
  // The label, reads, writes and updates of each event.
  var events = List<[List<Text>; 4]>(), part = 0
  for mark in marks {
    if mark == :second_log { continue }
    if events.is_empty() or mark == :next_event {
      events.push([[""], [], [], []])
      part = 0
    }

    edit parts = events[events.size - 1]
    if [Mark.read_name, :write_name, :update_name].find(mark) is some(nth) {
      part = nth + 1
      parts[part].push("")
    } else if mark is :a | :b {
      parts[part][parts[part].size - 1].add(mark.name)
    }
  }

  events.map(parts => Event(parts[0][0], parts[1], parts[2], parts[3]))
}
