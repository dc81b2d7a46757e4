// Gathers the divergences that are alike, so that they can share a line of a report.

import ./divergences { Divergence }
import ./events { Event }

// A divergence, and how many later ones are like it.
pub data Alike { first: Divergence, others: Size }

// A divergence with its events' numbers in place of their positions.
type Likeness = missing(Size) | extra(Size) | reversed(Size, Size)

// Two divergences are alike if they're of the same kind, and have equal events in the same order.
// Each `Alike` has the first of them, and the result keeps those in their order.
pub fn gather_alike(divergences: [Divergence], first: [Event], second: [Event]) -> List<Alike> {
  claim every each in divergences {
    any alike in result { are_alike(each, alike.first, first, second) }
  }

  claim every alike in result {
    alike.others + 1 == divergences.count(each => are_alike(each, alike.first, first, second))
  }

  claim every later, b in result {
    every a in result[..later] { not are_alike(a.first, b.first, first, second) }
  }

  likenesses = find_likenesses(divergences, first, second)
  var gathered = Map<Likeness, Alike>()
  for nth, likeness in likenesses {
    invariant every done in 0..nth { gathered.has(likenesses[done]) }
    invariant every key, alike in gathered {
      alike.others + 1 == likenesses[..nth].count_of(key)
        and any done in 0..nth { likenesses[done] == key and divergences[done] == alike.first }
    }

    if edit gathered.get(likeness) is some(alike) {
      alike.others += 1
    } else {
      gathered[likeness] = Alike { first: divergences[nth], others: 0 }
    }
  }

  gathered.values()
}

fn find_likenesses(divergences: [Divergence], first: [Event], second: [Event]) -> List<Likeness> {
  claim result.size == divergences.size and every a in 0..result.size {
    every b in 0..result.size {
      (result[a] == result[b]) == are_alike(divergences[a], divergences[b], first, second)
    }
  }

  var is_in_first = List.filled(first.size, false), is_in_second = List.filled(second.size, false)
  for nth, divergence in divergences {
    invariant every done in divergences[..nth] { has_marks(done, is_in_first, is_in_second) }

    match divergence {
      :missing(at) => is_in_first[at] = true
      :extra(at) => is_in_second[at] = true
      :reversed(before, after) => {
        is_in_first[before.first] = true
        is_in_first[after.first] = true
      }
    }
  }

  in_first = number_events(first, is_in_first)
  in_second = number_events(second, is_in_second)
  divergences.map(divergence => match divergence {
    :missing(at) => Likeness.missing(in_first[at])
    :extra(at) => :extra(in_second[at])
    :reversed(before, after) => :reversed(in_first[before.first], in_first[after.first])
  })
}

// Gives the marked events equal numbers if they're equal. It's done once, since an event with many
// resources is slow to compare, and may be in many divergences.
fn number_events(log: [Event], is_marked: [Bool]) -> List<Size> {
  proved require is_marked.size == log.size
  claim are_numbers(result, log, is_marked)

  var numbers = List<Size>(), first_seen = Map<read Event, Size>()
  for at, event in log {
    invariant every key, seen in first_seen { seen < at and log[seen] == key }
    invariant numbers.size == at and every done in 0..at {
      if is_marked[done] { first_seen.get(log[done]) == numbers[done] }
    }

    numbers.push(if is_marked[at] { first_seen.get_or_insert(event, at) } else { at })
  }

  numbers
}

spec fn has_marks(divergence: Divergence, in_first: [Bool], in_second: [Bool]) -> Bool {
  match divergence {
    :missing(at) => in_first.get(at) == true
    :extra(at) => in_second.get(at) == true
    :reversed(a, b) => in_first.get(a.first) == true and in_first.get(b.first) == true
  }
}

spec fn are_numbers(numbers: [Size], log: [Event], is_marked: [Bool]) -> Bool {
  numbers.size == log.size and is_marked.size == log.size and every a in 0..log.size {
    every b in 0..log.size {
      if is_marked[a] and is_marked[b] { (numbers[a] == numbers[b]) == (log[a] == log[b]) }
    }
  }
}

spec fn are_alike(one: Divergence, other: Divergence, first: [Event], second: [Event]) -> Bool {
  match (one, other) {
    (:missing(a), :missing(b)) => are_equal(a, b, first)
    (:extra(a), :extra(b)) => are_equal(a, b, second)
    (:reversed(a, b), :reversed(c, d)) => {
      are_equal(a.first, c.first, first) and are_equal(b.first, d.first, first)
    }
    else => false
  }
}

spec fn are_equal(a: Size, b: Size, log: [Event]) -> Bool {
  a < log.size and b < log.size and log[a] == log[b]
}
