// Groups the divergences that are alike, so that a report can give each group one line.

import ./divergences { Divergence }
import ./events { Event }

// A divergence, and how many later ones are like it.
pub data Group { first: Divergence, others: Size }

// A divergence with its events' numbers in place of their positions.
type Likeness = missing(Size) | extra(Size) | reversed(Size, Size)

// Two divergences are alike if they're of the same kind, and have equal events in the same order.
// The groups are in the order of their first divergences.
pub fn group_alike(divergences: [Divergence], first: [Event], second: [Event]) -> List<Group> {
  var is_in_first = List.filled(first.size, false), is_in_second = List.filled(second.size, false)
  for divergence in divergences {
    match divergence {
      :missing(at) => is_in_first[at] = true
      :extra(at) => is_in_second[at] = true
      :reversed(before, after) => {
        is_in_first[before.first] = true
        is_in_first[after.first] = true
      }
    }
  }

  in_first = number_events(first, is_in_first)
  in_second = number_events(second, is_in_second)
  var groups = Map<Likeness, Group>()
  for divergence in divergences {
    likeness: Likeness = match divergence {
      :missing(at) => :missing(in_first[at])
      :extra(at) => :extra(in_second[at])
      :reversed(before, after) => :reversed(in_first[before.first], in_first[after.first])
    }

    if edit groups.get(likeness) is some(group) {
      group.others += 1
    } else {
      groups[likeness] = Group { first: divergence, others: 0 }
    }
  }

  groups.values()
}

// Gives the marked events equal numbers if they're equal. It's done once, since an event with many
// resources is slow to compare, and may be in many divergences.
fn number_events(log: [Event], is_marked: [Bool]) -> List<Size> {
  var numbers = List<Size>(), first_seen = Map<read Event, Size>()
  for at, event in log {
    numbers.push(if is_marked[at] { first_seen.get_or_insert(event, at) } else { at })
  }

  numbers
}
