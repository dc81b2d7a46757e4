// The lemmas behind reordering.stet's claims, and the terms that only they and its helpers use.

part of reordering

spec fn is_distinct(order: [Size], size: Int) -> Bool {
  every later, at in order {
    at < size and every nth in 0..later { order[nth] != at }
  }
}

proof fn has_no_repeats(order: [Size], size: Int) {
  require has_each_once(order, size)
  claim is_distinct(order, size)
}

// To keep the direct dependencies in order is to keep every conflict in order.
proof fn conflicts_follow(order: [Size], dependencies: Dependencies, log: [Event]) {
  require are_dependencies(dependencies, log) and has_each_once(order, log.size)
  require follows(order, dependencies)
  claim swaps_no_conflict(order, log)

  has_no_repeats(order, log.size)
  conflicts_come_sooner(order, dependencies, log, order.size)
}

proof fn conflicts_come_sooner(order: [Size], dependencies: Dependencies, log: [Event], end: Int) {
  require are_dependencies(dependencies, log)
    and follows(order, dependencies)
    and 0 <= end <= order.size
  claim every nth in 0..end {
    every earlier in 0..order[nth] {
      if conflict(log[earlier], log[order[nth]]) {
        any sooner in 0..nth { order[sooner] == earlier }
      }
    }
  }

  if end > 0 { conflicts_come_sooner(order, dependencies, log, end - 1) }
}

// If the logs match, the first log's next event is always ready, so it's the one that's taken.
proof fn match_is_restored(
  order: [Size],
  dependencies: Dependencies,
  pairing: Pairing,
  first: [Event],
  second: [Event],
) {
  require is_pairing(pairing, first, second) and is_match(pairing, first)
  require are_dependencies(dependencies, second) and has_each_once(order, second.size)
  require takes_soonest(order, dependencies, pairing.in_first)
  claim order.size == first.size
  claim every nth, at in order { at < second.size and second[at] == first[nth] }
  claim every nth, at in order { (pairing.in_first[at] else -1) == nth }

  restored_up_to(order.size, order, dependencies, pairing, first, second)
}

proof fn restored_up_to(
  end: Int,
  order: [Size],
  dependencies: Dependencies,
  pairing: Pairing,
  first: [Event],
  second: [Event],
) {
  require is_pairing(pairing, first, second) and is_match(pairing, first)
  require are_dependencies(dependencies, second) and has_each_once(order, second.size)
  require takes_soonest(order, dependencies, pairing.in_first) and 0 <= end <= order.size
  claim end <= first.size
  claim every nth in 0..end { (pairing.in_first[order[nth]] else -1) == nth }

  if end == 0 { return }
  last = end - 1
  restored_up_to(last, order, dependencies, pairing, first, second)

  // No event is placed twice, so this one isn't among the first log's earlier ones.
  taken = pairing.in_first[order[last]] else 0
  if taken < last { prove order[taken] == order[last] }

  next = pairing.in_second[last] else 0
  prove every needed in 0..second.size {
    if dependencies.needs(next, needed) { order[..last].has(needed) }
  } by {
    there = pairing.in_first[needed] else 0
    prove order[there] == needed
  }
}

// Each dependency is in `turned`, the other way round.
spec fn are_turned(turned: Dependencies, dependencies: Dependencies) -> Bool {
  last = dependencies.size - 1
  turned.size == dependencies.size and every at in 0..dependencies.size {
    every needed in 0..dependencies.size {
      if dependencies.needs(at, needed) { turned.needs(last - needed, last - at) }
    }
  }
}

// Each link of the nodes before `end` is in `other`, the other way round.
spec fn are_opposites(links: [List<Size>], end: Int, other: [List<Size>], size: Size) -> Bool {
  links.size == other.size and end <= links.size and every node: Size {
    if node < end {
      every needed in links[node] { has_opposite(other, node, needed, size) }
    }
  }
}

spec fn has_opposite(links: [List<Size>], node: Size, needed: Size, size: Size) -> Bool {
  size <= links.size
    and needed < links.size
    and links[opposite(needed, size)].has(opposite(node, size))
}

proof fn opposites_are_turned(turned: Dependencies, dependencies: Dependencies) {
  spec size = dependencies.size

  require dependencies.look_back() and turned.size == size
  require are_opposites(turned.direct, turned.direct.size, dependencies.direct, size)
  require are_opposites(dependencies.direct, turned.direct.size, turned.direct, size)

  claim turned.look_back() and are_turned(turned, dependencies)
}

proof fn own_has_each_once(order: [Size]) {
  require every nth, at in order { at == nth }
  decreases order.size
  claim has_each_once(order, order.size)

  if not order.is_empty() { own_has_each_once(order[..order.size - 1]) }
}

spec fn is_mirror(order: [Size], image: [Size], size: Int) -> Bool {
  order.size == image.size
    and every nth, at in order { at == size - 1 - image[image.size - 1 - nth] }
}

proof fn mirror_has_each_once(order: [Size], image: [Size], size: Size) {
  require is_mirror(order, image, size) and has_each_once(image, size)
  claim has_each_once(order, size)

  prove every at: Size { order.count_of(at) == Int(at < size) } by {
    if at < size { mirror_keeps_count(order, image, size, at) }
  }
}

proof fn mirror_keeps_count(order: [Size], image: [Size], size: Size, at: Size) {
  require is_mirror(order, image, size) and at < size
  decreases order.size
  claim order.count_of(at) == image.count_of(size - 1 - at)

  if not order.is_empty() {
    mirror_keeps_count(order[..order.size - 1], image[1..], size, at)
  }
}

proof fn mirror_follows(
  order: [Size],
  image: [Size],
  dependencies: Dependencies,
  turned: Dependencies,
) {
  require is_mirror(order, image, dependencies.size) and are_turned(turned, dependencies)
  require has_each_once(order, dependencies.size) and follows(image, turned)
  claim follows(order, dependencies)

  last = order.size - 1
  prove every nth, at in order {
    every needed in 0..dependencies.size {
      if dependencies.needs(at, needed) {
        any sooner in 0..nth { order[sooner] == needed }
      }
    }
  } by {
    found = order.find(needed) else 0
    prove every before in 0..last - found {
      if image[before] == dependencies.size - 1 - at { found < nth }
    }
  }
}

// Each paired event's place is its position in the guide, and an extra one has none.
spec fn are_places_in(places: [Size?], guide: [Size], in_first: [Size?]) -> Bool {
  places.size == in_first.size and every nth, at in guide {
    at < places.size and (places[at] else -1) == if in_first[at] is none { -1 } else { nth }
  }
}

// Each paired event in the order comes after all that the guide has before it.
spec fn keeps_to(order: [Size], guide: [Size], in_first: [Size?]) -> Bool {
  every nth, at in order {
    at < in_first.size and every place in 0..guide.size {
      if guide[place] == at and in_first[at] is not none {
        every earlier in 0..place {
          any sooner in 0..nth { order[sooner] == guide[earlier] }
        }
      }
    }
  }
}

// The guide keeps every dependency, so nothing holds up the paired event that it has next.
proof fn guide_is_followed(
  order: [Size],
  guide: [Size],
  dependencies: Dependencies,
  in_guide: [Size?],
  in_first: [Size?],
) {
  require has_each_once(order, in_first.size) and has_each_once(guide, in_first.size)
  require are_places_in(in_guide, guide, in_first) and follows(guide, dependencies)
  require takes_soonest(order, dependencies, in_guide)
  claim out_of_place(order.map(at => in_first[at])) == out_of_place(guide.map(at => in_first[at]))

  prove every nth, at in order {
    every place in 0..guide.size {
      if guide[place] == at and in_first[at] is not none {
        every earlier in 0..place {
          any sooner in 0..nth { order[sooner] == guide[earlier] }
        }
      }
    }
  } by {
    none_is_passed(nth, place, order, guide, dependencies, in_guide, in_first)
  }

  has_no_repeats(order, in_first.size)
  as_many_are_struck(order, order.size, guide, guide.size, in_first, none)
}

proof fn none_is_passed(
  nth: Int,
  end: Int,
  order: [Size],
  guide: [Size],
  dependencies: Dependencies,
  in_guide: [Size?],
  in_first: [Size?],
) {
  require are_places_in(in_guide, guide, in_first) and follows(guide, dependencies)
  require takes_soonest(order, dependencies, in_guide)
  require 0 <= nth < order.size and 0 <= end <= guide.size and end <= (in_guide[order[nth]] else -1)
  decreases end
  claim every earlier in 0..end {
    any sooner in 0..nth { order[sooner] == guide[earlier] }
  }

  if end == 0 { return }
  none_is_passed(nth, end - 1, order, guide, dependencies, in_guide, in_first)

  // Its dependencies are placed, so if it weren't, it would have been taken instead.
  prove not is_ready(guide[end - 1], order[..nth], dependencies)
}

// Every paired event before `end` in one order is before `other_end` in the other.
spec fn is_covered(
  order: [Size],
  end: Int,
  other: [Size],
  other_end: Int,
  in_first: [Size?],
) -> Bool {
  0 <= end <= order.size and other_end <= other.size and every nth in 0..end {
    order[nth] < in_first.size
      and (in_first[order[nth]] is none or any there in 0..other_end { other[there] == order[nth] })
  }
}

// Once the extra events at their ends are skipped, both orders end with the same event.
proof fn as_many_are_struck(
  order: [Size],
  end: Int,
  guide: [Size],
  guide_end: Int,
  in_first: [Size?],
  next: Size?,
) {
  require is_distinct(order, in_first.size) and is_distinct(guide, in_first.size)
  require keeps_to(order, guide, in_first)
  require is_covered(order, end, guide, guide_end, in_first)
    and is_covered(guide, guide_end, order, end, in_first)
  decreases end + guide_end
  claim fewest_struck(order.map(at => in_first[at])[..end], next)
    == fewest_struck(guide.map(at => in_first[at])[..guide_end], next)

  if end > 0 and in_first[order[end - 1]] is none {
    as_many_are_struck(order, end - 1, guide, guide_end, in_first, next)
  } else if guide_end > 0 and in_first[guide[guide_end - 1]] is none {
    as_many_are_struck(order, end, guide, guide_end - 1, in_first, next)
  } else if end > 0 {
    as_many_are_struck(order, end - 1, guide, guide_end - 1, in_first, next)
    as_many_are_struck(order, end - 1, guide, guide_end - 1, in_first, in_first[order[end - 1]])
  }
}
