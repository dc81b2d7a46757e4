// Chooses the reordering that's most like the first log, from three that each suit other logs.

part proofs/reordering

import ./dependencies { Dependencies, are_dependencies }
import ./divergences { is_match }
import ./events { Event, conflict }
import ./forward { follows, has_each_once, is_ready, reorder_forward, takes_soonest }
import ./pairing { Pairing, is_pairing }
import ./proofs/influence { Logs }
import ./resemblance {
  count_out_of_place, fewest_struck, none_is_struck, out_of_place, pairs_give_places,
  places_in_first,
}

// Returns the second log's positions in their new order. The dependencies are that log's.
pub fn find_reordering(
  dependencies: Dependencies,
  pairing: Pairing,
  logs: ProofOnly<Logs>,
) -> List<Size> {
  spec places = places_in_first(logs.pairs, logs.second.size)

  proved require are_dependencies(dependencies, logs.second) and logs.is_paired_by(pairing)
  claim terminates
  claim has_each_once(result, logs.second.size) and swaps_no_conflict(result, logs.second)
  claim out_of_place(result.map(at => places[at])) <= out_of_place(places)
  claim if is_match(pairing, logs.first) { result.map(at => logs.second[at]) == logs.first }

  proof pairs_give_places(logs.pairs, pairing, logs.first, logs.second)
  forward = reorder_forward(dependencies, pairing.in_first)
  spec tried = forward
  order = closest_order(forward, dependencies, pairing)
  proof conflicts_follow(order, dependencies, logs.second)
  prove if is_match(pairing, logs.first) { order.map(at => logs.second[at]) == logs.first } by {
    match_is_restored(tried, dependencies, pairing, logs.first, logs.second)
    none_is_struck(tried.map(at => pairing.in_first[at]), none)

    // The forward order has none out of place, so no other is closer.
    prove order == tried
  }

  order
}

// `forward` is the order that `reorder_forward` gives. That suits an event that ran late, but one
// that ran early holds up all that depend on it. Reordering backward does the opposite. If a log
// has both kinds, its own order may be closer than either.
fn closest_order(
  take forward: List<Size>,
  dependencies: Dependencies,
  pairing: Pairing,
) -> List<Size> {
  spec places = pairing.in_first

  proved require places.size == dependencies.size and dependencies.look_back()
  proved require has_each_once(forward, places.size) and follows(forward, dependencies)
  claim terminates
  claim has_each_once(result, places.size) and follows(result, dependencies)
  claim out_of_place(result.map(at => places[at])) <= out_of_place(places)
  claim result == old forward
    or out_of_place(result.map(at => places[at]))
      < out_of_place((old forward).map(at => places[at]))

  in_first = pairing.in_first
  forward_count = count_out_of_place(forward.map(at => in_first[at]))
  own_count = count_out_of_place(in_first)

  // If any order has none out of place, so does `forward`. So it can't be beaten when it has one.
  if forward_count <= min(1, own_count) { return forward }

  backward = reorder_backward(dependencies, pairing)
  backward_count = count_out_of_place(backward.map(at => in_first[at]))
  if forward_count <= min(backward_count, own_count) { return forward }
  if backward_count <= own_count { return with_extras_early(backward, dependencies, in_first) }
  own = List<Size>.filled_by(in_first.size, at => at)
  proof own_has_each_once(own)
  prove own.map(at => places[at]) == places
  with_extras_early(own, dependencies, in_first)
}

// Keeps the paired events in the guide's order, and puts each extra one as early as it can go.
fn with_extras_early(guide: [Size], dependencies: Dependencies, in_first: [Size?]) -> List<Size> {
  proved require in_first.size == dependencies.size and dependencies.look_back()
  proved require has_each_once(guide, in_first.size) and follows(guide, dependencies)
  claim terminates
  claim has_each_once(result, in_first.size) and follows(result, dependencies)
  claim out_of_place(result.map(at => in_first[at])) == out_of_place(guide.map(at => in_first[at]))

  in_guide = places_in_guide(guide, in_first)
  order = reorder_forward(dependencies, in_guide)
  proof guide_is_followed(order, guide, dependencies, in_guide, in_first)
  order
}

fn places_in_guide(guide: [Size], in_first: [Size?]) -> List<Size?> {
  proved require has_each_once(guide, in_first.size)
  claim are_places_in(result, guide, in_first)

  var places = List<Size?>.filled(in_first.size, none)
  for nth, at in guide {
    places[at] = if in_first[at] is none { none } else { nth }
  }

  places
}

// Fills the order from its end, by reordering the mirror image of the logs.
fn reorder_backward(dependencies: Dependencies, pairing: Pairing) -> List<Size> {
  proved require pairing.in_first.size == dependencies.size and dependencies.look_back()
  claim terminates
  claim has_each_once(result, dependencies.size) and follows(result, dependencies)

  first_last = pairing.in_second.size - 1
  places: List<Size?> = pairing.in_first.reversed().map(place => Size(first_last - try place))
  turned = mirrored(dependencies)
  image = reorder_forward(turned, places)
  order = image.reversed().map(at => Size(dependencies.size - 1 - at))
  proof mirror_has_each_once(order, image, dependencies.size)
  proof mirror_follows(order, image, dependencies, turned)
  order
}

// Returns the dependencies of the same log run backward.
fn mirrored(dependencies: Dependencies) -> Dependencies {
  proved require dependencies.look_back()
  claim result.look_back() and are_turned(result, dependencies)

  size = dependencies.size
  var turned = List.filled(dependencies.direct.size, List<Size>())
  for node, direct in dependencies.direct {
    invariant are_opposites(turned, turned.size, dependencies.direct, size)
    invariant are_opposites(dependencies.direct, node, turned, size)

    for nth, needed in direct {
      invariant are_opposites(turned, turned.size, dependencies.direct, size)
      invariant are_opposites(dependencies.direct, node, turned, size)
      invariant every done in direct[..nth] { has_opposite(turned, node, done, size) }

      turned[opposite(needed, size)].push(opposite(node, size))
    }
  }

  image = Dependencies { size, direct: turned }
  proof opposites_are_turned(image, dependencies)
  image
}

// A node's number in the mirror image of a log of this size. A group keeps its own.
fn opposite(node: Size, size: Size) -> Size {
  if node < size { size - 1 - node } else { node }
}

pub spec fn swaps_no_conflict(order: [Size], log: [Event]) -> Bool {
  every later in 0..order.size {
    order[later] < log.size and every nth in 0..later {
      order[nth] < log.size
        and if order[later] < order[nth] { not conflict(log[order[later]], log[order[nth]]) }
    }
  }
}
