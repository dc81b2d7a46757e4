// Finds the knots that nothing explains. A knot is a set of nodes that all lead to each other.

part proofs/knots

import graph { Graph }
import ./reach {
  are_first_sources, are_nodes, first_sources, leads_through, leads_to, leads_to_itself,
}

// Flags more of `nodes`, until a flagged one leads to each. What's added is the first node of each
// knot that has no flag, and that no other of the nodes leads to. `sources` is what `first_sources`
// returns for `nodes`.
//
// The first of such a knot is a leader, which means that no node that's listed before it leads to
// it. It differs from the other leaders in that no later leader does either, nor a flagged node.
pub fn flag_knots(graph: Graph, nodes: [Int], sources: [Size?], edit is_flagged: [Bool]) {
  proved require are_nodes(graph, nodes) and are_first_sources(sources, graph, nodes, nodes.size)
  proved require is_flagged.size == nodes.size
  claim every at in 0..nodes.size {
    if (old is_flagged)[at] { is_flagged[at] }
  }

  claim every at in 0..nodes.size { is_covered(at, graph, nodes, is_flagged) }
  claim every at in 0..nodes.size {
    if is_flagged[at] and not (old is_flagged)[at] { stands_for_knot(at, graph, nodes, is_flagged) }
  }

  candidates = list_candidates(nodes, sources, is_flagged)
  winners = first_sources(graph, candidates.map(at => nodes[at]))
  for nth, at in candidates {
    invariant every each in 0..nodes.size {
      is_flagged[each] == ((old is_flagged)[each] or wins(each, nodes, candidates[..nth], winners))
    }

    if winners[nodes[at]] == some(nth) { is_flagged[at] = true }
  }

  spec search = Search {
    graph,
    nodes,
    sources,
    was_flagged: old is_flagged,
    candidates,
    winners,
    is_flagged,
  }

  prove search.is_done()

  // Two searches are enough, since a leader leads to each node, and a winner leads to that leader.
  prove every at in 0..nodes.size { is_covered(at, graph, nodes, is_flagged) }

  prove every at in 0..nodes.size {
    if is_flagged[at] and not (old is_flagged)[at] { stands_for_knot(at, graph, nodes, is_flagged) }
  } by {
    flags_only_knots(search, at)
  }
}

// Returns the indexes of the flagged nodes, and then those of the other leaders from last to first.
fn list_candidates(nodes: [Int], sources: [Size?], is_flagged: [Bool]) -> List<Size> {
  proved require is_flagged.size == nodes.size and every node in nodes { 0 <= node < sources.size }
  claim are_candidates(result, nodes, sources, is_flagged)

  var candidates = List<Size>()
  for at in 0..nodes.size {
    if is_flagged[at] { candidates.push(at) }
  }

  for at, node in reverse nodes {
    invariant every each in candidates {
      each < nodes.size and (is_flagged[each] or (each >= at and is_leader(each, nodes, sources)))
    }

    invariant every each in 0..nodes.size {
      if is_flagged[each] or (each >= at and is_leader(each, nodes, sources)) {
        candidates.has(each)
      }
    }

    if not is_flagged[at] and sources[node] == some(at) { candidates.push(at) }
  }

  candidates
}

// A flagged node leads to this one.
pub spec fn is_covered(at: Int, graph: Graph, nodes: [Int], is_flagged: [Bool]) -> Bool {
  0 <= at < nodes.size
    and is_flagged.size == nodes.size
    and any root in 0..nodes.size { is_flagged[root] and leads_to(graph, nodes[root], nodes[at]) }
}

// Any other node that leads to this one is in its knot, is listed after it, and has no flag.
pub spec fn stands_for_knot(at: Int, graph: Graph, nodes: [Int], is_flagged: [Bool]) -> Bool {
  0 <= at < nodes.size and is_flagged.size == nodes.size and every other in 0..nodes.size {
    if other != at and leads_to(graph, nodes[other], nodes[at]) {
      leads_to(graph, nodes[at], nodes[other]) and at < other and not is_flagged[other]
    }
  }
}
