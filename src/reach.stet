// Says which of a graph's nodes lead to which. It all rests on `mark_reached`, which unlike the
// graph package's other searches has claims that say exactly what it finds.

part proofs/reach

import graph { Graph }

// Returns, for each node, the index of the first of `sources` that leads to it. Each node and edge
// is visited once, since a search stops at what an earlier one has marked.
pub fn first_sources(graph: Graph, sources: [Int]) -> List<Size?> {
  proved require are_nodes(graph, sources)
  claim are_first_sources(result, graph, sources, sources.size)

  var found = List<Size?>.filled(graph.node_count, none)
  var is_marked = List.filled(graph.node_count, false)
  for nth, source in sources {
    // What's marked is all that the sources so far lead to.
    invariant is_closed(graph, is_marked) and are_first_sources(found, graph, sources, nth)
    invariant every node in 0..graph.node_count { is_marked[node] == (found[node] is not none) }

    if is_marked[source] {
      prove every node in 0..graph.node_count {
        if leads_to(graph, source, node) { is_marked[node] }
      } by {
        stays_marked(graph, is_marked, source, node)
      }

      continue
    }

    spec before = found
    reached = mark_from(graph, source, edit is_marked)
    for done, node in reached {
      invariant every each in 0..found.size {
        found[each]
          == if any at in 0..done { Int(reached[at]) == each } { some(nth) } else { before[each] }
      }

      found[node] = nth
    }
  }

  found
}

// Marks all that `source` leads to, and returns those that weren't marked already.
fn mark_from(graph: Graph, source: Int, edit is_marked: [Bool]) -> List<u32> {
  proved require 0 <= source < graph.node_count and is_closed(graph, is_marked)
  claim is_closed(graph, is_marked)
  claim every node in result {
    Int(node) < graph.node_count and not (old is_marked)[node] and leads_to(graph, source, node)
  }

  claim every node in 0..graph.node_count {
    is_marked[node] == ((old is_marked)[node] or any each in result { Int(each) == node })
  }

  claim every node in 0..graph.node_count {
    if leads_to(graph, source, node) { is_marked[node] }
  }

  // allow(slow-guard): It checks a list of one node.
  reached = graph.mark_reached(edit is_marked, [source], (_, _) => true)
  proof search_is_reached(graph, source, reached, reached.size)
  prove every node in 0..graph.node_count {
    if leads_to(graph, source, node) { is_marked[node] }
  } by {
    stays_marked(graph, is_marked, source, node)
  }

  reached
}

// Whether a path of any length, even 0, goes from one node to the other.
pub spec fn leads_to(graph: Graph, from: Int, to: Int) -> Bool {
  opaque
  any steps: Steps { is_within(graph, from, to, steps.count) }
}

// A proof's numbers have no limit, so this can be any number of steps.
pub spec data Steps { count: Int }

pub spec fn is_within(graph: Graph, from: Int, to: Int, count: Int) -> Bool {
  decreases count

  from == to
    or (count > 0 and any last in 0..graph.node_count {
      is_edge(graph, last, to) and is_within(graph, from, last, count - 1)
    })
}

pub spec fn is_edge(graph: Graph, from: Int, to: Int) -> Bool {
  0 <= to < graph.node_count and graph.has_edge(from, u32(to))
}

pub spec fn are_nodes(graph: Graph, nodes: [Int]) -> Bool {
  every node in nodes { 0 <= node < graph.node_count }
}

// For each node, `found` has the first of the sources before `end` that leads to it, if any does.
pub spec fn are_first_sources(found: [Size?], graph: Graph, sources: [Int], end: Int) -> Bool {
  found.size == graph.node_count and end <= sources.size and every node in 0..found.size {
    (if found[node] is some(nth) { nth < end and leads_to(graph, sources[nth], node) })
      and every other in 0..end {
        if leads_to(graph, sources[other], node) { found[node] is some(nth) and nth <= other }
      }
  }
}
