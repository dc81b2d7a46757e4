// Says which of a graph's nodes lead to which. It all rests on `mark_reached`, which unlike the
// graph package's other searches has claims that say exactly what it finds.

import graph { Graph }

// Returns, for each node, the index of the first of `sources` that leads to it. Each node and edge
// is visited once, since a search stops at what an earlier one has marked.
pub fn first_sources(graph: Graph, sources: [Int]) -> List<Size?> {
  proved require are_nodes(graph, sources)
  claim are_first_sources(result, graph, sources, sources.size)

  var found = List<Size?>.filled(graph.node_count, none)
  var is_marked = List.filled(graph.node_count, false)
  for nth, source in sources {
    // What's marked is all that the sources so far lead to.
    invariant is_closed(graph, is_marked) and are_first_sources(found, graph, sources, nth)
    invariant every node in 0..graph.node_count { is_marked[node] == (found[node] is not none) }

    if is_marked[source] {
      prove every node in 0..graph.node_count {
        if leads_to(graph, source, node) { is_marked[node] }
      } by {
        stays_marked(graph, is_marked, source, node)
      }

      continue
    }

    spec before = found
    reached = mark_from(graph, source, edit is_marked)
    for done, node in reached {
      invariant every each in 0..found.size {
        found[each]
          == if any at in 0..done { Int(reached[at]) == each } { some(nth) } else { before[each] }
      }

      found[node] = nth
    }
  }

  found
}

// Marks all that `source` leads to, and returns those that weren't marked already.
fn mark_from(graph: Graph, source: Int, edit is_marked: [Bool]) -> List<u32> {
  proved require 0 <= source < graph.node_count and is_closed(graph, is_marked)
  claim is_closed(graph, is_marked)
  claim every node in result {
    Int(node) < graph.node_count and not (old is_marked)[node] and leads_to(graph, source, node)
  }

  claim every node in 0..graph.node_count {
    is_marked[node] == ((old is_marked)[node] or any each in result { Int(each) == node })
  }

  claim every node in 0..graph.node_count {
    if leads_to(graph, source, node) { is_marked[node] }
  }

  // allow(slow-guard): It checks a list of one node.
  reached = graph.mark_reached(edit is_marked, [source], (_, _) => true)
  proof search_is_reached(graph, source, reached, reached.size)
  prove every node in 0..graph.node_count {
    if leads_to(graph, source, node) { is_marked[node] }
  } by {
    stays_marked(graph, is_marked, source, node)
  }

  reached
}

// Whether a path of any length, even 0, goes from one node to the other.
pub spec fn leads_to(graph: Graph, from: Int, to: Int) -> Bool {
  opaque
  any steps: Steps { is_within(graph, from, to, steps.count) }
}

// A proof's numbers have no limit, so this can be any number of steps.
pub spec data Steps { count: Int }

pub spec fn is_within(graph: Graph, from: Int, to: Int, count: Int) -> Bool {
  decreases count

  from == to
    or (count > 0 and any last in 0..graph.node_count {
      is_edge(graph, last, to) and is_within(graph, from, last, count - 1)
    })
}

pub spec fn is_edge(graph: Graph, from: Int, to: Int) -> Bool {
  0 <= to < graph.node_count and graph.has_edge(from, u32(to))
}

pub spec fn are_nodes(graph: Graph, nodes: [Int]) -> Bool {
  every node in nodes { 0 <= node < graph.node_count }
}

// For each node, `found` has the first of the sources before `end` that leads to it, if any does.
pub spec fn are_first_sources(found: [Size?], graph: Graph, sources: [Int], end: Int) -> Bool {
  found.size == graph.node_count and end <= sources.size and every node in 0..found.size {
    (if found[node] is some(nth) { nth < end and leads_to(graph, sources[nth], node) })
      and every other in 0..end {
        if leads_to(graph, sources[other], node) { found[node] is some(nth) and nth <= other }
      }
  }
}

// No edge leads from a marked node to an unmarked one.
spec fn is_closed(graph: Graph, is_marked: [Bool]) -> Bool {
  is_marked.size == graph.node_count and every from in 0..is_marked.size {
    every to in 0..is_marked.size {
      if is_marked[from] and is_edge(graph, from, to) { is_marked[to] }
    }
  }
}

proof fn has_steps(graph: Graph, from: Int, to: Int, steps: Steps) {
  require is_within(graph, from, to, steps.count)
  claim leads_to(graph, from, to)
}

pub proof fn leads_to_itself(graph: Graph, node: Int) { claim leads_to(graph, node, node) }

pub proof fn leads_on(graph: Graph, from: Int, last: Int, to: Int) {
  require leads_to(graph, from, last) and is_edge(graph, last, to)
  claim leads_to(graph, from, to)

  prove every steps: Steps {
    if is_within(graph, from, last, steps.count) { leads_to(graph, from, to) }
  } by {
    prove is_within(graph, from, last, max(steps.count, 0))
    has_steps(graph, from, to, Steps { count: max(steps.count, 0) + 1 })
  }
}

pub proof fn leads_through(graph: Graph, from: Int, middle: Int, to: Int) {
  require leads_to(graph, from, middle) and leads_to(graph, middle, to)
  claim leads_to(graph, from, to)

  prove every steps: Steps {
    if is_within(graph, middle, to, steps.count) { leads_to(graph, from, to) }
  } by {
    leads_through_within(graph, from, middle, to, steps.count)
  }
}

proof fn leads_through_within(graph: Graph, from: Int, middle: Int, to: Int, count: Int) {
  require leads_to(graph, from, middle) and is_within(graph, middle, to, count)
  decreases count
  claim leads_to(graph, from, to)

  if middle == to { return }
  prove every last in 0..graph.node_count {
    if is_edge(graph, last, to) and is_within(graph, middle, last, count - 1) {
      leads_to(graph, from, to)
    }
  } by {
    leads_through_within(graph, from, middle, last, count - 1)
    leads_on(graph, from, last, to)
  }
}

proof fn stays_marked(graph: Graph, is_marked: [Bool], from: Int, to: Int) {
  require is_closed(graph, is_marked) and 0 <= from < graph.node_count and is_marked[from]
  require 0 <= to < graph.node_count and leads_to(graph, from, to)
  claim is_marked[to]

  prove every steps: Steps {
    if is_within(graph, from, to, steps.count) { is_marked[to] }
  } by {
    stays_marked_within(graph, is_marked, from, to, steps.count)
  }
}

proof fn stays_marked_within(graph: Graph, is_marked: [Bool], from: Int, to: Int, count: Int) {
  require is_closed(graph, is_marked) and 0 <= from < graph.node_count and is_marked[from]
  require 0 <= to < graph.node_count and is_within(graph, from, to, count)
  decreases count
  claim is_marked[to]

  if from == to { return }
  prove every last in 0..graph.node_count {
    if is_within(graph, from, last, count - 1) { is_marked[last] }
  } by {
    stays_marked_within(graph, is_marked, from, last, count - 1)
  }
}

// A search only lists a node after one that has an edge to it.
proof fn search_is_reached(graph: Graph, source: Int, nodes: [u32], end: Int) {
  require 0 <= end <= nodes.size and every nth, node in nodes {
    Int(node) < graph.node_count
      and (Int(node) == source or graph.has_predecessor_in(node, nodes, nth))
  }

  claim every nth in 0..end { leads_to(graph, source, nodes[nth]) }

  if end == 0 { return }
  search_is_reached(graph, source, nodes, end - 1)
  prove every nth in 0..end - 1 {
    if graph.has_edge(nodes[nth], nodes[end - 1]) { leads_to(graph, source, nodes[end - 1]) }
  } by {
    leads_on(graph, source, nodes[nth], nodes[end - 1])
  }
}
