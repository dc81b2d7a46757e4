// Puts both logs' dependencies in one graph, and follows it to find what divergences affect.
//
// Paired events share a node. So a difference in one log can explain one in the other, as when a
// missing write changes what a read sees, and an extra event follows that read.

part proofs/merged

import graph { Graph }
import ./dependencies { Dependencies, are_dependencies }
import ./divergences { Divergence }
import ./events { Event, conflict }
import ./proofs/agreement {
  agrees, are_merged, conflicts_are_paths, graph_agrees, has_edges_for, is_conflict,
  stands_for_conflicts,
}
import ./proofs/influence { Logs }
import ./reach { are_first_sources, first_sources, is_edge, leads_on }

// One log's direct dependencies, and the graph's node for each of its events and groups.
pub type Run { pub readonly dependencies: read Dependencies, pub readonly nodes: List<Size> }

pub type Merged { pub readonly first: Run, pub readonly second: Run, pub readonly graph: Graph }

// What a list of divergences affects.
pub data Effects {
  // The node of each divergence.
  nodes: List<Int>,

  // For each node of the graph, the index of the first divergence that affects it.
  sources: List<Size?>,

  // For each event, whether it has a common past: no divergence affects anything it depends on.
  common_in_first: List<Bool>,
  common_in_second: List<Bool>,
}

pub fn merge(
  first_dependencies: Dependencies,
  second_dependencies: Dependencies,
  in_first: [Size?],
  logs: ProofOnly<Logs>,
) -> Merged {
  proved require are_about(logs, first_dependencies, second_dependencies, in_first)
  claim result.agrees_with(logs)

  // The graph has both logs' events, then the first log's groups, and then the second's.
  first_size = first_dependencies.size
  first_count = first_dependencies.direct.size
  first = Run {
    dependencies: first_dependencies,
    nodes: List.filled_by(first_count, at => if at < first_size { at } else { in_first.size + at }),
  }

  second = Run {
    dependencies: second_dependencies,
    nodes: List.filled_by(second_dependencies.direct.size, at => {
      if at < in_first.size { in_first[at] else first_size + at } else { first_count + at }
    }),
  }

  both = Graph.from_edges(first_count + second.nodes.size, first.edges() + second.edges())
    else panic("the logs have more than 2^30 events or dependencies")

  proof runs_agree(both, first, second, logs)
  Merged { first, second, graph: both }
}

// An edge leads from a node to one that depends on it.
fn Run.edges(self) -> List<(Int, Int)> {
  proved require @nodes.size == @dependencies.direct.size and every direct in @dependencies.direct {
    every earlier in direct { earlier < @nodes.size }
  }

  claim every edge in result { @has_edge(edge) }
  claim @has_edges_in(result, @nodes.size)

  var edges = List<(Int, Int)>()
  for at, direct in @dependencies.direct {
    for earlier in direct { edges.push((@nodes[earlier], @nodes[at])) }
  }

  edges
}

// The two events of a reversal lead to each other, so either can stand for it.
pub fn Merged.node_of(self, divergence: Divergence) -> Int {
  match divergence {
    :missing(at) => @first.nodes[at]
    :extra(at) => @second.nodes[at]
    :reversed(before, _) => @first.nodes[before.first]
  }
}

pub fn Merged.find_effects(self, divergences: [Divergence], logs: ProofOnly<Logs>) -> Effects {
  proved require @agrees_with(logs) and logs.is_summed_up_by(divergences)
  claim result.nodes.size == divergences.size
    and every at, each in divergences { result.nodes[at] == @node_at(logs.place_of(each)) }
  claim are_first_sources(result.sources, @graph, result.nodes, result.nodes.size)
  claim result.common_in_first.size == logs.first.size and every at in 0..logs.first.size {
    result.common_in_first[at] == logs.follows_no_difference(at)
      and (result.sources[@first.nodes[at]] is not none) == logs.is_affected(at)
  }

  claim result.common_in_second.size == logs.second.size and every at in 0..logs.second.size {
    result.common_in_second[at] == logs.follows_no_difference(logs.first.size + at)
      and (result.sources[@second.nodes[at]] is not none) == logs.is_affected(logs.first.size + at)
  }

  nodes = divergences.map(each => @node_of(each))
  sources = first_sources(@graph, nodes)
  common_in_first = @first.common_pasts(sources)
  common_in_second = @second.common_pasts(sources)
  proof pasts_agree(self, divergences, nodes, sources, common_in_first, common_in_second, logs)
  Effects { nodes, sources, common_in_first, common_in_second }
}

// Returns, for each event, whether no divergence affects anything that it depends on. `sources`
// has, for each node, the first divergence that does.
fn Run.common_pasts(self, sources: [Size?]) -> List<Bool> {
  claim @has_common_pasts(result, sources)

  @dependencies.direct[..@dependencies.size].map(
    direct => direct.all(earlier => sources[@nodes[earlier]] is none)
  )
}

pub spec fn Merged.agrees_with(self, logs: Logs) -> Bool {
  are_dependencies(@first.dependencies, logs.first)
    and are_dependencies(@second.dependencies, logs.second)
    and @first.has_groups_in(@graph, places_to_nodes(@first, @second))
    and @second.has_groups_in(@graph, places_to_nodes(@first, @second))
    and agrees(@graph, places_to_nodes(@first, @second), logs)
}

pub spec fn Merged.node_at(self, place: Int) -> Int {
  places_to_nodes(@first, @second).get(place) else -1
}

// These are the logs' direct dependencies, and `in_first` has just their pairs.
spec fn are_about(
  logs: Logs,
  first_dependencies: Dependencies,
  second_dependencies: Dependencies,
  in_first: [Size?],
) -> Bool {
  are_dependencies(first_dependencies, logs.first)
    and are_dependencies(second_dependencies, logs.second)
    and in_first.size == logs.second.size
    and (every pair in logs.pairs {
      pair.first < logs.first.size
        and pair.second < in_first.size
        and in_first[pair.second] == some(pair.first)
    })
    and every at in 0..in_first.size {
      if in_first[at] is some(partner) { logs.are_paired(partner, logs.first.size + at) }
    }
}
