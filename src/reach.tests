fn first_sources_of(size: Size, edges: [(Int, Int)], sources: [Int]) -> List<Size?> {
  first_sources(Graph.from_edges(size, edges) else panic("the edges join its nodes"), sources)
}

test "a node goes to the first source that leads to it, even if a later one is nearer" {
  expect first_sources_of(5, [(0, 1), (1, 2), (3, 2), (4, 3)], [0, 3, 1])
    == [some(0), some(0), some(0), some(1), none]
}

test "a source that's listed twice, or is on a cycle, goes to the first that leads to it" {
  expect first_sources_of(3, [(0, 1), (1, 0)], [2, 2, 1, 0]) == [some(2), some(2), some(0)]
}
