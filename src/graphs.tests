test "an edge is listed at both of its nodes, however often it's added" {
  var graph = Graph([0, 0, 0])
  for (one, other) in [(0, 1), (0, 2), (0, 1), (1, 0), (2, 0)] { graph.join(one, other, 7) }
  expect graph.edges.map(list => list.map(edge => Int(edge.to))) == [[1, 2], [0], [0]]
}
