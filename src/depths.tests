// Two rails of six nodes with rungs between them, whose ends are joined to make a band.
fn band(is_twisted: Bool) -> Graph {
  var graph = Graph(List.filled(12, 0))
  for node in 0..12 {
    graph.join(node, (node + 6) % 12, 0)
    graph.join(node, if is_twisted { (node + 1) % 12 } else { node / 6 * 6 + (node + 1) % 6 }, 0)
  }

  graph
}

test "a depth is the fewest edges to a node" {
  expect depths_from(band(false), 0) == [0, 1, 2, 3, 2, 1, 1, 2, 3, 4, 3, 2]
  expect depths_from(Graph([0, 0]), 1) == [-1, 0]
}

test "depths tell a twisted band from a plain one" {
  twin = each(0..12)
  expect are_alike(band(true), 0, band(true), twin)
  expect not are_alike(band(false), 0, band(true), twin)
}
