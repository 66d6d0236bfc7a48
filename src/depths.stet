// Counts the edges from one node to each of the others. A pairing keeps those counts.
import ./graphs { Graph }

// Returns the fewest edges that lead from `start` to each node, or -1 if none do.
fn depths_from(graph: Graph, start: Size) -> List<Int> {
  var depths = List.filled(graph.colors.size, -1), queue: List<Size> = [start], done: Size = 0
  depths[start] = 0
  while done < queue.size {
    from = queue[done]
    for edge in graph.edges[from] {
      if depths[edge.to] >= 0 { continue }
      depths[edge.to] = depths[from] + 1
      queue.push(edge.to)
    }

    done += 1
  }

  depths
}

// Whether two nodes have as many others at each depth. If not, they can't be partners.
pub fn are_alike(left: Graph, node: Size, right: Graph, twin: Size) -> Bool {
  depths_from(left, node).sorted() == depths_from(right, twin).sorted()
}
