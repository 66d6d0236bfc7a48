// Counts the edges from one node to each of the others. A pairing keeps those counts.
import ./graphs { Graph, has_edge, is_pairing }
import ./refining

// Whether each node that has a depth, apart from the start, has an edge to a shallower one.
spec fn lead_back(graph: Graph, start: Int, depths: [Int]) -> Bool {
  depths.size == graph.colors.size and depths.get(start) == 0 and every node, depth in depths {
    depth == -1 or node == start or any edge in graph.edges[node] { 0 <= depths[edge.to] < depth }
  }
}

// Whether no edge of a node leads more than one level deeper, or to a node with no depth.
spec fn is_explored(graph: Graph, node: Int, depths: [Int]) -> Bool {
  depths.size == graph.colors.size
    and 0 <= node < depths.size
    and every edge in graph.edges[node] { 0 <= depths[edge.to] <= depths[node] + 1 }
}

spec fn are_depths(graph: Graph, start: Int, depths: [Int]) -> Bool {
  lead_back(graph, start, depths)
    and every node, depth in depths { depth == -1 or is_explored(graph, node, depths) }
}

// Whether `queue` has just the nodes that have a depth, with the shallowest first.
spec fn is_queue_of(queue: [Size], depths: [Int]) -> Bool {
  (every node in queue { node < depths.size and depths[node] >= 0 })
    and (every node, depth in depths { depth == -1 or queue.has(node) })
    and every later in 0..queue.size {
      every at in 0..later { depths[queue[at]] <= depths[queue[later]] }
    }
}

// Returns the fewest edges that lead from `start` to each node, or -1 if none do.
fn depths_from(graph: Graph, start: Size) -> List<Int> {
  claim are_depths(graph, start, result)

  var depths = List.filled(graph.colors.size, -1), queue: List<Size> = [start], done: Size = 0
  depths[start] = 0
  while done < queue.size {
    invariant done <= queue.size and is_queue_of(queue, depths) and lead_back(graph, start, depths)

    // Nodes are explored level by level, so the first depth that a node gets is its least.
    invariant every at in 0..done { is_explored(graph, queue[at], depths) }
    invariant done == queue.size or every node in queue { depths[node] <= depths[queue[done]] + 1 }

    from = queue[done]
    for next, edge in graph.edges[from] {
      invariant done < queue.size and queue[done] == from
      invariant every at in 0..done { is_explored(graph, queue[at], depths) }
      invariant every node in queue { depths[node] <= depths[from] + 1 }
      invariant every at in 0..next { depths[graph.edges[from][at].to] >= 0 }

      if depths[edge.to] >= 0 { continue }
      depths[edge.to] = depths[from] + 1
      queue.push(edge.to)
    }

    done += 1
  }

  depths
}

// Whether two nodes have as many others at each depth. If not, they can't be partners.
pub fn are_alike(left: Graph, node: Size, right: Graph, twin: Size) -> Bool {
  claim every partners: List<Size> {
    if is_pairing(left, right, partners) and partners.get(node) == twin { result }
  }

  (one, other) = (depths_from(left, node), depths_from(right, twin))
  prove every partners: List<Size> {
    if is_pairing(left, right, partners) and partners.get(node) == twin {
      one.sorted() == other.sorted()
    }
  } by {
    pairing_keeps_depths(left, right, partners, node, one, other)
    permutation_sorted(one.sorted(), other.sorted(), (a, b) => a < b)
  }

  one.sorted() == other.sorted()
}

// By induction along the way back to the start.
proof fn partner_is_no_deeper(
  left: Graph,
  right: Graph,
  partners: [Size],
  start: Int,
  one: [Int],
  other: [Int],
  node: Int,
) {
  require is_pairing(left, right, partners),
    are_depths(left, start, one),
    are_depths(right, partners[start], other)
  require 0 <= node < one.size, one[node] >= 0
  decreases one[node]

  claim 0 <= other[partners[node]] <= one[node]

  prove every edge in left.edges[node] {
    if 0 <= one[edge.to] < one[node] { 0 <= other[partners[node]] <= one[node] }
  } by {
    partner_is_no_deeper(left, right, partners, start, one, other, edge.to)
  }
}

proof fn pairing_keeps_depths(
  left: Graph,
  right: Graph,
  partners: [Size],
  start: Int,
  one: [Int],
  other: [Int],
) {
  require is_pairing(left, right, partners),
    are_depths(left, start, one),
    are_depths(right, partners[start], other)

  claim is_permutation(one, other)

  graphs.pairing_reverses(left, right, partners)
  back = graphs.inverse(partners)
  prove every node, partner in partners { one[node] == other[partner] } by {
    if one[node] >= 0 {
      partner_is_no_deeper(left, right, partners, start, one, other, node)
    }

    if other[partner] >= 0 {
      partner_is_no_deeper(right, left, back, partners[start], other, one, partner)
    }
  }

  refining.paired_values_permute(left, right, partners, one, other)
}
