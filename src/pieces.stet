// Splits a graph into the connected pieces that are left without the nodes of some colors.
import ./graphs { Graph, has_edge }

// A part of a graph. `nodes` has the number that each of its nodes has in the whole.
pub data Piece { graph: Graph, nodes: List<Size> }

// Whether a piece has its nodes' colors, and just the edges between them.
pub spec fn is_cut_from(piece: Piece, whole: Graph) -> Bool {
  piece.graph.colors.size == piece.nodes.size
    and piece.nodes.all_distinct(node => node)
    and (every at, node in piece.nodes {
      node < whole.colors.size and piece.graph.colors[at] == whole.colors[node]
    })
    and every from in 0..piece.nodes.size {
      every to in 0..piece.nodes.size {
        every kind: Int {
          has_edge(piece.graph.edges, from, to, kind)
            == has_edge(whole.edges, piece.nodes[from], piece.nodes[to], kind)
        }
      }
    }
}

pub spec fn are_adjacent(whole: Graph, from: Int, to: Int) -> Bool {
  0 <= from < whole.edges.size and any edge in whole.edges[from] { edge.to == to }
}

// Whether each node but the first is joined to an earlier one.
pub spec fn is_connected(nodes: [Size], whole: Graph) -> Bool {
  nodes.size > 0 and every at in 1..nodes.size {
    any earlier in 0..at { are_adjacent(whole, nodes[earlier], nodes[at]) }
  }
}

// Whether a piece is connected, and its only edges to the rest lead to the colors that are left
// out.
pub spec fn is_piece(piece: Piece, whole: Graph, without: Set<Int>) -> Bool {
  is_cut_from(piece, whole) and is_connected(piece.nodes, whole) and every node in piece.nodes {
    not without.has(whole.colors[node]) and every edge in whole.edges[node] {
      without.has(whole.colors[edge.to]) or piece.nodes.has(edge.to)
    }
  }
}

pub spec fn are_apart(pieces: [Piece]) -> Bool {
  every at, piece in pieces {
    every other_at, other in pieces {
      at == other_at or every node in piece.nodes { not other.nodes.has(node) }
    }
  }
}

// Whether each node that isn't left out is in just one of the pieces.
pub spec fn is_split(pieces: [Piece], whole: Graph, without: Set<Int>) -> Bool {
  (every piece in pieces { is_piece(piece, whole, without) })
    and are_apart(pieces)
    and every node, color in whole.colors {
      without.has(color) or any piece in pieces { piece.nodes.has(node) }
    }
}

pub fn pieces_of(whole: Graph, without: Set<Int>) -> List<Piece> {
  claim is_split(result, whole, without)

  var pieces = List<Piece>(), is_taken = whole.colors.map(color => without.has(color))
  for start in 0..whole.colors.size {
    invariant every piece in pieces { is_piece(piece, whole, without) }
    invariant are_apart(pieces)
    invariant every node, color in whole.colors {
      is_taken[node] == (without.has(color) or any piece in pieces { piece.nodes.has(node) })
    }

    if is_taken[start] { continue }
    nodes = take_connected(whole, start, edit is_taken)

    // An edge to an earlier piece would have put this node in that piece.
    prove every node in nodes {
      every edge in whole.edges[node] {
        every piece in pieces { not piece.nodes.has(edge.to) }
      }
    }

    pieces.push(piece_of(whole, nodes))
  }

  pieces
}

// Takes the nodes that can be reached from `start` without passing one that's already taken.
fn take_connected(whole: Graph, start: Size, edit is_taken: List<Bool>) -> List<Size> {
  require is_taken.size == whole.colors.size, start < is_taken.size, not is_taken[start]

  claim is_taking(result, old is_taken, is_taken)
    and is_connected(result, whole)
    and result[0] == start
  claim every node in result {
    every edge in whole.edges[node] { is_taken[edge.to] }
  }

  var nodes: List<Size> = [start], done: Size = 0
  is_taken[start] = true
  while done < nodes.size {
    // The nodes that are done have had all their neighbors taken.
    invariant done <= nodes.size and every at in 0..done {
      every edge in whole.edges[nodes[at]] { is_taken[edge.to] }
    }

    from = nodes[done]
    for next, edge in whole.edges[from] {
      invariant is_taking(nodes, old is_taken, is_taken)
        and is_connected(nodes, whole)
        and nodes[0] == start

      invariant every at in 0..next { is_taken[whole.edges[from][at].to] }

      if is_taken[edge.to] { continue }
      is_taken[edge.to] = true
      nodes.push(edge.to)
    }

    done += 1
  }

  nodes
}

// Whether `nodes` lists the nodes that are taken `after` but weren't `before`, once each.
spec fn is_taking(nodes: [Size], before: [Bool], after: [Bool]) -> Bool {
  after.size == before.size
    and nodes.all_distinct(node => node)
    and (every node in nodes { node < before.size and not before[node] })
    and every node in 0..after.size { after[node] == (before[node] or nodes.has(node)) }
}

pub fn piece_of(whole: Graph, nodes: [Size]) -> Piece {
  proved require nodes.all_distinct(node => node), every node in nodes { node < whole.colors.size }

  claim result.nodes == nodes and is_cut_from(result, whole)

  var renumbered = Map<Size, Size>()
  for at, node in nodes {
    invariant every earlier in 0..at { renumbered.get(nodes[earlier]) == earlier }
    invariant every key, value in renumbered { value < at and nodes[value] == key }

    renumbered[node] = at
  }

  var graph = Graph(nodes.map(node => whole.colors[node]))
  for at, node in nodes {
    invariant graph.colors == nodes.map(each => whole.colors[each])
    invariant every from in 0..nodes.size {
      every to in 0..nodes.size {
        every kind: Int {
          has_edge(graph.edges, from, to, kind)
            == (from < at and to < at and has_edge(whole.edges, nodes[from], nodes[to], kind))
        }
      }
    }

    spec before = graph
    for next, edge in whole.edges[node] {
      invariant graph.colors == before.colors
      invariant every from in 0..nodes.size {
        every to in 0..nodes.size {
          every kind: Int {
            has_edge(graph.edges, from, to, kind)
              == (has_edge(before.edges, from, to, kind)
                or (max(from, to) == at and from != to and any seen in 0..next {
                  whole.edges[node][seen].to == nodes[min(from, to)]
                    and whole.edges[node][seen].kind == kind
                }))
          }
        }
      }

      if renumbered.get(edge.to) is some(to) and to < at { graph.join(at, to, edge.kind) }
    }
  }

  Piece { graph, nodes }
}
