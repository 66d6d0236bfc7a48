// Searches for a way to pair the nodes of two graphs that keeps their colors and their edges.
//
// Trying every pairing would take forever on a molecule full of interchangeable hydrogens. So
// colors are first refined until nodes of one color have the same surroundings. A node whose color
// is unique then has only one possible partner, and is set aside. What's left falls into pieces
// that have no bearing on each other, so a wrong guess in one never undoes the work on another.
import ./graphs { Graph }
import ./pieces { Piece, pieces_of }
import ./refining { refined }

// Returns each node's partner in the second graph.
pub fn find(one: Graph, other: Graph) -> List<Size>? {
  (left, right) = try refined(one, other)
  var partners: List<Size> = List.filled(left.colors.size, 0)
  classes = classes_of(right)
  var is_settled = Set<Int>()
  for node, color in left.colors {
    if classes[color] is [only] {
      partners[node] = only
      is_settled.add(color)
    }
  }

  // Pieces that pair with the same piece pair with each other, so the first that fits will do.
  var unpaired = pieces_of(right, is_settled).group_by(piece => piece.graph.colors.sorted())
  for piece in pieces_of(left, is_settled) {
    edit candidates = try unpaired.get(piece.graph.colors.sorted())
    (taken, inner) = try take_partner(piece, edit candidates)
    for at, node in piece.nodes { partners[node] = taken.nodes[inner[at]] }
  }

  partners
}

fn take_partner(piece: Piece, edit candidates: List<Piece>) -> (Piece, List<Size>)? {
  for at in 0..candidates.size {
    if by_guessing(piece.graph, candidates[at].graph) is some(partners) {
      return (candidates.swap_remove(at), partners)
    }
  }

  none
}

// Tries each possible partner for one of the nodes that have the fewest. That node is then set
// aside, so every level of the search has fewer nodes than the last.
fn by_guessing(left: Graph, right: Graph) -> List<Size>? {
  classes = classes_of(right)
  node = left.colors.find_min_by(color => classes[color].size) else panic("a piece has a node")
  marked = singling_out(left, node)
  for guess in classes[left.colors[node]] {
    if find(marked, singling_out(right, guess)) is some(partners) { return partners }
  }

  none
}

// Refined colors are never negative, so no other node has this one.
fn singling_out(graph: Graph, node: Int) -> Graph {
  var marked = graph, colors = graph.colors
  colors[node] = -1
  marked.paint(colors)
  marked
}

fn classes_of(graph: Graph) -> Map<Int, List<Size>> {
  var classes = Map<Int, List<Size>>()
  for node, color in graph.colors { classes.get_or_insert(color, []).push(node) }
  classes
}
