// Searches for a way to pair the nodes of two graphs that keeps their colors and their edges.
//
// Trying every pairing would take forever on a molecule full of interchangeable hydrogens. So
// colors are first refined until nodes of one color have the same surroundings. A node whose color
// is unique then has only one possible partner, and is set aside. What's left falls into pieces
// that have no bearing on each other, so a wrong guess in one never undoes the work on another.
import graph { UnionFind }

pub data Edge { to: Size, kind: Int }

// Each edge is listed at both of its nodes.
pub data Graph { colors: List<Int>, edges: List<List<Edge>> } where colors.size == edges.size

// Returns each node's partner in the second graph.
pub fn find(one: Graph, other: Graph) -> List<Size>? {
  (left, right) = try refined(one, other)
  var partners: List<Size> = List.filled(left.colors.size, 0)
  classes = right.classes()
  var is_settled = Set<Int>()
  for node, color in left.colors {
    if classes[color] is [only] {
      partners[node] = only
      is_settled.add(color)
    }
  }

  // Pieces that pair with the same piece pair with each other, so the first that fits will do.
  var unpaired = right.pieces(is_settled).group_by(piece => piece.graph.colors.sorted())
  for piece in left.pieces(is_settled) {
    edit candidates = try unpaired.get(piece.graph.colors.sorted())
    (taken, inner) = try take_partner(piece, edit candidates)
    for at, node in piece.nodes { partners[node] = taken.nodes[inner[at]] }
  }

  partners
}

fn take_partner(piece: Piece, edit candidates: List<Piece>) -> (Piece, List<Size>)? {
  for at in 0..candidates.size {
    if by_guessing(piece.graph, candidates[at].graph) is some(partners) {
      return (candidates.swap_remove(at), partners)
    }
  }

  none
}

// Tries each possible partner for one of the nodes that have the fewest. That node is then set
// aside, so every level of the search has fewer nodes than the last.
fn by_guessing(left: Graph, right: Graph) -> List<Size>? {
  classes = right.classes()
  node = left.colors.find_min_by(color => classes[color].size) else panic("a piece has a node")
  marked = left.singling_out(node)
  for guess in classes[left.colors[node]] {
    if find(marked, right.singling_out(guess)) is some(partners) { return partners }
  }

  none
}

// Refined colors are never negative, so no other node has this one.
fn Graph.singling_out(self, node: Int) -> Graph {
  var marked = self
  marked.colors[node] = -1
  marked
}

fn Graph.classes(self) -> Map<Int, List<Size>> {
  var classes = Map<Int, List<Size>>()
  for node, color in @colors { classes.get_or_insert(color, []).push(node) }
  classes
}

// A node's color, and the kinds and far colors of its edges.
type Surroundings = (Int, List<(Int, Int)>)

// Gives each node the color that the palette has for its surroundings, or else a new one.
fn Graph.recolor(edit self, edit palette: Map<Surroundings, Int>) {
  @colors = List.filled_by(@colors.size, node => {
    around = @edges[node].map(edge => (edge.kind, @colors[edge.to])).sorted()
    palette.get_or_insert((@colors[node], around), palette.size)
  })
}

// Splits colors by their surroundings until none splits any further. Returns none if the graphs
// come to have different numbers of some color, since they can't be paired then.
fn refined(take left: Graph, take right: Graph) -> (Graph, Graph)? {
  var color_count = 0
  loop {
    var palette = Map<Surroundings, Int>()
    left.recolor(edit palette)
    right.recolor(edit palette)
    if left.colors.sorted() != right.colors.sorted() { return none }
    if palette.size == color_count { return (left, right) }
    color_count = palette.size
  }
}

// A connected part of a graph. `nodes` has the number that each of its nodes has in the whole.
data Piece { graph: Graph, nodes: List<Size> }

// Returns the pieces that are left without the nodes of some colors.
fn Graph.pieces(self, without: Set<Int>) -> List<Piece> {
  var sets = UnionFind(), kept = List<Size>()
  for node, color in @colors {
    if without.has(color) { continue }
    kept.push(node)
    for edge in @edges[node] {
      if not without.has(@colors[edge.to]) { _ = sets.union(node, edge.to) }
    }
  }

  kept.group_by(node => sets.find(node)).map((_, nodes) => @piece_of(nodes))
}

fn Graph.piece_of(self, nodes: [Size]) -> Piece {
  var renumbered = Map<Size, Size>()
  for at, node in nodes { renumbered[node] = at }
  edges = nodes.map(node => {
    @edges[node].filter_map(edge => Edge { ..edge, to: try renumbered.get(edge.to) })
  })

  Piece { graph: Graph { colors: nodes.map(node => @colors[node]), edges }, nodes }
}
