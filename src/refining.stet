// Refines the colors of two graphs until nodes of one color have the same surroundings.
part proofs/refining

import ./graphs { Edge, Graph, can_pair, has_edge, is_pairing }

// A node's color, and the kinds and far colors of its edges.
type Surroundings = (Int, List<(Int, Int)>)

// Each color's surroundings, in the order of the colors.
type Palette { colors: Map<Surroundings, Int> = Map() }
  claim every at, entry in @colors.entry_list() { entry.value == at }

// Returns the color for some surroundings, which is a new one if they haven't been seen.
fn Palette.color_of(edit self, take surroundings: Surroundings) -> Int {
  claim 0 <= result < @keys().size and @keys()[result] == surroundings
  claim @keys() == (old self).keys()
    or (@keys() == (old self).keys() + [surroundings] and result == (old self).keys().size)

  @colors.get_or_insert(surroundings, @colors.size)
}

fn surroundings_of(graph: Graph, node: Size) -> Surroundings {
  claim describes(result, graph, node)

  (graph.colors[node], graph.edges[node].map(edge => (edge.kind, graph.colors[edge.to])).sorted())
}

// Gives each node the color that the palette has for its surroundings.
fn recolor(edit graph: Graph, edit palette: Palette) {
  claim is_recolored(old graph, graph, palette.keys())
  claim (old palette).keys().is_prefix_of(palette.keys())
  claim every color in (old palette).keys().size..palette.keys().size { graph.colors.has(color) }

  var colors = List<Int>()
  for node in 0..graph.colors.size {
    invariant colors.size == node and (old palette).keys().is_prefix_of(palette.keys())
    invariant every done, color in colors {
      0 <= color < palette.keys().size and describes(palette.keys()[color], graph, done)
    }

    colors.push(palette.color_of(surroundings_of(graph, node)))
  }

  graph.paint(colors)
}

// Whether a node of `one` only has edges like those of any node of its color in `other`.
pub spec fn is_mirrored(one: Graph, other: Graph) -> Bool {
  every node, color in one.colors {
    every twin, twin_color in other.colors {
      if color == twin_color {
        every edge in one.edges[node] {
          any like in other.edges[twin] {
            like.kind == edge.kind and other.colors[like.to] == one.colors[edge.to]
          }
        }
      }
    }
  }
}

// Whether `left` and `right` are `one` and `other` in finer colors, which rule out no pairing.
pub spec fn is_finer(left: Graph, right: Graph, one: Graph, other: Graph) -> Bool {
  left.edges == one.edges
    and right.edges == other.edges
    and (every node, color in left.colors {
      every twin, twin_color in right.colors {
        color != twin_color or one.colors[node] == other.colors[twin]
      }
    })
    and every partners: List<Size> {
      not is_pairing(one, other, partners) or is_pairing(left, right, partners)
    }
}

// Splits colors by their surroundings until none splits any further. Returns none if the graphs
// come to have different numbers of some color, since they can't be paired then.
pub fn refined(take left: Graph, take right: Graph) -> (Graph, Graph)? {
  claim if result is none { not can_pair(old left, old right) }
  claim if result is some((one, other)) {
    is_finer(one, other, old left, old right)
      and is_permutation(one.colors, other.colors)
      and is_mirrored(one, other)
      and is_mirrored(other, one)
      and (every color in one.colors { color >= 0 })
      and every color in other.colors { color >= 0 }
  }

  var color_count = 0
  loop {
    invariant is_finer(left, right, old left, old right)

    // Every color is in use, so a round that ends with just as many has split none of them.
    invariant every color in 0..color_count { left.colors.has(color) or right.colors.has(color) }

    spec left_before = left
    spec right_before = right
    var palette = Palette {}
    recolor(edit left, edit palette)
    recolor(edit right, edit palette)
    proof recoloring_is_finer(left_before, right_before, left, right, palette.keys())
    if left.colors.sorted() != right.colors.sorted() {
      proof pairing_needs_same_colors(left, right)
      return none
    }

    if palette.colors.size == color_count {
      proof no_color_splits(left_before, right_before, left, right, palette.keys())
      proof unsplit_colors_mirror(left_before, right_before, left, right, palette.keys())
      return (left, right)
    }

    color_count = palette.colors.size
  }
}
