// Why refining rules out no pairing, and ends with colors that mirror each other.
part of refining

spec fn Palette.keys(self) -> [Surroundings] { @colors.entry_list().map(entry => entry.key) }

spec fn seen_along(edge: Edge, graph: Graph) -> (Int, Int) {
  (edge.kind, graph.colors.get(edge.to) else 0)
}

spec fn describes(surroundings: Surroundings, graph: Graph, node: Int) -> Bool {
  0 <= node < graph.colors.size
    and surroundings.0 == graph.colors[node]
    and surroundings.1.is_sorted()
    and is_permutation(surroundings.1, graph.edges[node].map(edge => seen_along(edge, graph)))
}

// Whether each node's new color is the position of its old surroundings in `keys`.
spec fn is_recolored(before: Graph, after: Graph, keys: [Surroundings]) -> Bool {
  after.edges == before.edges and every node, color in after.colors {
    0 <= color < keys.size and describes(keys[color], before, node)
  }
}

proof fn same_members_permute<T: Exact>(one: [T], other: [T]) {
  require one.all_distinct(item => item), other.all_distinct(item => item)
  require every item in one { other.has(item) }, every item in other { one.has(item) }

  claim is_permutation(one, other)
}

proof fn partners_look_alike(
  left: Graph,
  right: Graph,
  partners: [Size],
  node: Int,
  one: Surroundings,
  other: Surroundings,
) {
  require is_pairing(left, right, partners),
    describes(one, left, node),
    describes(other, right, partners[node])

  claim one == other

  graphs.pairing_reverses(left, right, partners)
  back = graphs.inverse(partners)
  carried = left.edges[node].map(edge => Edge { to: partners.get(edge.to) else 0, kind: edge.kind })
  far = right.edges[partners[node]]
  prove every at, edge in left.edges[node] { far.has(carried[at]) } by {
    prove has_edge(left.edges, node, edge.to, edge.kind)
  }

  prove every edge in far { carried.has(edge) } by {
    prove has_edge(right.edges, partners[node], partners[back[edge.to]], edge.kind)
  }

  same_members_permute(carried, far)
  permutation_map(carried, far, edge => seen_along(edge, right))
  prove carried.map(edge => seen_along(edge, right))
    == left.edges[node].map(edge => seen_along(edge, left))
  permutation_sorted(one.1, other.1, (a, b) => a < b)
}

proof fn recoloring_is_finer(
  one: Graph,
  other: Graph,
  left: Graph,
  right: Graph,
  keys: [Surroundings],
) {
  require is_recolored(one, left, keys),
    is_recolored(other, right, keys),
    keys.all_distinct(key => key)

  claim is_finer(left, right, one, other)

  prove every partners: List<Size> {
    if is_pairing(one, other, partners) { is_pairing(left, right, partners) }
  } by {
    prove every node, partner in partners { left.colors[node] == right.colors[partner] } by {
      partners_look_alike(
        one,
        other,
        partners,
        node,
        keys[left.colors[node]],
        keys[right.colors[partner]],
      )
    }
  }
}

// `one` and `other` have a value for each node, such as its color.
pub proof fn paired_values_permute(
  left: Graph,
  right: Graph,
  partners: [Size],
  one: [Int],
  other: [Int],
) {
  require is_pairing(left, right, partners), one.size == partners.size, other.size == partners.size
  require every node, partner in partners { one[node] == other[partner] }

  claim is_permutation(one, other)

  graphs.pairing_reverses(left, right, partners)
  nodes = range_list(0, partners.size)
  reordered = partners.map(partner => Int(partner))
  same_members_permute(reordered, nodes)
  prove reordered.map(node => other.get(node) else 0) == one
  prove nodes.map(node => other.get(node) else 0) == other
}

pub proof fn pairing_needs_same_colors(left: Graph, right: Graph) {
  claim if can_pair(left, right) { is_permutation(left.colors, right.colors) }

  prove every partners: List<Size> {
    if is_pairing(left, right, partners) { is_permutation(left.colors, right.colors) }
  } by {
    paired_values_permute(left, right, partners, left.colors, right.colors)
  }
}

// Each old color has a new one, so if there are no more colors than before, it has just one.
proof fn no_color_splits(
  one: Graph,
  other: Graph,
  left: Graph,
  right: Graph,
  keys: [Surroundings],
) {
  require is_recolored(one, left, keys), is_recolored(other, right, keys)
  require every color in 0..keys.size { one.colors.has(color) or other.colors.has(color) }

  claim keys.all_distinct(key => key.0)

  origins = keys.map(key => key.0)
  pigeonhole(range_list(0, keys.size), color => color, origins)
}

proof fn unsplit_colors_mirror(
  one: Graph,
  other: Graph,
  left: Graph,
  right: Graph,
  keys: [Surroundings],
) {
  require is_recolored(one, left, keys),
    is_recolored(other, right, keys),
    keys.all_distinct(key => key.0)

  claim is_mirrored(left, right)

  prove every node, color in left.colors {
    every twin, twin_color in right.colors {
      if color == twin_color {
        every edge in left.edges[node] {
          any like in right.edges[twin] {
            like.kind == edge.kind and right.colors[like.to] == left.colors[edge.to]
          }
        }
      }
    }
  } by {
    near = one.edges[node].map(edge => seen_along(edge, one))
    far = other.edges[twin].map(edge => seen_along(edge, other))
    prove is_permutation(near, far)
    prove every at, edge in left.edges[node] {
      any like in right.edges[twin] { seen_along(like, other) == near[at] }
    }
  }
}
