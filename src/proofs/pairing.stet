// Why the search finds a pairing just when there is one.
part of pairing

spec fn is_unmarked(graph: Graph) -> Bool {
  every color in graph.colors { color >= 0 }
}

spec fn is_marked(graph: Graph, marked: Graph, node: Int) -> Bool {
  0 <= node < graph.colors.size
    and marked.edges == graph.edges
    and marked.colors == graph.colors.with_item_at(node, -1)
}

spec fn has_at_most_once(graph: Graph, color: Int) -> Bool {
  every node, one in graph.colors {
    every twin, other in graph.colors { one != color or other != color or node == twin }
  }
}

// Whether each left node of a settled color has the only right node of that color for its partner.
spec fn is_settled(left: Graph, right: Graph, settled: Set<Int>, partners: [Size]) -> Bool {
  (every color in settled { has_at_most_once(right, color) }) and every node, color in left.colors {
    not settled.has(color) or (node < partners.size and right.colors.get(partners[node]) == color)
  }
}

// Whether the first few left pieces each pair with a right piece of their own.
spec fn are_fits(left: [Piece], right: [Piece], fits: [Fit]) -> Bool {
  fits.size <= left.size and fits.all_distinct(fit => fit.piece) and every at, fit in fits {
    fit.piece < right.size and is_pairing(left[at].graph, right[fit.piece].graph, fit.partners)
  }
}

spec fn is_assignment(left: [Piece], right: [Piece], targets: [Int]) -> Bool {
  targets.size == left.size
    and targets.all_distinct(target => target)
    and every at, target in targets {
      0 <= target < right.size and can_pair(left[at].graph, right[target].graph)
    }
}

spec data Assignment { targets: List<Int> }

spec fn can_fit(left: [Piece], right: [Piece]) -> Bool {
  any assignment: Assignment { is_assignment(left, right, assignment.targets) }
}

// If a piece finds all that it could pair with taken, they were taken by pieces like itself. So
// there are too many of those, and no other choices would have helped.
proof fn first_fit_will_do(left: [Piece], right: [Piece], fits: [Fit]) {
  require are_fits(left, right, fits), fits.size < left.size
  require every at, piece in right {
    (any fit in fits { fit.piece == at }) or not can_pair(left[fits.size].graph, piece.graph)
  }

  claim not can_fit(left, right)

  stuck = left[fits.size].graph
  alike = range_list(0, fits.size).filter(at => can_pair(stuck, left[at].graph))
  taken = alike.map(at => Int(fits[at].piece))
  prove every at, fit in fits {
    if can_pair(stuck, right[fit.piece].graph) { taken.has(fit.piece) }
  } by {
    graphs.can_pair_reverses(left[at].graph, right[fit.piece].graph)
  }

  prove every assignment: Assignment {
    if is_assignment(left, right, assignment.targets) { false }
  } by {
    targets = assignment.targets
    prove every at in alike { taken.has(targets[at]) } by {
      graphs.can_pair_chains(stuck, left[at].graph, right[targets[at]].graph)
    }

    pigeonhole(alike + [fits.size], at => targets.get(at) else 0, taken)
  }
}

// A pairing takes a connected piece either wholly into another piece, or wholly outside it.
proof fn piece_stays_together(
  left: Graph,
  right: Graph,
  partners: [Size],
  settled: Set<Int>,
  from: Piece,
  to: Piece,
  at: Int,
) {
  require is_pairing(left, right, partners),
    is_piece(from, left, settled),
    is_piece(to, right, settled)
  require 0 <= at < from.nodes.size
  decreases at

  claim to.nodes.has(partners[from.nodes[at]]) == to.nodes.has(partners[from.nodes[0]])

  node = from.nodes[at]
  prove every earlier in 0..at {
    if are_adjacent(left, from.nodes[earlier], node) {
      to.nodes.has(partners[node]) == to.nodes.has(partners[from.nodes[0]])
    }
  } by {
    near = from.nodes[earlier]
    piece_stays_together(left, right, partners, settled, from, to, earlier)
    prove every edge in left.edges[near] {
      if edge.to == node { to.nodes.has(partners[node]) == to.nodes.has(partners[near]) }
    } by {
      prove has_edge(left.edges, near, node, edge.kind)
        and has_edge(left.edges, node, near, edge.kind)
    }
  }
}

// So if it takes one node of a piece into another piece, it pairs the two.
proof fn piece_pairs_with_image(
  left: Graph,
  right: Graph,
  partners: [Size],
  settled: Set<Int>,
  from: Piece,
  to: Piece,
) {
  require is_pairing(left, right, partners),
    is_piece(from, left, settled),
    is_piece(to, right, settled)
  require to.nodes.has(partners[from.nodes[0]])

  claim can_pair(from.graph, to.graph)
  claim from.nodes.has(graphs.inverse(partners)[to.nodes[0]])

  graphs.pairing_reverses(left, right, partners)
  back = graphs.inverse(partners)
  prove every at, node in from.nodes { to.nodes.has(partners[node]) } by {
    piece_stays_together(left, right, partners, settled, from, to, at)
  }

  prove every at, node in to.nodes {
    from.nodes.has(back[node]) == from.nodes.has(back[to.nodes[0]])
  } by {
    piece_stays_together(right, left, back, settled, to, from, at)
  }

  pigeonhole(from.nodes, node => partners.get(node) else 0, to.nodes)
  pigeonhole(to.nodes, node => back.get(node) else 0, from.nodes)
  inner = from.nodes.map(
    node => Size.of(to.nodes.find_where(other => other == partners[node]) else 0) else 0
  )
  prove every at, node in from.nodes {
    inner[at] < to.nodes.size and to.nodes[inner[at]] == partners[node]
  }

  graphs.shows_can_pair(from.graph, to.graph, inner)
}

proof fn pairing_fits_pieces(
  left: Graph,
  right: Graph,
  settled: Set<Int>,
  lefts: [Piece],
  rights: [Piece],
) {
  require is_split(lefts, left, settled), is_split(rights, right, settled)

  claim if can_pair(left, right) { can_fit(lefts, rights) }

  prove every partners: List<Size> {
    if is_pairing(left, right, partners) { can_fit(lefts, rights) }
  } by {
    graphs.pairing_reverses(left, right, partners)
    targets = lefts.map(
      piece => rights.find_where(other => other.nodes.has(partners[piece.nodes[0]])) else 0
    )
    prove every at, piece in lefts {
      0 <= targets[at] < rights.size and rights[targets[at]].nodes.has(partners[piece.nodes[0]])
    }

    prove every at, piece in lefts {
      can_pair(piece.graph, rights[targets[at]].graph)
        and piece.nodes.has(graphs.inverse(partners)[rights[targets[at]].nodes[0]])
    } by {
      piece_pairs_with_image(left, right, partners, settled, piece, rights[targets[at]])
    }

    assignment = Assignment { targets }
    prove is_assignment(lefts, rights, assignment.targets)
  }
}

spec fn is_node_placed(piece: Piece, at: Int, rights: [Piece], fit: Fit, partners: [Size]) -> Bool {
  0 <= at < piece.nodes.size
    and at < fit.partners.size
    and fit.piece < rights.size
    and piece.nodes[at] < partners.size
    and rights[fit.piece].nodes.get(fit.partners[at]) == partners[piece.nodes[at]]
}

// Whether a piece's nodes have the partners that its fit gives them.
spec fn is_placed(piece: Piece, rights: [Piece], fit: Fit, partners: [Size]) -> Bool {
  every at in 0..piece.nodes.size { is_node_placed(piece, at, rights, fit, partners) }
}

spec fn keeps_colors(left: Graph, right: Graph, partners: [Size]) -> Bool {
  partners.size == left.colors.size
    and every node, partner in partners { right.colors.get(partner) == left.colors[node] }
}

spec fn keeps_pair(left: Graph, right: Graph, partners: [Size], from: Int, to: Int) -> Bool {
  0 <= from < partners.size
    and 0 <= to < partners.size
    and (from == to or partners[from] != partners[to])
    and every kind: Int {
      has_edge(left.edges, from, to, kind)
        == has_edge(right.edges, partners[from], partners[to], kind)
    }
}

spec fn are_kept(left: Graph, right: Graph, partners: [Size], near: Piece, far: Piece) -> Bool {
  every from in near.nodes {
    every to in far.nodes { keeps_pair(left, right, partners, from, to) }
  }
}

// Nodes of one color have edges to the same colors, so an edge to a settled node needs no search.
proof fn settled_pair_is_kept(left: Graph, right: Graph, partners: [Size], from: Int, to: Int) {
  require is_mirrored(left, right),
    is_mirrored(right, left),
    is_permutation(left.colors, right.colors)
  require keeps_colors(left, right, partners), 0 <= from < partners.size, 0 <= to < partners.size
  require has_at_most_once(right, left.colors[to])

  claim keeps_pair(left, right, partners, from, to) and keeps_pair(left, right, partners, to, from)

  color = left.colors[to]
  prove has_at_most_once(left, color)
  prove every kind: Int {
    has_edge(left.edges, from, to, kind)
      == has_edge(right.edges, partners[from], partners[to], kind)
  }
}

// Nodes in one piece are paired by its fit, and nodes in different pieces have no edge.
proof fn placed_pair_is_kept(
  left: Graph,
  right: Graph,
  settled: Set<Int>,
  lefts: [Piece],
  rights: [Piece],
  fits: [Fit],
  partners: [Size],
  one: Int,
  other: Int,
) {
  require is_split(lefts, left, settled), is_split(rights, right, settled)
  require are_fits(lefts, rights, fits), 0 <= one < fits.size, 0 <= other < fits.size
  require is_placed(lefts[one], rights, fits[one], partners),
    is_placed(lefts[other], rights, fits[other], partners)

  claim are_kept(left, right, partners, lefts[one], lefts[other])

  (near, far) = (rights[fits[one].piece], rights[fits[other].piece])
  prove is_piece(lefts[one], left, settled) and is_piece(lefts[other], left, settled)
  prove is_piece(near, right, settled) and is_piece(far, right, settled)
  prove every at, from in lefts[one].nodes {
    every other_at, to in lefts[other].nodes { keeps_pair(left, right, partners, from, to) }
  } by {
    prove is_node_placed(lefts[one], at, rights, fits[one], partners)
    prove is_node_placed(lefts[other], other_at, rights, fits[other], partners)
    prove near.nodes.has(partners[from]) and far.nodes.has(partners[to])
    prove if one != other {
      not near.nodes.has(partners[to]) and not lefts[one].nodes.has(to)
    }
  }
}

proof fn pieces_make_pairing(
  left: Graph,
  right: Graph,
  settled: Set<Int>,
  lefts: [Piece],
  rights: [Piece],
  fits: [Fit],
  partners: [Size],
) {
  require is_mirrored(left, right),
    is_mirrored(right, left),
    is_permutation(left.colors, right.colors)
  require is_split(lefts, left, settled), is_split(rights, right, settled)
  require partners.size == left.colors.size, is_settled(left, right, settled, partners)
  require fits.size == lefts.size, are_fits(lefts, rights, fits)
  require every at, piece in lefts { is_placed(piece, rights, fits[at], partners) }

  claim is_pairing(left, right, partners)

  prove every at, piece in lefts {
    every inner, node in piece.nodes { right.colors.get(partners[node]) == left.colors[node] }
  } by {
    prove is_node_placed(piece, inner, rights, fits[at], partners)
  }

  prove every one, near in lefts {
    every other, far in lefts { are_kept(left, right, partners, near, far) }
  } by {
    placed_pair_is_kept(left, right, settled, lefts, rights, fits, partners, one, other)
  }

  prove every from in 0..partners.size {
    every to in 0..partners.size { keeps_pair(left, right, partners, from, to) }
  } by {
    if settled.has(left.colors[to]) { settled_pair_is_kept(left, right, partners, from, to) }
    if settled.has(left.colors[from]) { settled_pair_is_kept(left, right, partners, to, from) }
  }
}
