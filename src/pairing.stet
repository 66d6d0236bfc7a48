// Searches for a way to pair the nodes of two graphs that keeps their colors and their edges.
//
// Trying every pairing would take forever on a molecule full of interchangeable hydrogens. So
// colors are first refined until nodes of one color have the same surroundings. A node whose color
// is unique then has only one possible partner, and is set aside. What's left falls into pieces
// that have no bearing on each other, so a wrong guess in one never undoes the work on another.
part proofs/pairing

import ./depths
import ./graphs { Graph, can_pair, has_edge, is_pairing }
import ./pieces { Piece, are_adjacent, is_piece, is_split, pieces_of }
import ./refining { is_mirrored, refined }

// Returns each node's partner in the second graph, if there's any way to pair them.
pub fn find(one: Graph, other: Graph) -> List<Size>? {
  claim if result is some(partners) { is_pairing(one, other, partners) }
  claim if result is none { not can_pair(one, other) }

  (left, right) = try refined(one, other)
  var partners: List<Size> = List.filled(left.colors.size, 0)
  settled = settle(left, right, edit partners)
  (left_pieces, right_pieces) = (pieces_of(left, settled), pieces_of(right, settled))
  fits = fit_pieces(left_pieces, right_pieces) else {
    proof pairing_fits_pieces(left, right, settled, left_pieces, right_pieces)
    return none
  }

  place_pieces(left_pieces, right_pieces, fits, edit partners)
  proof pieces_make_pairing(left, right, settled, left_pieces, right_pieces, fits, partners)
  partners
}

// Pairs the nodes whose color only one node has, and returns those colors.
fn settle(left: Graph, right: Graph, edit partners: List<Size>) -> Set<Int> {
  require partners.size == left.colors.size

  claim partners.size == left.colors.size and is_settled(left, right, result, partners)

  classes = classes_of(right)
  var settled = Set<Int>()
  for node, color in left.colors {
    invariant every each in settled { classes.get(each) is some([_]) }
    invariant every done in 0..node {
      if classes.get(left.colors[done]) is some([only]) {
        settled.has(left.colors[done]) and partners[done] == only
      }
    }

    if classes[color] is [only] {
      partners[node] = only
      settled.add(color)
    }
  }

  settled
}

// The position of the right piece that a left one pairs with, and how their nodes pair.
data Fit { piece: Size, partners: List<Size> }

// Gives each left piece a right one of its own. Pieces that pair with the same piece pair with each
// other, so the first that fits will do.
fn fit_pieces(left: [Piece], right: [Piece]) -> List<Fit>? {
  proved require every piece in left { is_unmarked(piece.graph) },
    every piece in right { is_unmarked(piece.graph) }

  claim if result is some(fits) { fits.size == left.size and are_fits(left, right, fits) }
  claim if result is none { not can_fit(left, right) }

  keys = right.map(piece => piece.graph.colors.sorted())
  prove every at, key in keys {
    key.is_sorted() and is_permutation(key, right[at].graph.colors)
  }

  var unpaired = Map<List<Int>, List<Size>>(), fits = List<Fit>()
  for at, key in keys {
    invariant every done in 0..at { unpaired.get(keys[done]) is some(group) and group.has(done) }
    invariant every name, group in unpaired {
      group.all_distinct(each => each) and every each in group { each < at and keys[each] == name }
    }

    unpaired.get_or_insert(key, []).push(at)
  }

  for at, piece in left {
    invariant fits.size == at and are_fits(left, right, fits)
    invariant every each, name in keys {
      (any fit in fits { fit.piece == each })
        or (unpaired.get(name) is some(group) and group.has(each))
    }

    invariant every name, group in unpaired {
      group.all_distinct(each => each) and every each in group {
        each < keys.size and keys[each] == name and every fit in fits { fit.piece != each }
      }
    }

    key = piece.graph.colors.sorted()
    prove every each, name in keys {
      if can_pair(piece.graph, right[each].graph) { name == key }
    } by {
      refining.pairing_needs_same_colors(piece.graph, right[each].graph)
      permutation_sorted(name, key, (a, b) => a < b)
    }

    fit = take_partner(piece, right, edit unpaired.get_or_insert(key, [])) else {
      proof first_fit_will_do(left, right, fits)
      return none
    }

    fits.push(fit)
  }

  fits
}

// `candidates` has positions in `right`.
fn take_partner(piece: Piece, right: [Piece], edit candidates: List<Size>) -> Fit? {
  proved require is_unmarked(piece.graph), every other in right { is_unmarked(other.graph) }
  proved require candidates.all_distinct(each => each),
    every each in candidates { each < right.size }

  claim if result is some(fit) {
    (old candidates).has(fit.piece)
      and is_pairing(piece.graph, right[fit.piece].graph, fit.partners)
      and candidates.all_distinct(each => each)
      and every each: Size {
        candidates.has(each) == ((old candidates).has(each) and each != fit.piece)
      }
  }

  claim if result is none {
    every each in old candidates { not can_pair(piece.graph, right[each].graph) }
  }

  for at in 0..candidates.size {
    if by_guessing(piece.graph, right[candidates[at]].graph) is some(partners) {
      return Fit { piece: candidates.swap_remove(at), partners }
    }
  }

  none
}

fn place_pieces(left: [Piece], right: [Piece], fits: [Fit], edit partners: List<Size>) {
  require fits.size == left.size
  proved require pieces.are_apart(left),
    every piece in left { piece.nodes.all_distinct(node => node) }

  claim partners.size == (old partners).size
  claim every at, piece in left { is_placed(piece, right, fits[at], partners) }
  claim every node, partner in partners {
    partner == (old partners)[node] or any piece in left { piece.nodes.has(node) }
  }

  for at, piece in left {
    fit = fits[at]
    for inner, node in piece.nodes { partners[node] = right[fit.piece].nodes[fit.partners[inner]] }
  }
}

// Tries each possible partner for one of the nodes that have the fewest. That node is then set
// aside, so every level of the search has fewer nodes than the last.
fn by_guessing(left: Graph, right: Graph) -> List<Size>? {
  proved require is_unmarked(left), is_unmarked(right)

  claim if result is some(partners) { is_pairing(left, right, partners) }
  claim if result is none { not can_pair(left, right) }

  classes = classes_of(right)
  node = left.colors.find_min_by(color => classes[color].size) else panic("a piece has a node")
  marked = singling_out(left, node)
  guesses = classes[left.colors[node]]
  for at, guess in guesses {
    // No pairing gives the node one of the partners that have been tried.
    invariant every partners: List<Size> {
      not is_pairing(left, right, partners)
        or every tried in 0..at { partners[node] != guesses[tried] }
    }

    // Refining may have to go all around a large ring to refute a guess, and depths are far
    // quicker. The first guess is usually right, so it's spared the cost.
    if at > 0 and not depths.are_alike(left, node, right, guess) { continue }

    guessed = singling_out(right, guess)
    if find(marked, guessed) is some(partners) { return partners }
  }

  none
}

// Refined colors are never negative, so no other node has this one.
fn singling_out(graph: Graph, node: Int) -> Graph {
  claim is_marked(graph, result, node)

  var marked = graph, colors = graph.colors
  colors[node] = -1
  marked.paint(colors)
  marked
}

fn classes_of(graph: Graph) -> Map<Int, List<Size>> {
  claim every node, color in graph.colors { result.get(color) is some(class) and class.has(node) }
  claim every color, class in result {
    every node in class { graph.colors.get(node) == color }
  }

  var classes = Map<Int, List<Size>>()
  for node, color in graph.colors {
    invariant every done in 0..node {
      classes.get(graph.colors[done]) is some(class) and class.has(done)
    }

    invariant every shade, class in classes {
      every each in class { graph.colors.get(each) == shade }
    }

    classes.get_or_insert(color, []).push(node)
  }

  classes
}
