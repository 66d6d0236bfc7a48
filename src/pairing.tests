import random

type Wire = (Size, Size, Int)

fn graph_of(take colors: List<Int>, wires: [Wire]) -> Graph {
  var graph = Graph(colors)
  for (one, other, kind) in wires { graph.join(one, other, kind) }
  graph
}

fn kind_between(graph: Graph, one: Int, other: Int) -> Int? {
  graph.edges[one].first_where(edge => edge.to == other)?.kind
}

// Whether the last node to have been given a partner fits with all those before it.
fn last_fits(left: Graph, right: Graph, partners: [Size]) -> Bool {
  last = partners.size - 1
  if left.colors[last] != right.colors[partners[last]] { return false }
  for node, partner in partners[..last] {
    if partner == partners[last] { return false }
    if kind_between(left, node, last) != kind_between(right, partner, partners[last]) {
      return false
    }
  }

  true
}

// The plain version, which tries every partner for each node in turn.
fn can_extend(left: Graph, right: Graph, partners: List<Size>) -> Bool {
  if partners.size == left.colors.size { return partners.size == right.colors.size }
  for guess in 0..right.colors.size {
    var longer = partners
    longer.push(guess)
    if last_fits(left, right, longer) and can_extend(left, right, longer) { return true }
  }

  false
}

fn expect_answer(left: Graph, right: Graph, can_pair: Bool) {
  found = find(left, right)
  expect (found is not none) == can_pair
  if found is some(partners) {
    expect partners.size == left.colors.size
    for size in 1..=partners.size { expect last_fits(left, right, partners[..size]) }
  }
}

fn shuffled(graph: Graph, edit rng: random.Rng) -> Graph {
  var order: List<Size> = List.filled_by(graph.colors.size, node => node)
  rng.shuffle(edit order)
  pieces.piece_of(graph, order).graph
}

// Nearly every node gets `degree` edges, so refining says little and the search has to guess.
fn random_graph(size: Int, degree: Int, kinds: Int, edit rng: random.Rng) -> Graph {
  var stubs: List<Size> = List.filled_by(size * degree, at => at / degree), wires = List<Wire>()
  rng.shuffle(edit stubs)
  for pair in stubs.chunks(2) {
    [one, other] = pair.sorted() else continue
    if one != other and not wires.any(wire => wire.0 == one and wire.1 == other) {
      wires.push((one, other, rng.below(kinds)))
    }
  }

  graph_of(List.filled_by(size, _ => rng.below(kinds)), wires)
}

test "it finds a pairing just when trying every one does" {
  var rng = random.new(1), pairable = 0
  for _ in 0..6000 {
    (size, degree, kinds) = (rng.below(10), 1 + rng.below(3), 1 + rng.below(5) / 4)
    left = random_graph(size, degree, kinds, edit rng)
    right = random_graph(size, degree, kinds, edit rng)
    can_pair = can_extend(left, right, [])
    expect_answer(left, right, can_pair)
    pairable += Int(can_pair)
  }

  expect 1500 < pairable < 4500
}

test "a graph pairs with itself, however it's numbered" (seed: u64) {
  var rng = random.new(seed)
  graph = random_graph(rng.below(40), 1 + rng.below(4), 1 + rng.below(2), edit rng)
  expect_answer(graph, shuffled(graph, edit rng), true)
}

fn rings(sizes: [Int]) -> Graph {
  var wires = List<Wire>()
  for size in sizes {
    start = wires.size
    for at in 0..size { wires.push((start + at, start + (at + 1) % size, 0)) }
  }

  graph_of(List.filled(wires.size, 0), wires)
}

test "rings that look alike from every node are told apart" {
  expect_answer(rings([6]), rings([3, 3]), false)
  expect_answer(rings([3, 4, 5]), rings([4, 4, 4]), false)
  expect_answer(rings([3, 4, 5]), rings([5, 3, 4]), true)
  expect_answer(rings([]), rings([3]), false)
}

// Sixteen nodes on a torus, each joined to those at the given steps and their opposites.
fn torus(steps: [(Int, Int)]) -> Graph {
  var wires = Set<Wire>()
  for node in 0..16 {
    for (x, y) in steps {
      other = (node + x) % 4 + (node / 4 + y) % 4 * 4
      wires.add((min(node, other), max(node, other), 0))
    }
  }

  graph_of(List.filled(16, 0), wires.keys())
}

test "graphs that one guess can't tell apart take more" {
  rook = torus([(1, 0), (2, 0), (0, 1), (0, 2)])
  shrikhande = torus([(1, 0), (0, 1), (1, 1)])
  var rng = random.new(2)
  expect_answer(rook, shrikhande, false)
  for _ in 0..20 {
    expect_answer(shrikhande, shuffled(shrikhande, edit rng), true)
  }
}
