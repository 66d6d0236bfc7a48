// Graphs whose nodes have colors and whose edges have kinds, and what it means to pair two of them.

pub data Edge { to: Size, kind: Int }

// Each edge is listed once at each of its two nodes.
pub type Graph { pub readonly colors: List<Int>, pub readonly edges: List<List<Edge>> }
  claim @colors.size == @edges.size
  claim every node, list in @edges {
    list.all_distinct(edge => edge) and every edge in list {
      edge.to != node and has_edge(@edges, edge.to, node, edge.kind)
    }
  }

pub spec fn has_edge(edges: [List<Edge>], from: Int, to: Int, kind: Int) -> Bool {
  0 <= from < edges.size and any edge in edges[from] { edge.to == to and edge.kind == kind }
}

pub fn Graph.new(take colors: List<Int>) -> Graph {
  Graph { edges: List.filled(colors.size, List<Edge>()), colors }
}

// Adds an edge, unless it's already there.
pub fn Graph.join(edit self, one: Size, other: Size, kind: Int) {
  require one != other, one < @colors.size, other < @colors.size

  claim @colors == old @colors
  claim every from: Size {
    every to: Size {
      every sort: Int {
        has_edge(@edges, from, to, sort)
          == (has_edge(old @edges, from, to, sort)
            or (sort == kind and ((from == one and to == other) or (from == other and to == one))))
      }
    }
  }

  // A node can have any number of edges, so this looks through the shorter list.
  (near, far) = if @edges[one].size <= @edges[other].size { (one, other) } else { (other, one) }
  if @edges[near].has(Edge { to: far, kind }) { return }
  @edges[one].push(Edge { to: other, kind })
  @edges[other].push(Edge { to: one, kind })
}

pub fn Graph.paint(edit self, take colors: List<Int>) {
  require colors.size == @colors.size

  @colors = colors
}

// Whether each node of `one` has a partner of its own in `other`, with none left over, such that
// partners have the same color, and are joined to each other by the same kinds of edge.
pub spec fn is_pairing(one: Graph, other: Graph, partners: [Size]) -> Bool {
  partners.size == one.colors.size
    and partners.size == other.colors.size
    and partners.all_distinct(partner => partner)
    and (every node, partner in partners {
      partner < partners.size and one.colors[node] == other.colors[partner]
    })
    and every from in 0..partners.size {
      every to in 0..partners.size {
        every kind: Int {
          has_edge(one.edges, from, to, kind)
            == has_edge(other.edges, partners[from], partners[to], kind)
        }
      }
    }
}

pub spec fn can_pair(one: Graph, other: Graph) -> Bool {
  any partners: List<Size> { is_pairing(one, other, partners) }
}

pub proof fn shows_can_pair(one: Graph, other: Graph, partners: [Size]) {
  require is_pairing(one, other, partners)

  claim can_pair(one, other)
}

// Returns the pairing in the other direction.
pub spec fn inverse(partners: [Size]) -> [Size] {
  claim result.size == partners.size

  range_list(0, partners.size)
    .map(node => Size.of(partners.find_where(partner => partner == node) else 0) else 0)
}

pub proof fn pairing_reverses(one: Graph, other: Graph, partners: [Size]) {
  require is_pairing(one, other, partners)

  claim every node, partner in partners { inverse(partners)[partner] == node }
  claim every node, partner in inverse(partners) {
    partner < partners.size and partners[partner] == node
  }

  claim is_pairing(other, one, inverse(partners))

  pigeonhole_in_range(partners, partner => partner, 0, partners.size)
}

pub proof fn can_pair_reverses(one: Graph, other: Graph) {
  require can_pair(one, other)

  claim can_pair(other, one)

  prove every partners: List<Size> {
    if is_pairing(one, other, partners) { can_pair(other, one) }
  } by {
    pairing_reverses(one, other, partners)
  }
}

pub proof fn can_pair_chains(first: Graph, second: Graph, third: Graph) {
  require can_pair(first, second), can_pair(second, third)

  claim can_pair(first, third)

  prove every near: List<Size> {
    every far: List<Size> {
      if is_pairing(first, second, near) and is_pairing(second, third, far) {
        can_pair(first, third)
      }
    }
  } by {
    prove is_pairing(first, third, near.map(node => far[node]))
  }
}
