// Decides whether two molecules are the same, and says how they differ if they aren't.
import ./formula { count_of_element }
import ./graphs { Graph, has_edge }
import ./molecule { Atom, Bond, BondKind, Molecule, has_join }
import ./pairing

spec fn are_joined(molecule: Molecule, one: Int, other: Int, kind: BondKind) -> Bool {
  any bond in molecule.bonds {
    bond.kind == kind
      and ((bond.low == one and bond.high == other) or (bond.low == other and bond.high == one))
  }
}

// Whether each atom of `left` has a partner of its own in `right`, with none left over, such that
// partners are of the same element, and are joined to each other by the same kinds of bond.
pub spec fn is_match(left: Molecule, right: Molecule, partners: [Size]) -> Bool {
  partners.size == left.atoms.size
    and partners.size == right.atoms.size
    and (every at, partner in partners {
      partner < right.atoms.size and left.atoms[at].element == right.atoms[partner].element
    })
    and every one in 0..partners.size {
      every other in 0..partners.size {
        (one == other or partners[one] != partners[other]) and every kind: BondKind {
          are_joined(left, one, other, kind)
            == are_joined(right, partners[one], partners[other], kind)
        }
      }
    }
}

// Whether every atom and bond of `from` is found in `to`, and `back` undoes `partners`.
spec fn is_carried_over(from: Molecule, to: Molecule, partners: [Size], back: [Size]) -> Bool {
  partners.size == from.atoms.size
    and back.size == to.atoms.size
    and (every at, partner in partners {
      partner < back.size
        and back[partner] == at
        and from.atoms[at].element == to.atoms[partner].element
    })
    and every bond in from.bonds {
      are_joined(to, partners[bond.low], partners[bond.high], bond.kind)
    }
}

fn carries_over(from: Molecule, to: Molecule, partners: [Size], back: [Size]) -> Bool {
  claim if result { is_carried_over(from, to, partners, back) }

  if partners.size != from.atoms.size or back.size != to.atoms.size { return false }
  for at, partner in partners {
    if partner >= back.size or back[partner] != at { return false }
    if from.atoms[at].element != to.atoms[partner].element { return false }
  }

  bonds = Set.of(to.bonds)
  from.bonds.all(
    bond => bonds.has(Bond.between(partners[bond.low], partners[bond.high], bond.kind))
  )
}

fn confirms(left: Molecule, right: Molecule, partners: [Size]) -> Bool {
  claim if result { is_match(left, right, partners) }

  if partners.size != right.atoms.size { return false }
  var back: List<Size> = List.filled(partners.size, 0)
  for at, partner in partners {
    if partner >= back.size { return false }
    back[partner] = at
  }

  carries_over(left, right, partners, back) and carries_over(right, left, back, partners)
}

// What a comparison pays attention to.
type Detail = everything | all_but_hydrogens | skeleton

// Whether a graph has a node for each atom, with its element's color, and an edge for each bond.
spec fn is_graph_of(graph: Graph, molecule: Molecule, palette: Map<Text, Int>) -> Bool {
  graph.colors.size == molecule.atoms.size
    and (every at, atom in molecule.atoms { palette.get(atom.element) == graph.colors[at] })
    and has_edges_for(graph, molecule.bonds)
}

spec fn has_edges_for(graph: Graph, bonds: [Bond]) -> Bool {
  every one in 0..graph.colors.size {
    every other in 0..graph.colors.size {
      every kind: Int {
        has_edge(graph.edges, one, other, kind) == any bond in bonds {
          Int(bond.kind) == kind
            and ((bond.low == one and bond.high == other)
              or (bond.low == other and bond.high == one))
        }
      }
    }
  }
}

fn graph_of(molecule: Molecule, detail: Detail, edit palette: Map<Text, Int>) -> Graph {
  claim if detail == :everything { is_graph_of(result, molecule, palette) }
  claim every element, color in old palette { palette.get(element) == color }

  var colors = List<Int>(), nodes = List<Size?>()
  for at, atom in molecule.atoms {
    invariant if detail == :everything {
      colors.size == at and nodes.size == at and every done in 0..at {
        nodes[done] == done and palette.get(molecule.atoms[done].element) == colors[done]
      }
    }

    is_kept = atom.element != "H" or detail == :everything
    nodes.push(if is_kept { colors.size } else { none })
    if is_kept {
      colors.push(palette.get_or_insert(atom.element, palette.size))
    }
  }

  var graph = Graph(colors)
  for at, bond in molecule.bonds {
    invariant if detail == :everything { has_edges_for(graph, molecule.bonds[..at]) }

    (some(one), some(other)) = (nodes[bond.low], nodes[bond.high]) else continue
    kind = if detail == :skeleton { 0 } else { Int(bond.kind) }
    graph.join(one, other, kind)
  }

  graph
}

pub spec fn can_match(left: Molecule, right: Molecule) -> Bool {
  any partners: List<Size> { is_match(left, right, partners) }
}

fn search(left: Molecule, right: Molecule, detail: Detail) -> List<Size>? {
  claim if detail == :everything and result is none { not can_match(left, right) }

  var palette = Map<Text, Int>()
  one = graph_of(left, detail, edit palette)
  other = graph_of(right, detail, edit palette)
  prove every partners: List<Size> {
    if detail == :everything and is_match(left, right, partners) {
      graphs.is_pairing(one, other, partners)
    }
  } by {
    match_is_pairing(left, right, one, other, palette, partners)
  }

  pairing.find(one, other)
}

proof fn match_is_pairing(
  left: Molecule,
  right: Molecule,
  one: Graph,
  other: Graph,
  palette: Map<Text, Int>,
  partners: [Size],
) {
  require is_match(left, right, partners),
    is_graph_of(one, left, palette),
    is_graph_of(other, right, palette)

  claim graphs.is_pairing(one, other, partners)

  prove every from in 0..partners.size {
    every to in 0..partners.size {
      every kind: BondKind {
        has_edge(one.edges, from, to, Int(kind))
          == has_edge(other.edges, partners[from], partners[to], Int(kind))
      }
    }
  } by {
    prove are_joined(left, from, to, kind) == are_joined(right, partners[from], partners[to], kind)
  }
}

pub table Difference | message: Str {
  hydrogens          | "only the hydrogens differ"
  bond_kinds         | "the skeleton is the same, but the kinds of bond differ"
  arrangement        | "the same atoms are joined differently"
  atoms              | "the atoms differ"
}

// A match holds each left atom's partner on the right.
pub type Verdict = same(List<Size>) | different(Difference)

pub fn compare(left: Molecule, right: Molecule) -> Verdict {
  claim if result is :same(partners) { is_match(left, right, partners) }
  claim if result is :different(_) { not can_match(left, right) }

  partners = search(left, right, :everything) else return :different(difference(left, right))
  if not confirms(left, right, partners) { panic("the search only pairs molecules that match") }
  :same(partners)
}

// Like `is_match`, but partners only have to be joined alike, by bonds of any kind.
pub spec fn pairs_off(left: Molecule, right: Molecule, partners: [Size]) -> Bool {
  partners.size == left.atoms.size
    and partners.size == right.atoms.size
    and (every at, partner in partners {
      partner < right.atoms.size and left.atoms[at].element == right.atoms[partner].element
    })
    and every one in 0..partners.size {
      every other in 0..partners.size {
        (one == other or partners[one] != partners[other])
          and has_join(left.bonds, one, other)
            == has_join(right.bonds, partners[one], partners[other])
      }
    }
}

pub spec fn can_pair_off(left: Molecule, right: Molecule) -> Bool {
  any partners: List<Size> { pairs_off(left, right, partners) }
}

// Whether `plain` is `molecule` with a single bond for each join.
spec fn has_only_joins_of(plain: Molecule, molecule: Molecule) -> Bool {
  plain.atoms == molecule.atoms and every one: Int {
    every other: Int {
      every kind: BondKind {
        are_joined(plain, one, other, kind)
          == (kind == :single and has_join(molecule.bonds, one, other))
      }
    }
  }
}

// Compares which atoms are joined, whatever the kinds of bond.
pub fn compare_joins(left: Molecule, right: Molecule) -> Verdict {
  claim if result is :same(partners) { pairs_off(left, right, partners) }
  claim if result is :different(_) { not can_pair_off(left, right) }

  (one, other) = (left.with_single_bonds(), right.with_single_bonds())
  prove has_only_joins_of(one, left) and has_only_joins_of(other, right)

  compare(one, other)
}

// Unlike `compare`, this spends no time on how two molecules differ.
pub fn are_same(left: Molecule, right: Molecule) -> Bool {
  search(left, right, :everything) is not none
}

fn difference(left: Molecule, right: Molecule) -> Difference {
  if search(left, right, :all_but_hydrogens) is not none { return :hydrogens }
  if search(left, right, :skeleton) is not none { return :bond_kinds }
  if formula.of(left.atoms) == formula.of(right.atoms) { :arrangement } else { :atoms }
}

// A match never hides a gained or lost atom.
pub proof fn matches_have_the_same_formula(
  left: Molecule,
  right: Molecule,
  partners: [Size],
  element: Text,
) {
  require is_match(left, right, partners)

  claim count_of_element(left.atoms, element) == count_of_element(right.atoms, element)

  paired_atoms_count_alike(left.atoms, right.atoms, partners.map(partner => Int(partner)), element)
}

// Molecules that match are given the very same formula.
pub proof fn matches_are_written_alike(left: Molecule, right: Molecule, partners: [Size]) {
  require is_match(left, right, partners)

  claim formula.of(left.atoms) == formula.of(right.atoms) by {
    prove every element: Text {
      count_of_element(left.atoms, element) == count_of_element(right.atoms, element)
    } by {
      matches_have_the_same_formula(left, right, partners, element)
    }

    formula.counts_decide_formula(
      left.atoms,
      right.atoms,
      formula.of(left.atoms),
      formula.of(right.atoms),
    )
  }
}

// By induction, taking away the last atom on the left and its partner.
proof fn paired_atoms_count_alike(left: [Atom], right: [Atom], partners: [Int], element: Text) {
  require partners.size == left.size, partners.size == right.size
  require every at, partner in partners {
    0 <= partner < right.size and left[at].element == right[partner].element
  }

  require every one in 0..partners.size {
    every other in 0..one { partners[one] != partners[other] }
  }

  decreases partners.size

  claim count_of_element(left, element) == count_of_element(right, element)

  if partners.last() is some(gone) {
    last = partners.size - 1
    rest = partners[..last].map(partner => if partner > gone { partner - 1 } else { partner })
    paired_atoms_count_alike(left[..last], right.without(gone), rest, element)
  }
}
