// A molecule as atoms and the bonds between them, with nothing about its shape.
import graph { UnionFind }
import ./source { Place }

pub table BondKind | order: u8 {
  single           | 1
  double           | 2
  triple           | 3
}

// An implied hydrogen has the place of the atom that it was added to.
pub data Atom { element: Text, place: Place, is_implied: Bool = false }

// The ends are positions in the molecule's atoms, and `low` is the earlier one.
pub data Bond { low: Size, high: Size, kind: BondKind }

pub type Molecule { pub readonly atoms: List<Atom>, pub readonly bonds: List<Bond> }
  claim every bond in @bonds { bond.low < bond.high < @atoms.size }

pub fn Molecule.new() -> Molecule { Molecule { atoms: [], bonds: [] } }

// Returns the new atom's position.
pub fn Molecule.add_atom(edit self, take atom: Atom) -> Size {
  @atoms.push(atom)
  @atoms.size - 1
}

pub fn Molecule.add_bond(edit self, one: Size, other: Size, kind: BondKind) {
  require one != other, one < @atoms.size, other < @atoms.size

  @bonds.push(Bond.between(one, other, kind))
}

// Adds a copy of another molecule whose atoms are all at `place`, and returns where they start.
pub fn Molecule.add_all(edit self, other: Molecule, place: Place) -> Size {
  start = @atoms.size
  @atoms.append(other.atoms.map(atom => Atom { ..atom, place }))
  for bond in other.bonds { @add_bond(start + bond.low, start + bond.high, bond.kind) }
  start
}

// Whether there's a bond of any kind between two atoms.
pub spec fn has_join(bonds: [Bond], one: Int, other: Int) -> Bool {
  any bond in bonds {
    (bond.low == one and bond.high == other) or (bond.low == other and bond.high == one)
  }
}

pub fn Molecule.with_single_bonds(self) -> Molecule {
  Molecule { atoms: @atoms, bonds: @bonds.map(bond => Bond { ..bond, kind: :single }) }
}

pub fn Bond.between(one: Size, other: Size, kind: BondKind) -> Bond {
  Bond { low: min(one, other), high: max(one, other), kind }
}

// An atom's load is the number of bonds that it makes, where a double bond counts as two.
pub spec fn load_of(bonds: [Bond], atom: Int) -> Int {
  bonds.sum(bond => if bond.low == atom or bond.high == atom { Int(bond.kind.order) } else { 0 })
}

pub fn Molecule.loads(self) -> List<Int> {
  claim result.size == @atoms.size
  claim every atom, load in result { load == load_of(@bonds, atom) }

  var loads = List.filled(@atoms.size, 0)
  for bond in @bonds {
    loads[bond.low] += bond.kind.order
    loads[bond.high] += bond.kind.order
  }

  loads
}

// Returns the first atom of each piece that no bonds join to the molecule's first atom, in order.
pub fn Molecule.loose_pieces(self) -> List<Size> {
  var pieces = UnionFind(), loose = List<Size>()
  for bond in @bonds { _ = pieces.union(bond.low, bond.high) }
  for atom, first in pieces.labels(@atoms.size) {
    if atom == first and atom > 0 { loose.push(atom) }
  }

  loose
}

// Any word that's spelled like an element's symbol counts, since users can add elements.
pub fn is_symbol(word: Str) -> Bool {
  word.get(0) is some('A'..='Z') and word.bytes[1..].all(letter => letter is 'a'..='z')
}
