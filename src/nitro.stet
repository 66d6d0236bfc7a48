// Recognizes a nitro group, whose N is sound though it makes more bonds than the table allows.
import ./molecule { Bond, Molecule, load_of }

// The N has a double bond to each of two O atoms, and one single bond to the rest.
pub const oxygens = 2
pub const bonds = 5

pub spec fn is_double_to_oxygen(molecule: Molecule, bond: Bond, from: Int) -> Bool {
  bond.kind == :double
    and ((bond.low == from and molecule.atoms.get(bond.high)?.element == "O")
      or (bond.high == from and molecule.atoms.get(bond.low)?.element == "O"))
}

pub spec fn oxygens_at(molecule: Molecule, at: Int) -> Int {
  molecule.bonds.count(bond => is_double_to_oxygen(molecule, bond, at))
}

// Whether an atom is the N of a nitro group.
pub spec fn is_center(molecule: Molecule, at: Int) -> Bool {
  molecule.atoms.get(at)?.element == "N"
    and oxygens_at(molecule, at) == 2
    and load_of(molecule.bonds, at) == 2 + 2 + 1
}

// Returns, for each atom, whether it's the N of a nitro group.
pub fn centers(molecule: Molecule) -> List<Bool> {
  claim result.size == molecule.atoms.size
  claim every at, is_found in result { is_found == is_center(molecule, at) }

  var to_oxygen = List.filled(molecule.atoms.size, 0)
  for done, bond in molecule.bonds {
    invariant every at, count in to_oxygen {
      count == molecule.bonds[..done].count(each => is_double_to_oxygen(molecule, each, at))
    }

    if bond.kind != :double { continue }
    if molecule.atoms[bond.high].element == "O" { to_oxygen[bond.low] += 1 }
    if molecule.atoms[bond.low].element == "O" { to_oxygen[bond.high] += 1 }
  }

  loads = molecule.loads()
  List.filled_by(loads.size, at => {
    molecule.atoms[at].element == "N" and to_oxygen[at] == oxygens and loads[at] == bonds
  })
}
