// The atom-and-bond list, in which atoms are numbered from 1.
import ./molecule { Molecule }

pub fn write(molecule: Molecule) -> Text {
  var text = ""
  for at, atom in molecule.atoms {
    origin = if atom.is_implied { "implied" } else { "at {atom.place}" }
    text.add("  atom {at + 1} {atom.element.pad_end(2)}  # {origin}\n")
  }

  for bond in molecule.bonds.sorted_by(bond => (bond.low, bond.high)) {
    text.add("  bond {bond.low + 1} {bond.high + 1} {bond.kind.name}\n")
  }

  text
}
