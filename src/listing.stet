// The atom-and-bond list, which the command writes and a job file can hold.
import ./molecule { Atom, Bond, BondKind, Molecule, is_symbol }
import ./source { Line, place_text, unreadable }

// Atoms are numbered from 1, and their comments line up if no symbol has more than two letters.
pub spec fn atom_line(at: Int, atom: Atom) -> [u8] {
  origin = if atom.is_implied { "implied".bytes } else { "at " + place_text(atom.place) }
  "  atom " + signed_decimal(at + 1) + " " + atom.element.pad_end(2).bytes + "  # " + origin + "\n"
}

pub spec fn bond_line(bond: Bond) -> [u8] {
  kind = match bond.kind {
    :single => "single"
    :double => "double"
    :triple => "triple"
  }

  "  bond " + signed_decimal(bond.low + 1) + " " + signed_decimal(bond.high + 1) + " " + kind + "\n"
}

// Whether a text has one line for each atom, in order, and then one for each bond, and no others.
pub spec fn is_list_of(text: [u8], molecule: Molecule) -> Bool {
  atom_lines = range_list(0, molecule.atoms.size).flat_map(at => atom_line(at, molecule.atoms[at]))
  any bonds: List<Bond> {
    is_permutation(bonds, molecule.bonds)
      and text == atom_lines + bonds.flat_map(bond => bond_line(bond))
  }
}

pub fn write(molecule: Molecule) -> Text {
  claim is_list_of(result, molecule)

  var text = ""
  for at, atom in molecule.atoms {
    invariant text.bytes
      == range_list(0, at).flat_map(done => atom_line(done, molecule.atoms[done]))

    origin = if atom.is_implied { "implied" } else { "at {atom.place}" }
    text.add("  atom {at + 1} {atom.element.pad_end(2)}  # {origin}\n")
  }

  spec atom_lines = text
  bonds = molecule.bonds.sorted_by(bond => (bond.low, bond.high))
  for at, bond in bonds {
    invariant text.bytes == atom_lines.bytes + bonds[..at].flat_map(bond => bond_line(bond))

    text.add("  bond {bond.low + 1} {bond.high + 1} {bond.kind.name}\n")
  }

  text
}

// Whether some lines are meant as a list, and not as a drawing.
pub fn is_listing(lines: [Line]) -> Bool {
  lines.any(line => line.words() is ["atom" | "bond", ..])
}

// Reads a list, whose lines may come in any order, and whose atoms may have any word for a name.
pub fn read(lines: [Line]) -> Molecule {
  var molecule = Molecule(), named = Map<Text, Size>()
  for line in lines {
    match line.words() {
      [] | ["bond", ..] => {}
      ["atom", name, element] if is_symbol(element) => {
        if named.has(name) { fail unreadable(line.start(), "atom {name} is listed twice") }
        named[name] = molecule.add_atom(Atom { element, place: line.start() })
      }
      else => fail unreadable(line.start(), expected_line)
    }
  }

  var joined = Set<(Size, Size)>()
  for line in lines {
    if line.words() is not ["bond", ..] { continue }

    bond = read_bond(line, named)
    if not joined.add((bond.low, bond.high)) {
      fail unreadable(line.start(), "those atoms are already joined")
    }

    molecule.add_bond(bond.low, bond.high, bond.kind)
  }

  molecule
}

const expected_line = "expected a line such as: atom 1 C, or: bond 1 2 single (or double or triple)"

fn read_bond(line: Line, named: Map<Text, Size>) -> Bond {
  [_, one, other, kind_name] = line.words() else fail unreadable(line.start(), expected_line)
  kind = BondKind.from_name(kind_name) else fail unreadable(line.start(), expected_line)
  for name in [one, other] {
    if not named.has(name) { fail unreadable(line.start(), "there's no atom {name}") }
  }

  if one == other {
    fail unreadable(line.start(), "atom {one} can't be joined to itself")
  }

  Bond.between(named[one], named[other], kind)
}
