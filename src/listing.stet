// The atom-and-bond list, which the command writes and a job file can hold.
import ./molecule { Atom, Bond, BondKind, Molecule, is_symbol }
import ./source { Line, unreadable }

pub fn write(molecule: Molecule) -> Text {
  var text = ""
  for at, atom in molecule.atoms {
    origin = if atom.is_implied { "implied" } else { "at {atom.place}" }
    text.add("  atom {at + 1} {atom.element.pad_end(2)}  # {origin}\n")
  }

  for bond in molecule.bonds.sorted_by(bond => (bond.low, bond.high)) {
    text.add("  bond {bond.low + 1} {bond.high + 1} {bond.kind.name}\n")
  }

  text
}

// Whether some lines are meant as a list, and not as a drawing.
pub fn is_listing(lines: [Line]) -> Bool {
  lines.any(line => line.words() is ["atom" | "bond", ..])
}

// Reads a list, whose lines may come in any order, and whose atoms may have any word for a name.
pub fn read(lines: [Line]) -> Molecule {
  var molecule = Molecule(), named = Map<Text, Size>()
  for line in lines {
    match line.words() {
      [] | ["bond", ..] => {}
      ["atom", name, element] if is_symbol(element) => {
        if named.has(name) { fail unreadable(line.start(), "atom {name} is listed twice") }
        named[name] = molecule.add_atom(Atom { element, place: line.start() })
      }
      else => fail unreadable(line.start(), expected_line)
    }
  }

  var joined = Set<(Size, Size)>()
  for line in lines {
    if line.words() is not ["bond", ..] { continue }

    bond = read_bond(line, named)
    if not joined.add((bond.low, bond.high)) {
      fail unreadable(line.start(), "those atoms are already joined")
    }

    molecule.add_bond(bond.low, bond.high, bond.kind)
  }

  molecule
}

const expected_line = "expected a line such as: atom 1 C, or: bond 1 2 single (or double or triple)"

fn read_bond(line: Line, named: Map<Text, Size>) -> Bond {
  [_, one, other, kind_name] = line.words() else fail unreadable(line.start(), expected_line)
  kind = BondKind.from_name(kind_name) else fail unreadable(line.start(), expected_line)
  for name in [one, other] {
    if not named.has(name) { fail unreadable(line.start(), "there's no atom {name}") }
  }

  if one == other {
    fail unreadable(line.start(), "atom {one} can't be joined to itself")
  }

  Bond.between(named[one], named[other], kind)
}
