import ./helpers { drawn }
import ./hydrogens
import ./molecule { Atom, BondKind }
import ./source { Place }
import ./valences { Valences }

fn flagged(molecule: Molecule, valences: Valences = Valences.standard()) -> List<Text> {
  hydrogens.overloaded(molecule, valences).map(at => molecule.atoms[at].element)
}

test "a nitro group that's drawn out isn't flagged, whatever it's joined to" {
  rest = each("CH3", "H", "OH", "Ph", "Cl")
  expect flagged(drawn("  O\n  ||\nO=N-{rest}")).is_empty()
  expect flagged(drawn("  O O\n || ||\nO=N-N=O")).is_empty()
}

test "a nitro group doesn't excuse the atoms near it" {
  expect flagged(drawn("  O\n  ||\nO=N-CH4")) == ["C"]
  expect flagged(drawn("  O\n  ||\nO=N-N=O\n    |\n    CH3")) == ["N"]
  expect flagged(drawn("    O\n    ||\nH3C-N=O-CH3")) == ["O"]
}

test "a nitro group is sound whatever the table says of N" {
  var valences = Valences.standard()
  valences.read(source.lines(each("N 2", "N 3 4", "N 3 5")))
  expect flagged(drawn("  O\n  ||\nO=N-CH3"), valences).is_empty()
}

// Up to four neighbors of each sort, in every order, with the center before or after them.
test "of all atoms with too many bonds, only the N of a nitro group is let off" {
  sorts = ["O", "C", "S"].flat_map(element => BondKind.all.map(kind => (element, kind)))
  place = Place { line: 1, column: 1 }
  (element, size) = (each("N", "B", "C"), each(0..=4))
  var nitro_groups = 0
  for choice in 0..sorts.size.pow(size) {
    arms = List.filled_by(size, at => sorts[choice / sorts.size.pow(at) % sorts.size])
    var molecule = Molecule()
    center = choice % (size + 1)
    var elements = arms.map(arm => arm.0)
    elements.insert(center, element)
    for symbol in elements { _ = molecule.add_atom(Atom { element: symbol, place }) }
    for at, arm in arms { molecule.add_bond(center, at + Int(at >= center), arm.1) }

    is_nitro = element == "N"
      and size == 3
      and arms.count(arm => arm.0 == "O" and arm.1 == :double) == 2
      and arms.any(arm => arm.1 == :single)
    has_too_many = arms.sum(arm => Int(arm.1.order)) > if element == "C" { 4 } else { 3 }
    expect hydrogens.overloaded(molecule, Valences.standard()).has(center)
      == (has_too_many and not is_nitro)
    nitro_groups += Int(is_nitro)
  }

  expect nitro_groups == if element == "N" and size == 3 { 9 } else { 0 }
}
