import ./formula
import ./source { Place }

// An atom with single bonds to some fluorines.
fn fluoride(element: Str, fluorines: Int) -> Molecule {
  var molecule = Molecule()
  place = Place { line: 1, column: 1 }
  center = molecule.add_atom(Atom { element, place })
  for _ in 0..fluorines {
    fluorine = molecule.add_atom(Atom { element: "F", place })
    molecule.add_bond(center, fluorine, :single)
  }

  molecule
}

fn filled_formula(element: Str, fluorines: Int) -> Text {
  formula.of(fill(fluoride(element, fluorines), Valences.standard()).atoms)
}

test "an atom is filled up to the next normal number of bonds" {
  expect filled_formula("C", 0) == "CH4"
  expect filled_formula("C", 3) == "CHF3"
  expect filled_formula("C", 4) == "CF4"
  expect filled_formula("S", 0) == "H2S"
  expect filled_formula("S", 2) == "F2S"
  expect filled_formula("S", 3) == "F3HS"
  expect filled_formula("H", 0) == "H2"
}

test "an overloaded atom is flagged, and gets no hydrogen" {
  expect filled_formula("C", 5) == "CF5"
  expect overloaded(fluoride("C", 5), Valences.standard()) == [0]
  expect overloaded(fluoride("S", 7), Valences.standard()) == [0]
  expect overloaded(fluoride("S", 6), Valences.standard()).is_empty()
  expect overloaded(fluoride("Zz", 9), Valences.standard()).is_empty()
}
