test "a double bond loads both of its atoms twice" {
  var molecule = Molecule()
  for element in ["C", "C", "O", "He"] {
    _ = molecule.add_atom(Atom { element, place: Place { line: 1, column: 1 } })
  }

  molecule.add_bond(1, 0, :single)
  molecule.add_bond(1, 2, :double)
  expect molecule.loads() == [1, 3, 2, 0]
  expect molecule.bonds[0] == Bond { low: 0, high: 1, kind: :single }
}
