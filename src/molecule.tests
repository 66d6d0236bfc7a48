test "a double bond loads both of its atoms twice" {
  var molecule = Molecule()
  for element in ["C", "C", "O", "He"] {
    _ = molecule.add_atom(Atom { element, place: Place { line: 1, column: 1 } })
  }

  molecule.add_bond(1, 0, :single)
  molecule.add_bond(1, 2, :double)
  expect molecule.loads() == [1, 3, 2, 0]
  expect molecule.bonds[0] == Bond { low: 0, high: 1, kind: :single }
}

test "each piece but the first is known by its first atom" {
  var molecule = Molecule()
  expect molecule.loose_pieces().is_empty()
  for _ in 0..5 {
    _ = molecule.add_atom(Atom { element: "C", place: Place { line: 1, column: 1 } })
  }

  molecule.add_bond(4, 0, :single)
  molecule.add_bond(3, 1, :single)
  expect molecule.loose_pieces() == [1, 2]
  molecule.add_bond(3, 4, :single)
  expect molecule.loose_pieces() == [2]
}
