import ./helpers { drawn }

fn difference_of(left: Str, right: Str) -> Difference? {
  if compare(drawn(left), drawn(right)) is :different(difference) { difference } else { none }
}

test "different drawings of one molecule match" {
  expect difference_of("CH3-CH2-OH", each("HO-C-C", "/\\OH", "EtOH", "O\n|\nC\n \\\n  Me")) is none
  expect difference_of("Ph-H", " //\\\n|  ||\n \\\\/") is none
}

test "a match makes no claim about shape" { expect difference_of("\\=/", "\\=\\") is none }

test "a mismatch says what differs" {
  expect difference_of("C-C-O", "C-O-C") == :arrangement
  expect difference_of("C-C-O", "C-C-N") == :atoms
  expect difference_of("C=C-O", "C-C=O") == :bond_kinds
  expect difference_of("C-C", "C=C") == :bond_kinds
  expect difference_of("SH2", "SH4") == :hydrogens
}

test "the two ways to place the double bonds in ortho-xylene don't match" {
  across = `
    C-C=C-Me
    ||  |
    C-C=C-Me
    `
  between = `
    C=C-C-Me
    |   ||
    C=C-C-Me
    `
  expect difference_of(across, between) == :bond_kinds
}

test "decalin and bicyclopentyl look alike from every atom, but don't match" {
  decalin = `
     / \ / \
    |   |   |
     \ / \ /
    `
  bicyclopentyl = `
    C-C     C-C
    |  \   /  |
    |   C-C   |
    |  /   \  |
    C-C     C-C
    `
  expect difference_of(decalin, bicyclopentyl) == :arrangement
}

test "the check refuses a wrong pairing" {
  (left, right) = (drawn("Cl-N=O"), drawn("O=N-Cl"))
  expect confirms(left, right, [2, 1, 0])
  expect not confirms(left, right, [0, 1, 2]) and not confirms(left, right, [2, 1, 1])
  expect not confirms(left, right, [2, 1]) and not confirms(left, right, [3, 1, 0])
  expect not confirms(left, drawn("O=N=Cl"), [2, 1, 0])
}

test "a comparison of joins pays no attention to the kinds of bond" {
  expect compare_joins(drawn("HS#SH"), drawn("HS-SH")) is :same(_)
  expect compare_joins(drawn("C=C-O"), drawn("C-C=O")) == :different(:hydrogens)
  expect compare_joins(drawn("C-C"), drawn("C=C")) == :different(:hydrogens)
  expect compare_joins(drawn("C-C-O"), drawn("C-O-C")) == :different(:arrangement)
  expect compare_joins(drawn("C-C-O"), drawn("C-C-N")) == :different(:atoms)
}
