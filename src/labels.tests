import ./helpers { drawn, outcome }

test "a label holds an atom with its pendants on either side" {
  expect outcome(each("CH3-CH2-OH", "HO-CH2-CH3", "H3C-H2C-HO", "/\\OH")) == "C2H6O"
  expect outcome(each("CHCl3", "Cl3C-H", "Cl2HC-Cl")) == "CHCl3"
  expect outcome(each("H2O", "OH2", "HOH")) == "H2O"
}

test "a stroke at any character of a label goes to its central atom" {
  molecule = drawn(each("CH3\n|\nF", "CH3\n |\n F", "CH3\n  |\n  F", "H3C\n|\nF"))
  expect molecule.atoms[0].element == "C"
  expect molecule.loads() == [4, 1, 1, 1, 1]
}

test "two atoms that each make one bond can share a label" {
  expect outcome("HCl") == "ClH"
  expect outcome("Cl2") == "Cl2"
}

test "a chain takes each stroke at the atom that it touches" {
  expect outcome(each("CH3CH2OH", "CH3CH2-OH", "HOCH2-CH3", "H3CO-CH3", "CH3-OCH3")) == "C2H6O"
  expect outcome("CH3CHCH3\n   |\n   OH") == "C3H8O"
  expect outcome("Cl-CH2CH2-OH") == "C2H5ClO"
}

test "a chain that would need more hydrogens isn't guessed at" {
  expect outcome("CH3-CHCH2") == """
    1:5: its label leaves this C short of a bond, so draw the group with strokes
    1:7: its label leaves this C short of a bond, so draw the group with strokes
    """
  expect outcome("CH3CHCH3\n|\nOH").starts_with("1:4: its label leaves this C short")
}

test "a bare formula or an unknown name is reported" {
  label = each("C2H6O", "NO2", "H3", "HClF")
  expect outcome(label) == "1:1: {label} doesn't show how its atoms are joined"
  expect outcome(each("Hello", "CH0", "CH12", "2C", "ch3")).contains("isn't made of known")
}

test "a label with an abbreviation in capitals gets no more hydrogens" {
  short = "its label leaves this C short of a bond, so draw the group with strokes"
  expect outcome("H3COC-CH3") == "1:5: {short}"
  expect outcome("CH3-CHCN") == "1:5: {short}"
  expect outcome("CH3-CHR1", "R1: *-CH3") == "1:5: {short}"
  expect outcome("C", "X: *-CHCN") == "1:6: {short}"
}

test "an abbreviation in capitals takes no count" {
  expect outcome("H3CO2C-CH3")
    == "1:1: H3CO2C has a count after H3CO, so draw the group with strokes"
  expect outcome(each("CH2CN2", "CN2", "CH3CN1")).contains("has a count after CN")
  expect outcome("CH2TMS2", "TMS: *-SiMe3").contains("has a count after TMS")
  expect outcome("C", "X: *-CHCN2").starts_with("1:6: CHCN2 has a count after CN")
}

test "a name with a small letter takes a count, and its center is filled" {
  expect outcome("CH2Ph2") == "C13H12"
  expect outcome("MeC-CH3") == "C3H8"
}

test "an abbreviation keeps the hydrogens that its definition implies" {
  expect outcome("C6H5CH3") == "C7H8"
  expect outcome("CH3VI", "VI: *-C=C") == "C3H6"
}
