import ./helpers { drawn, is_same, outcome }
import ./hydrogens
import ./valences { Valences }

test "a label holds an atom with its pendants on either side" {
  expect outcome(each("CH3-CH2-OH", "HO-CH2-CH3", "H3C-H2C-HO", "/\\OH")) == "C2H6O"
  expect outcome(each("CHCl3", "Cl3C-H", "Cl2HC-Cl")) == "CHCl3"
  expect outcome(each("H2O", "OH2", "HOH")) == "H2O"
}

test "a stroke at any character of a label goes to its central atom" {
  molecule = drawn(each("CH3\n|\nF", "CH3\n |\n F", "CH3\n  |\n  F", "H3C\n|\nF"))
  expect molecule.atoms[0].element == "C"
  expect molecule.loads() == [4, 1, 1, 1, 1]
}

test "two atoms that each make one bond can share a label" {
  expect outcome("HCl") == "ClH"
  expect outcome("Cl2") == "Cl2"
}

test "a chain takes each stroke at the atom that it touches" {
  expect outcome(each("CH3CH2OH", "CH3CH2-OH", "HOCH2-CH3", "H3CO-CH3", "CH3-OCH3")) == "C2H6O"
  expect outcome("CH3CHCH3\n   |\n   OH") == "C3H8O"
  expect outcome("Cl-CH2CH2-OH") == "C2H5ClO"
}

test "a chain that would need more hydrogens isn't guessed at" {
  expect outcome("CH3-CHCH2") == """
    1:5: its label leaves this C short of a bond, so draw the group with strokes
    1:7: its label leaves this C short of a bond, so draw the group with strokes
    """
  expect outcome("CH3CHCH3\n|\nOH").starts_with("1:4: its label leaves this C short")
}

test "a bare formula or an unknown name is reported" {
  label = each("C2H6O", "NO3", "H3", "HClF")
  expect outcome(label) == "1:1: {label} doesn't show how its atoms are joined"
  expect outcome(each("Hello", "CH0", "CH12", "2C", "ch3")).contains("isn't made of known")
}

test "a label with an abbreviation in capitals gets no more hydrogens" {
  short = "its label leaves this C short of a bond, so draw the group with strokes"
  expect outcome("H3COC-CH3") == "1:5: {short}"
  expect outcome("CH3-CHCN") == "1:5: {short}"
  expect outcome("CH3-CHR1", "R1: *-CH3") == "1:5: {short}"
  expect outcome("C", "X: *-CHCN") == "1:6: {short}"
}

test "an abbreviation in capitals takes no count" {
  expect outcome("H3CO2C-CH3")
    == "1:1: H3CO2C has a count after H3CO, so draw the group with strokes"
  expect outcome(each("CH2CN2", "CN2", "CH3CN1")).contains("has a count after CN")
  expect outcome("CH2TMS2", "TMS: *-SiMe3").contains("has a count after TMS")
  expect outcome("C", "X: *-CHCN2").starts_with("1:6: CHCN2 has a count after CN")
}

test "a name with a small letter takes a count, and its center is filled" {
  expect outcome("CH2Ph2") == "C13H12"
  expect outcome("MeC-CH3") == "C3H8"
}

test "an abbreviation keeps the hydrogens that its definition implies" {
  expect outcome("C6H5CH3") == "C7H8"
  expect outcome("CH3VI", "VI: *-C=C") == "C3H6"
}

table Typed | label: Str       | with_dashes: Str {
  amine     | "H3CNHCH3"       | "CH3-NH-CH3"
  primary   | "H3CNH2"         | "CH3-NH2"
  dichloro  | "Cl2CHOCH3"      | "Cl2CH-O-CH3"
  isopropyl | "Me2CHOCH3"      | "iPr-O-CH3"
  glycol    | "OHCH2CH2OH"     | "HO-CH2-CH2-OH"
  glycerol  | "OHCH2CHOHCH2OH" | "HO-CH2-CHOH-CH2-OH"
  butanol   | "Me3COH"         | "tBu-OH"
  alkoxide  | "Me3CNa"         | "tBu-Na"
  fluoro    | "F3CO-CH3"       | "F3C-O-CH3"
  hydroxy   | "OHCH2-Cl"       | "HO-CH2-Cl"
  nitrile   | "Me3CNHCH2CN"    | "tBu-NH-CH2-C#N"
  sulfoxide | "CH3SOCH3"       | "Me2S=O"
  formyl    | "OHCCH2OCH3"     | "O=CH-CH2-O-CH3"
}

test "capitals are the longest abbreviations that leave the label sound, or else elements" {
  chain = each(Typed.all)
  expect is_same(drawn(chain.label), drawn(chain.with_dashes))
}

test "a label's strokes decide how it's read" {
  expect is_same(drawn("CH3CHOCH3\n   |\n   CH3"), drawn("iPr-O-CH3"))
  expect is_same(drawn("Cl\n  \\\n   CH2-CH=CHOCH3"), drawn("Cl-CH2-CH=CH-O-CH3"))
  expect is_same(drawn("  F\n  |\n/\\CHOCH3"), drawn("Et-CHF-O-CH3"))
  expect is_same(drawn("N#CO-CH3"), drawn("N#C-O-CH3"))
}

test "a reading isn't taken if it would leave a stroke between two atoms" {
  expect outcome("Me2COH\n   |\n   F") == "C3H7FO"
  expect outcome("MeCOH\n  ||\n  O") == "1:3: CO is defined to make 2 bonds, but makes 4 here"
  expect outcome("MeCOH\n ||\n O") == "C2H4O2"
}

test "capitals also give way in a supplied name, and in a definition" {
  expect is_same(drawn("CH3NH2", "NH: *-NH-*"), drawn("CH3-NH2"))
  expect is_same(drawn("CH3CONH2", "CONH: *-CO-NH2"), drawn("Ac-NH2"))
  expect is_same(drawn("X-Cl", "X: F3CO-*"), drawn("F3C-O-Cl"))
}

test "vinyl alcohol without its double bond isn't taken for an aldehyde" {
  expect outcome("CH2CHOH").starts_with("1:1: its label leaves this C short")
}

test "a stroke that's uncertain is reported, and the label that it's near isn't" {
  expect outcome("OHCH2-") == "1:6: this stroke's right endpoint is uncertain: it ends at no atom"
  expect outcome("OHCH2-C\n      ||\n      |")
    == "2:7: strokes that lie side by side have to start and end together"
}

test "a backward chain is reported, and not called overloaded" {
  expect outcome("H3CH2CO-CH3")
    == "1:3: the hydrogens on both sides would overload this C, so draw the group with strokes"
  expect outcome(each("H3CH2COH", "HOH2CNH2", "H2CH2Ph")).contains("hydrogens on both sides")
  expect outcome("C", "X: H3CH2CO-*").starts_with("1:6: the hydrogens on both sides")
}

test "hydrogens on both sides are read if they fit, counting the strokes" {
  expect outcome("HCH2CH3") == "C2H6"
  expect outcome("F-HCH2CH3").starts_with("1:4: the hydrogens on both sides")
}

test "an atom is still overloaded if it's the only center, or its hydrogens are on one side" {
  molecule = drawn(each("H3CH3", "H2CH2Cl", "H2CH2-CH3", "H4CCH3", "H3CCH3CH3", "HOCH4", "H5C2CH4"))
  expect hydrogens.overloaded(molecule, Valences.standard()).size == 1
}

test "an abbreviation such as CN only hangs from the atom after it if it starts the label" {
  expect is_same(drawn("Me2CHOCOCH3"), drawn("CH3-CO-O-iPr"))
  expect is_same(drawn("H3CNHSH"), drawn("CH3-NH-SH"))
  expect is_same(drawn("CNCH2CN"), drawn("N#C-CH2-C#N"))
  expect is_same(drawn("CH3CHCNCH3"), drawn("iPr-C#N"))
  expect is_same(drawn("Me2CHSCOCH3", "CHS: *-CH=S"), drawn("CH3-CO-S-iPr"))
}

test "SO and SO2 have no hydrogen of their own label" {
  expect is_same(drawn(each("CH3SOH", "HOSCH3", "CH3-SOH")), drawn("CH3-S-OH"))
  expect is_same(drawn("HSOCH3"), drawn("HS-O-CH3"))
  expect is_same(drawn("CH3SO2CH3"), drawn("CH3-SO2-CH3"))
  expect outcome("CH3-SO2-H") == "CH4O2S"
}

test "a label is reported if its longest names give a reading that no chemist means" {
  label = each("PhCNO", "PhCHOCH2", "H3COCNMeCH3")
  expect outcome(label).starts_with("1:1: {label} doesn't show what C")
  expect outcome(each("CH3SO2H", "HSO2CH3", "H2SO")).contains("doesn't show what H joins")
  expect outcome("PhOMeCH2", "OMe: *-O-Me").starts_with("1:")
  expect outcome("C", "X: *-SO2H").starts_with("1:6: SO2H doesn't show what H joins")
}

test "a label is reported if it's another sound molecule without its backward name" {
  expect outcome("OHCH2COOH")
    == "1:1: this label is another molecule if OHC isn't a group, so draw it with strokes"
  expect outcome(each("OHCH2COCH3", "HOOCH2COCH3", "OHCH2CO-CH3", "OHCOCH3"))
    .contains("another molecule")
  expect outcome("CH3SOCH3", "CH3SO: CH3-S-O-*").contains("if CH3SO isn't a group")
  expect outcome("C", "X: OHCH2CO-*").starts_with("1:4: this label is another molecule")
}

test "a backward name stands if the label is unsound without it, or the same molecule" {
  expect is_same(drawn("OHCCHO"), drawn("O=CH-CH=O"))
  expect is_same(drawn("HOOCH2C-CH3"), drawn("Et-COOH"))
  expect is_same(drawn("H3COCH3"), drawn("Me-O-Me"))

  // These are the same molecule both ways, with other letters for its atoms.
  expect is_same(drawn(each("OHCH2COH", "OHCH2CO-H")), drawn("HO-CH2-CHO"))
  expect is_same(drawn(each("HOOCH2COOH", "HOOCH2CO-OH")), drawn("HO-O-CH2-COOH"))
}

test "a chain that's only sound with dashes is reported, and not called overloaded" {
  expect outcome("F3CH2CO-CH3")
    == "1:3: its label overloads this C, but would be sound with dashes between its groups"
  expect outcome(each("CH3H2COH", "F3CH2CNH2", "CH3Me2COH", "CH3CHCNH2COH", "CHOHClCOCH2H2COH"))
    .contains("would be sound with dashes")
  expect outcome("C", "X: F3CH2CO-*").starts_with("1:6: its label overloads this C")
  expect outcome("F3C-H2C-O-CH3") == "C3H5F3O"
  expect outcome("CH3-H2C-OH") == "C2H6O"
}

test "a wide stroke is reported if it rules out a reading that would put the label in doubt" {
  uncertain = "this stroke's lower endpoint is uncertain: it could end at either of two atoms"
  expect outcome("    O\n    ||\n{each("OHCH2S-CH3", "OHCH2CCl2COH")}") == "2:5: {uncertain}"
  expect outcome("     O\n     ||\nHOOCH2C-CH3") == "2:6: {uncertain}"
  expect outcome("     O\n     ||\nMeOCH2C-CH3", "MeOC: *-CO-Me") == "2:6: {uncertain}"
}

test "a wide stroke over a center and its own pendants is read" {
  expect outcome("   O\n   ||\nOHCHC") == "C2H2O2"
  expect is_same(drawn("  O\n  ||\nMeOS-CH3", "MeO: *-O-Me"), drawn("Me-O-SO-Me"))
  expect hydrogens.overloaded(drawn("    O\n    ||\nOHCH2C=CH2"), Valences.standard()).size == 1
}
