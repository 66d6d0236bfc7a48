import ./helpers { drawn, outcome }
import ./matching

table Use   | picture: Str   | formula: Str {
  methyl    | "Me-OH"        | "CH4O"
  ethyl     | "EtOC2H5"      | "C4H10O"
  isopropyl | "iPr-Br"       | "C3H7Br"
  butyl     | "HO-tBu"       | "C4H10O"
  phenyl    | "H5C6-C6H5"    | "C12H10"
  benzyl    | "BnCl"         | "C7H7Cl"
  carbonyl  | "CH3-CO-CH3"   | "C3H6O"
  sulfoxide | "Me2SO"        | "C2H6OS"
  sulfone   | "Me-SO2-NH2"   | "CH5NO2S"
  carbinol  | "CH3-CHOH-CH3" | "C3H8O"
  acetyl    | "Ph-NHAc"      | "C8H9NO"
  aldehyde  | "OHC-CHO"      | "C2H2O2"
  acid      | "HOOC-CH2CO2H" | "C3H4O4"
  ester     | "CH3COOCH3"    | "C3H6O2"
  nitrile   | "CH3CN"        | "C2H3N"
  sulfonic  | "Ph-SO3H"      | "C6H6O3S"
  amine     | "NMe3"         | "C3H9N"
}

test "the standard abbreviations expand" {
  use = each(Use.all)
  expect outcome(use.picture) == use.formula
}

test "an abbreviation has to make just the bonds that it's defined with" {
  expect outcome("Me-Ph-OH") == "1:4: Ph is defined to make 1 bond, but makes 2 here"
  expect outcome("Me-CO") == "1:4: CO is defined to make 2 bonds, but makes 1 here"
  expect outcome("Et") == "1:1: Et is defined to make 1 bond, but makes 0 here"
}

test "a backward spelling doesn't steal from the atom before it" {
  expect outcome("CH3CO-Cl") == "C2H3ClO"
  expect drawn("CH3CO-Cl").bonds.count(bond => bond.kind == :double) == 1
  expect outcome("CH2OHCH2OH").starts_with("1:1: its label leaves this C short")
}

test "a supplied backward spelling doesn't steal from the atom before it" {
  butanol = drawn("CH3CH2CHMeOH", "OMe, MeO: *-O-Me")
  expect matching.compare(butanol, drawn("Et-CHMe-OH")) is :same(_)
  expect outcome("PhNCO", "NC: *-C#N").contains("leaves this N short")
  expect outcome("CH3CO2NH2", "NO2, O2N:\n  O\n  ||\n*-N=O").contains("doesn't show how")
}

test "a supplied name isn't backward just because it starts with an H" {
  expect outcome("CH3OHEX", "HEX: *-CH2CH2CH2CH2CH2CH3") == "C7H16O"
}

test "a stroke at a pendant goes to its center, unless the pendant looks like part of a chain" {
  expect outcome("Me-NMe-Me") == "C3H9N"
  expect outcome("OCN-Ph") == """
    1:1: CN is defined to make 1 bond, but makes 2 here
    1:1: its label leaves this O short of a bond, so draw the group with strokes
    """
}

test "a digit after a name that ends in one isn't taken for a count" {
  expect outcome("OC2H52").contains("isn't made of known")
}

test "the user's definitions build on earlier ones, and replace the standard ones" {
  supplied = `
    # Mine: these are for the tests.
    Vi, Vinyl: *-C=C

    Allyl:
        /\Vi
       *
    Bn: *-CO-Ph
    `
  expect outcome("Vinyl-Cl", supplied) == "C2H3Cl"
  expect outcome("Allyl-OH", supplied) == "C3H6O"
  expect outcome("Bn-OH", supplied) == "C7H6O2"
}

test "a supplied name that's spelled with other names takes no count" {
  expect outcome("COCl2", "COCl: *-CO-Cl") == "CCl2O"
  expect outcome("CH2Cl2", "CH2Cl: *-CH2-Cl") == "CH2Cl2"
  expect outcome("SMe2", "SMe: *-S-Me") == "C2H6S"
  expect outcome("MeO2C-CH3", "MeO: *-O-Me")
    == "1:1: MeO2C has a count after MeO, so draw the group with strokes"
}

test "a supplied name that's spelled with other names gets its label no hydrogens" {
  expect outcome("MeOC-CH3", "MeO: *-O-Me").starts_with("1:4: its label leaves this C short")
}

test "a bad definition is refused where it is" {
  expect outcome("C", "*-C") == "1:1: expected a name and a colon, as in Me: *-CH3"
  expect outcome("C", "Cl: *-C") == "1:1: Cl is an element"
  expect outcome("C", "X: *-C\nX: *-N") == "2:1: X is defined twice"
  expect outcome("C", "X: *-X").starts_with("1:6: X isn't made of known")
  expect outcome("C", "X:\nY: *-C") == "1:1: there's no drawing"
  expect outcome("C", each("t-Bu: *-C", ": *-C", "2X: *-C")).starts_with("1:1: a name is")
  expect outcome("C", each("X: C", "X: *", "X: *-*", "X: *-C-O-*"))
    .starts_with("1:1: a group needs")
}

test "a star means nothing outside a definition" {
  expect outcome("*-C").starts_with("1:1: '*' is neither")
}
