import ./abbreviations
import ./drawing
import ./helpers { drawn, is_same, is_same_or_both_reported, outcome, read }
import ./hydrogens
import ./molecule { Atom, BondKind }
import ./source { Place }
import ./valences { Valences }

fn flagged(molecule: Molecule, valences: Valences = Valences.standard()) -> List<Text> {
  hydrogens.overloaded(molecule, valences).map(at => molecule.atoms[at].element)
}

test "a nitro group that's drawn out isn't flagged, whatever it's joined to" {
  rest = each("CH3", "H", "OH", "Ph", "Cl")
  expect flagged(drawn("  O\n  ||\nO=N-{rest}")).is_empty()
  expect flagged(drawn("  O O\n || ||\nO=N-N=O")).is_empty()
}

test "a nitro group doesn't excuse the atoms near it" {
  expect flagged(drawn("  O\n  ||\nO=N-CH4")) == ["C"]
  expect flagged(drawn("  O\n  ||\nO=N-N=O\n    |\n    CH3")) == ["N"]
  expect flagged(drawn("    O\n    ||\nH3C-N=O-CH3")) == ["O"]
}

test "a nitro group is sound whatever the table says of N" {
  var valences = Valences.standard()
  valences.read(source.lines(each("N 2", "N 3 4", "N 3 5")))
  expect flagged(drawn("  O\n  ||\nO=N-CH3"), valences).is_empty()
}

// Up to four neighbors of each sort, in every order, with the center before or after them.
test "of all atoms with too many bonds, only the N of a nitro group is let off" {
  sorts = ["O", "C", "S"].flat_map(element => BondKind.all.map(kind => (element, kind)))
  place = Place { line: 1, column: 1 }
  (element, size) = (each("N", "B", "C"), each(0..=4))
  var nitro_groups = 0
  for choice in 0..sorts.size.pow(size) {
    arms = List.filled_by(size, at => sorts[choice / sorts.size.pow(at) % sorts.size])
    var molecule = Molecule()
    center = choice % (size + 1)
    var elements = arms.map(arm => arm.0)
    elements.insert(center, element)
    for symbol in elements { _ = molecule.add_atom(Atom { element: symbol, place }) }
    for at, arm in arms { molecule.add_bond(center, at + Int(at >= center), arm.1) }

    is_nitro = element == "N"
      and size == 3
      and arms.count(arm => arm.0 == "O" and arm.1 == :double) == 2
      and arms.any(arm => arm.1 == :single)
    has_too_many = arms.sum(arm => Int(arm.1.order)) > if element == "C" { 4 } else { 3 }
    expect hydrogens.overloaded(molecule, Valences.standard()).has(center)
      == (has_too_many and not is_nitro)
    nitro_groups += Int(is_nitro)
  }

  expect nitro_groups == if element == "N" and size == 3 { 9 } else { 0 }
}

test "NO2 and O2N are the group that's drawn out, with a dash or without" {
  typed = each("CH3-NO2", "CH3NO2", "H3CNO2", "MeNO2", "NO2-CH3", "NO2CH3", "O2NCH3", "CH3-O2N")
  expect is_same(drawn(typed), drawn("  O\n  ||\nO=N-CH3"))
}

test "NO2 and O2N have the limits of other abbreviations in capitals" {
  expect outcome("CH3-NO2-CH3") == "1:5: NO2 is defined to make 1 bond, but makes 2 here"
  expect outcome("CH3-CHNO2").starts_with("1:5: its label leaves this C short")
  expect outcome("CH2NO22").contains("isn't made of known")
  expect outcome("CH3O2N").contains("doesn't show how its atoms are joined")
  expect outcome("PhNO2CH2").contains("doesn't show what NO2 joins")
  expect outcome("CH3NO2-CH3").starts_with("1:1: NO2 is defined to make 1 bond")
}

test "a label that would join the group to its own H or alkali metal is reported" {
  (atom, group) = (each("H", "Li", "Na", "K", "H1"), each("NO2", "O2N"))
  label = each("{atom}NO2", "{group}{atom}")
  expect outcome(label) == "1:1: {label} may be a nitrite, so draw it with strokes"
  expect outcome("CH3-{label}").starts_with("1:5: {label} may be a nitrite")
  expect outcome("C", "X: *-{label}").starts_with("1:6: {label} may be a nitrite")
  expect is_same(drawn("{atom}-{group}"), drawn("  O\n  ||\nO=N-{atom}"))
}

test "a nitrite is reported even if the table makes its metal a center" {
  var vocabulary = abbreviations.standard()
  vocabulary.valences.read(source.lines("Na 0 1 2"))
  expect drawing.read(
    source.lines(each("NaNO2", "O2NNa", "ClNaNO2")),
    vocabulary,
  ) fails source.Unreadable { .. }
}

test "a label's H or metal may be joined to another of its atoms" {
  expect outcome("HONO2") == "HNO3"
  expect outcome("NaCH2NO2") == "CH2NNaO2"
  expect outcome("O2NNH2") == "H2N2O2"
  expect outcome("ClNO2") == "ClNO2"
}

test "a supplied NO2 replaces the standard one, and can be joined to its label's H" {
  // This isn't joined by its N, so it's a backward name, which only counts at a label's start.
  nitrite = "NO2: *-O-N=O"
  expect is_same(drawn("CH3-NO2", nitrite), drawn("CH3-O-N=O"))
  expect is_same(drawn("NO2Na", nitrite), drawn("Na-O-N=O"))
  expect is_same(drawn("HNO2", "NO2: *-NO2"), drawn("H-NO2"))
  expect is_same(drawn("O2NCH3", nitrite), drawn("CH3NO2"))
  expect outcome("O2NH", nitrite).contains("may be a nitrite")
}

// These give the last letter of `before`, or the first of `after`, a nitro group's oxygens.
fn drawn_out_last(before: Str) -> Text {
  indent = " ".repeat(before.size - 1)
  "{indent}O\n{indent}||\n{before}=O"
}

fn drawn_out_first(after: Str) -> Text { "  O\n ||\nO={after}" }

test "a nitro group that's drawn out can have its N in a longer label" {
  before = each("H3C", "Me3C", "Cl3C", "Me3CO", "OHCH2CH2", "Cl2CHOCH2", "H3CNH")
  expect is_same(drawn(drawn_out_last("{before}N")), drawn("{before}NO2"))
}

test "a nitro group is sound as typed, even if a stroke to an oxygen touches an abbreviation" {
  expect is_same(drawn(each("O=NMe=O", "  O\n ||\nMeN=O", "O\n||\nMeN=O")), drawn("CH3NO2"))
}

test "a chain that's only sound with dashes is reported, and its nitro group isn't blamed" {
  expect outcome(drawn_out_last("CH3H2CON"))
    == "3:1: its label overloads this C, but would be sound with dashes between its groups"
  expect outcome(drawn_out_first("NH2CCH3")).starts_with("3:3: its label overloads this N")
}

test "an N in a longer label only makes five bonds for two oxygens" {
  far = each("C", "S", "OH")
  expect outcome("   O\n   ||\nH3CN={far}").contains("doesn't show how its atoms are joined")
}

test "a chain is the same whether its nitro group is typed either way or drawn out" {
  set_time_limit(120s)
  vocabulary = abbreviations.standard()
  var compared = 0
  for middle in ["", "CH2", "O", "NH", "S", "CO", "SO", "SO2", "CHOH", "CMe2", "CH2O", "OCH2"] {
    for first in "Cl CH3 H3C HO OH H2N Cl2CH Me3C F3C Ph H3CO OHC HOOC CN O2N".words() {
      typed = read("{first}{middle}NO2", vocabulary)
      if not is_same_or_both_reported(read(drawn_out_last("{first}{middle}N"), vocabulary), typed) {
        panic("misread: {first}{middle}N")
      }

      compared += Int(typed is some(molecule) and flagged(molecule).is_empty())
    }

    for last in "Cl CH3 OH NH2 SH CN CHO COOH Ph NO2".words() {
      expected = drawn("NO2{middle}{last}")
      expect flagged(expected).is_empty()
      for text in ["O2N{middle}{last}", drawn_out_first("N{middle}{last}")] {
        if not is_same(read(text, vocabulary), expected) { panic("misread:\n{text}") }
      }
    }
  }

  expect compared > 170
}
