// Molecular formulas.
import ./molecule { Atom }

pub spec fn count_of_element(atoms: [Atom], element: Text) -> Int {
  atoms.count(atom => atom.element == element)
}

fn element_counts(atoms: [Atom]) -> Map<Text, Int> {
  claim every element: Text {
    (result.get(element) else 0) == count_of_element(atoms, element)
  }

  claim every _, count in result { count > 0 }

  var counts = Map<Text, Int>()
  for atom in atoms { counts.increment(atom.element) }

  counts
}

// The order in which atoms were drawn makes no difference to their counts.
pub proof fn counts_ignore_order(atoms: [Atom], reordered: [Atom]) {
  require is_permutation(atoms, reordered)

  claim element_counts(atoms) == element_counts(reordered)
}

// Writes the formula in Hill order: carbon, hydrogen and then the rest by alphabet. If there's no
// carbon, hydrogen goes by alphabet too.
pub fn of(atoms: [Atom]) -> Text {
  counts = element_counts(atoms)
  has_carbon = counts.has("C")
  var elements = counts.keys()
  elements.sort_by(element => (not (has_carbon and element is "C" | "H"), element[..]))

  var formula = ""
  for element in elements {
    formula.add(element)
    if counts[element] > 1 { formula.add_int(counts[element]) }
  }

  formula
}
