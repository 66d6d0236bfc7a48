// Molecular formulas.
import ./molecule { Atom }

pub spec fn count_of_element(atoms: [Atom], element: Text) -> Int {
  atoms.count(atom => atom.element == element)
}

fn element_counts(atoms: [Atom]) -> Map<Text, Int> {
  claim every element: Text {
    (result.get(element) else 0) == count_of_element(atoms, element)
  }

  claim every _, count in result { count > 0 }

  var counts = Map<Text, Int>()
  for atom in atoms { counts.increment(atom.element) }

  counts
}

// The order in which atoms were drawn makes no difference to their counts.
pub proof fn counts_ignore_order(atoms: [Atom], reordered: [Atom]) {
  require is_permutation(atoms, reordered)

  claim element_counts(atoms) == element_counts(reordered)
}

// Hill order is carbon, hydrogen and then the rest by alphabet. If there's no carbon, hydrogen goes
// by alphabet too.
pub spec fn comes_before(one: Text, other: Text, has_carbon: Bool) -> Bool {
  if has_carbon and (one == "C" or other == "C") { return other != "C" }
  if has_carbon and (one == "H" or other == "H") { return other != "H" }
  one < other
}

// Whether `elements` has each of the atoms' elements once, in Hill order, and no others.
pub spec fn lists_elements(elements: [Text], atoms: [Atom]) -> Bool {
  (every element: Text {
    elements.has(element) == (count_of_element(atoms, element) > 0)
  })
    and every later in 0..elements.size {
      every at in 0..later {
        comes_before(elements[at], elements[later], count_of_element(atoms, "C") > 0)
      }
    }
}

// An element's symbol, and its count if that's more than one.
pub spec fn term(element: Text, count: Int) -> [u8] {
  element.bytes + if count > 1 { signed_decimal(count) } else { [] }
}

pub spec fn is_formula(text: [u8], atoms: [Atom]) -> Bool {
  any elements: List<Text> {
    lists_elements(elements, atoms)
      and text == elements.flat_map(element => term(element, count_of_element(atoms, element)))
  }
}

pub fn of(atoms: [Atom]) -> Text {
  claim is_formula(result, atoms)

  counts = element_counts(atoms)
  has_carbon = counts.has("C")
  var elements = counts.keys()
  elements.sort_by(element => (not (has_carbon and element is "C" | "H"), element[..]))
  prove lists_elements(elements, atoms)

  var formula = ""
  for at, element in elements {
    invariant formula.bytes
      == elements[..at].flat_map(element => term(element, count_of_element(atoms, element)))

    formula.add(element)
    if counts[element] > 1 { formula.add_int(counts[element]) }
  }

  formula
}

// There's only one way to write a formula, so it depends on nothing but the counts.
pub proof fn counts_decide_formula(one: [Atom], other: [Atom], one_text: [u8], other_text: [u8]) {
  require is_formula(one_text, one), is_formula(other_text, other)
  require every element: Text {
    count_of_element(one, element) == count_of_element(other, element)
  }

  claim one_text == other_text

  has_carbon = count_of_element(one, "C") > 0
  prove every first: List<Text> {
    every second: List<Text> {
      if lists_elements(first, one) and lists_elements(second, other) {
        first.flat_map(element => term(element, count_of_element(one, element)))
          == second.flat_map(element => term(element, count_of_element(other, element)))
      }
    }
  } by {
    prove every element in first { second.has(element) }
    same_members_sorted(first, second, (a, b) => comes_before(a, b, has_carbon))
  }
}
