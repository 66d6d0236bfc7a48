import ./source { Place }

fn formula_of(elements: Str) -> Text {
  of(elements.words().map(element => Atom { element, place: Place { line: 1, column: 1 } }))
}

test "carbon and hydrogen come first, and the rest go by alphabet" {
  expect formula_of("O H Cl Br C H N C H") == "C2H3BrClNO"
  expect formula_of("Cl Cl C Cl Cl") == "CCl4"
}

test "without carbon, hydrogen goes by alphabet too" {
  expect formula_of("H Cl") == "ClH"
  expect formula_of("O H S O O H O") == "H2O4S"
}

type Element = bromine | carbon | chlorine | hydrogen

test "the formula shows each count, in whatever order the atoms come" (elements: List<Element>) {
  carbon_first = [(Element.carbon, "C"), (:hydrogen, "H"), (:bromine, "Br"), (:chlorine, "Cl")]
  symbols = Map.of(carbon_first, ((element, symbol)) => (element, "{symbol}"))
  var expected = ""
  for element in if elements.has(:carbon) {
    carbon_first.map(pair => pair.0)
  } else {
    Element.all.list()
  } {
    count = elements.count(other => other == element)
    if count > 0 { expected.add(symbols[element]) }
    if count > 1 { expected.add("{count}") }
  }

  expect formula_of(elements.map(element => symbols[element]).join(" ")) == expected
}
