import ./source { Place, Problem, Unreadable }

pub fn standard_elements() -> List<Text> { Valences.standard().by_element.keys() }

fn standard_with(text: Str) -> Valences {
  var valences = Valences.standard()
  valences.read(source.lines(text))
  valences
}

test "the user's table adds elements, replaces others and keeps the rest" {
  valences = standard_with("# mine\r\n\r\nN 5 3  # for nitro groups\r\nXe 0 2\r\n")
  expect valences.normal("N") == [5, 3]
  expect valences.normal("Xe") == [0, 2]
  expect valences.normal("S") == [2, 4, 6]
  expect not valences.has("Zz")
}

test "a bad line is refused by its number" {
  line = each("C", "c 4", "CL 1", "C four", "C 4 -1", "C 256", "4 C", "H 2", "O 2")
  expect standard_with("O 2\n{line}") fails Unreadable {
    problems: [Problem { place: Place { line: 2, .. }, .. }],
    ..,
  }
}
