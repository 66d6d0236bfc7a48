import ./source { Place, Problem, Unreadable }
import ./valences { standard_elements }

fn standard_with(text: Str) -> Radii {
  var radii = Radii.standard()
  radii.read(source.lines(text))
  radii
}

test "the standard elements each have a radius" {
  expect Radii.standard().by_element.keys() == standard_elements()
}

test "the user's table adds elements, replaces others and keeps the rest" {
  radii = standard_with("# mine\r\n\r\nHg 1.32  # mercury\r\nC 7e-1\r\n")
  expect radii.get("Hg") == 1_320_000
  expect radii.get("C") == 700_000
  expect radii.get("H") == 310_000
  expect radii.get("Zn") is none
}

test "a bad line is refused by its number" {
  line = each("Hg", "HG 1", "Hg 1,3", "Hg 1 2", "1 Hg", "Hg 0", "Hg -1", "Hg 1e12", "O 0.7")
  expect standard_with("O 0.6\n{line}") fails Unreadable {
    problems: [Problem { place: Place { line: 2, .. }, .. }],
    ..,
  }
}
