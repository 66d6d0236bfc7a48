import ./source { Unreadable }

fn strokes_in(text: Str) -> List<Stroke> {
  found = find(Grid(source.lines(text)))
  if not found.problems.is_empty() { fail Unreadable { problems: found.problems } }
  found.strokes
}

fn kinds_in(text: Str) -> List<BondKind> { strokes_in(text).map(stroke => stroke.kind) }

test "a line is one stroke, however long" {
  expect kinds_in(each("-", "---", "__", "|\n|", " /\n/", "\\\n \\")) == [:single]
  expect kinds_in(each("=", "===", "||", "||\n||", "//", " //\n//", "\\\\")) == [:double]
  expect kinds_in(each("#", "##", "|||", "///", "\\\\\\")) == [:triple]
}

test "a turn or a gap starts another stroke" {
  expect kinds_in(each("/\\", "- -", "| |", "/\n/", "-\n-")) == [:single, :single]
  expect kinds_in("\\=//") == [:single, :double, :double]
}

test "an end has a cell and a tip for each strand, and heads away from its stroke" {
  [upper, lower] = strokes_in(" //\n//")[0].ends
  expect upper.cells == [Cell { x: 1, y: 0 }, Cell { x: 2, y: 0 }]
  expect upper.tips == [Cell { x: 3, y: -1 }, Cell { x: 5, y: -1 }]
  expect lower.cells == [Cell { x: 0, y: 1 }, Cell { x: 1, y: 1 }]
  expect upper.heading == Cell { x: 1, y: -1 } and lower.heading == Cell { x: -1, y: 1 }
}

test "a diagonal is cut where another stroke lands on it" {
  expect kinds_in(each(" /\n/\\", "\\/\n/", "_/\n/")).size == 3
  expect kinds_in("\\/\n/\\").size == 4
}

test "uneven strands, and more than three, are refused" {
  expect kinds_in(
    each("||\n|", "|\n||", " |\n||", "||\n |", "|\n||\n |", "  /\n//", "||||")
  ) fails Unreadable { .. }
}
