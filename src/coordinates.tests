// Returns each atom's element and place, or else the lines that are reported.
fn outcome(text: Str, radii: Radii = Radii.standard()) -> Text {
  lines = source.lines(text)
  if not are_in(lines) { return "not coordinates" }
  sites = read(lines, radii) catch bad {
    return "reported " + bad.problems.map(problem => "{problem.place.line}").join(" ")
  }

  sites.map(site => "{site.atom.element} {site.atom.place}").join(", ")
}

const run = "H 0 0 0\nCl 1.27 0 0\n"

test "a coordinate line is a symbol in either case and three numbers" {
  symbol = each("Cl", "CL", "cl", "cL", "CL2", "cl007")
  lines = source.lines("\t {symbol}  -1.5\t+.25 3E-6# a note\r\n")
  [site] = read(lines, Radii.standard()) else panic("one atom")
  expect site.atom == Atom { element: "Cl", place: source.Place { line: 1, column: 1 } }
  expect site.center == Point { x: -1_500_000, y: 250_000, z: 3 }
}

test "other lines aren't coordinates" {
  line = each("Uuo 0 0 0", "6 0 0 0", "C1a 0 0 0", "é 0 0 0", "C 0 0", "C 0 0 0 0", "C 0 0 #0", "")
  expect outcome(line) == "not coordinates"
}

test "a job's other lines are passed over" {
  line =
    each("", "0 1", "* xyz 0 1", "*", "end", "atom 1 C", "HF 6-31G", "X", "# C 0 0 0", "a b 1 2")
  expect outcome("C 1\n1 2 3\n{line}\n{run}{line}\nH 0\n1 2 1.0") == "H 4:1, Cl 5:1"
}

test "a title is passed over, whatever it looks like" {
  title = each("", "C 0 0 0", "E -1151.4 0 1", "7", "H x1 0 0", "N2")
  expect outcome("{each("2", " 02 ", "2 # atoms")}\n{title}\n{run}") == "H 3:1, Cl 4:1"
}

test "only a whole number on the first line is a count" {
  expect outcome("{each("3.0", "0 1", "3 atoms", "")}\n{run}") == "H 2:1, Cl 3:1"
  expect outcome("\n3\n{run}") == "H 3:1, Cl 4:1"
}

test "a wrong count is reported" {
  expect outcome("{each("0", "1", "3", "99999999999999999999")}\n\n{run}") == "reported 1"
  expect outcome("2\n{run}") == "reported 1"
  expect outcome("{each(0, 1)}\nC 0 0 0") == "reported 1"
}

test "a second run is reported" {
  expect outcome("{run}{each("", "# a note", "--")}\n{run}") == "reported 4"
  expect outcome("2\n\n{run}2\n\n{run}") == "reported 7"
}

test "a damaged atom is reported, wherever it is in the run" {
  line =
    each("H 1", "H 1 0 0,5", "H 0 1 0 0", "1 0 0", "1 1 0 0", "H(Iso=2) 1 0 0", "H -0,9 1D0 .5")
  expect outcome("{line}\n{run}") == "reported 1"
  expect outcome("{run}{line}") == "reported 3"
  expect outcome("{run}{line}\n{run}") == "reported 3 4"
}

test "a line beside the run is reported if it begins with a whole symbol that has a radius" {
  line = each("H x1 0 0", "H,0,0,1", "cl2(Iso=37)", "C", " \tNA# a note", "C1' x y z", "I'm done")
  expect outcome("{line}\n{run}") == "reported 1"
  expect outcome("{run}{line}") == "reported 3"
  expect outcome("2\n\n{run}{line}") == "reported 5"
  expect outcome("{line}\n\n{run}\n{line}") == "H 3:1, Cl 4:1"
}

test "a line that only begins with part of a word is passed over" {
  line = each("H2O", "Cluster", "Cl2a x 0 0", "Köln", "Co x 0 0", "b3lyp", "(H) x", "2H")
  expect outcome("{line}\n{run}{line}") == "H 2:1, Cl 3:1"
}

test "a supplied radius makes its symbol count beside the run" {
  var radii = Radii.standard()
  radii.read(source.lines("Hg 1.32"))
  expect outcome("{run}HG x1 0 0") == "H 1:1, Cl 2:1"
  expect outcome("{run}HG x1 0 0", radii) == "reported 3"
}

test "a coordinate that's too large is reported, and not passed over" {
  expect outcome("{run}H 0 1e999 0") == "reported 3"
}
