import ./abbreviations
import ./formula
import ./helpers { drawn }
import ./report

// Returns the formula of the job's structure, or else its first problem.
fn outcome(text: Str) -> Text {
  found = read(source.lines(text), abbreviations.standard(), Radii.standard()) catch bad {
    return "{bad.problems[0].place.line}: {bad.problems[0].message}"
  }

  formula.of(found.molecule.atoms)
}

test "the structure is a list, a drawing or coordinates, alone or among the job's other lines" {
  structure = each("HCl", "bond h cl single  # acid\n\natom h H\natom cl Cl", "H 0 0 0\nCl 1.3 0 0")
  expect outcome(structure) == "ClH"
  expect outcome("queue short\nstructure\n{structure}\nend\nhours 2\nend\n") == "ClH"
}

test "a list gets no hydrogens, and may have elements that aren't in the table" {
  expect outcome("atom 1 C\natom 2 Xe") == "CXe"
}

test "the command's own output is a job file for the same molecule" {
  molecule = drawn("Ph-C#C-CHO")
  vocabulary = abbreviations.standard()
  output = report.on(molecule, none, vocabulary.valences).text
  back = read(source.lines(output), vocabulary, Radii.standard()).molecule
  expect back.atoms.map(atom => atom.element) == molecule.atoms.map(atom => atom.element)
  expect Set.of(back.bonds) == Set.of(molecule.bonds)
}

test "a list that came by mail may be indented with no-break spaces" {
  expect outcome("structure\n\u{a0} atom 1 He\nend\u{a0}") == "He"
}

test "a broken block is refused" {
  expect outcome("x\nstructure\nC") == "2: this structure has no end line"
  expect outcome("x\nstructure\nend") == "2: this structure is empty"
  expect outcome("structure\nC\nend\nstructure\nN\nend") == "4: a job file has only one structure"
  expect outcome("") == "1: there's no drawing"
}

test "coordinates outside a block of coordinates are passed over, and it can have its own count" {
  expect outcome("C 0 0 0\nstructure\nH 0 0 0\nCl 1.3 0 0\nend\nC 1 0 0") == "ClH"
  expect outcome("C 0 0 0\nstructure\nHCl\nend\nC 1 0 0").starts_with("1: this atom is outside")
  expect outcome("7\nstructure\n1\nN 0 0 0\nC 0 0 0\nend") == "C"
  expect outcome("x\nstructure\n2\n\nC 0 0 0\nend").starts_with("3: this isn't the count")
}

test "a title isn't taken for the start of a block or a list" {
  expect outcome("1\n{each("structure", "end", "atom 1 N")}\nC 0 0 0") == "C"
  expect outcome(each("1\nstructure\nC", "x\nstructure\nC 0 0 0"))
    == "2: this structure has no end line"
}

test "no line of a list is passed over" {
  start = "atom 1 C\natom 2 O\nbond 1 2 double\n"
  expect outcome(start + "atom 2 N") == "4: atom 2 is listed twice"
  expect outcome(start + "bond 2 1 single") == "4: those atoms are already joined"
  expect outcome(start + "bond 1 3 single") == "4: there's no atom 3"
  expect outcome(start + "bond 1 1 single") == "4: atom 1 can't be joined to itself"
  line = each("bnod 1 2 single", "bond 1 2", "bond 1 2 aromatic", "atom 3 c", "atom 3 C H")
  expect outcome(start + line).starts_with("4: expected a line")
}

const z_matrix_problem = "this starts a Z-matrix, which isn't read, so give the job as coordinates"

// This is hexane, though its first two lines are spelled as a Z-matrix's.
const like_z_matrix = "      C\nC  C  |\n|  |  |\nC--C--C"

// What else a job may have. None of these makes a whole block, however many there are.
table Extra  | text: Str {
  blank      | "\n"
  count      | "3\n"
  route      | "#p HF/6-31G opt\n"
  charge     | "0 1\n"
  constraint | "B 1 2 1.10\n"
  site       | "S 0 0 0\n"
  damaged    | "H x1 0 0\n"
  listed     | "atom 1 C\n"
  drawn      | "CH3-OH\n"
  block      | "structure\n"
  empty      | "structure\nend\n"
}

table ZMatrix | text: Str {
  numbered    | "O\nH 1 0.96\nH 1 0.96 2 104.5\n"
  named       | "  C1\n  O2 C1 r1\n"
  small       | "cl # the first\nh\tCL 1.27\n"
  dummy       | "X\nXe 1 -r\n"
}

fn text_of(extras: [Extra]) -> Text { extras.map(extra => extra.text).join("") }

test "a Z-matrix is reported once, at its first line, whatever else the job has" (
  before: List<Extra>,
  matrix: ZMatrix,
  after: List<Extra>,
) {
  job = text_of(before) + matrix.text + text_of(after) + ZMatrix.numbered.text
  place = source.Place { line: text_of(before).lines().size + 1, column: 1 }
  _ = read(source.lines(job), abbreviations.standard(), Radii.standard()) catch bad {
    expect bad == unreadable(place, z_matrix_problem)
    return
  }

  panic("read:\n{job}")
}

test "a Z-matrix is reported inside a block, but not outside one that holds coordinates" {
  matrix = each(ZMatrix.all).text
  expect outcome("structure\n{matrix}{each("", "B 1 2 1.10\n")}end") == "2: {z_matrix_problem}"
  expect outcome("{matrix}structure\nC 0 0 0\nend\n{matrix}") == "C"
}

table Outside | text: Str            | problem: Str {
  blank       | "\n"                 | ""
  setting     | "np 4 4 4\n"         | ""
  no_radius   | "Xe 0 0 0\n"         | ""
  comment     | "# C 0 0 0\n"        | ""
  prose       | "queue short\n"      | ""
  site        | "S 0 0 0\n"          | "this atom is outside the structure block"
  numbered    | " cl2 1e0 -.5 0 #\n" | "this atom is outside the structure block"
  z_matrix    | "O\nH 1 0.96\n"      | "this starts a Z-matrix"
}

test "the first atom or Z-matrix outside a block is reported, unless the block has coordinates" (
  before: List<Outside>,
  after: List<Outside>,
) {
  (above, below) = (before.map(line => line.text).join(""), after.map(line => line.text).join(""))
  expect outcome("{above}structure\nC 0 0 0\nend\n{below}") == "C"

  var line = 1, expected = "ClH"
  for at, outside in before + after {
    if at == before.size { line += 4 }
    if not outside.problem.is_empty() {
      expected = "{line}: {outside.problem}"
      break
    }

    line += outside.text.lines().size
  }

  for structure in ["HCl\n", "atom 1 H\natom 2 Cl"] {
    expect outcome("{above}structure\n{structure}\nend\n{below}").cut(',').0 == expected
  }
}

test "a supplied radius makes its coordinates count outside a block" {
  lines = source.lines("structure\nHCl\nend\nHg 0 0 0")
  var supplied = Radii.standard()
  expect not read(lines, abbreviations.standard(), supplied).is_coordinates
  supplied.read(source.lines("Hg 1.32"))
  expect read(lines, abbreviations.standard(), supplied) fails source.Unreadable { .. }
}

test "a Z-matrix inside a block comes before an atom outside it, and that before other problems" {
  outside = "1: this atom is outside"
  expect outcome("S 0 0 0\nstructure\nO\nH 1 0.96\nend") == "3: {z_matrix_problem}"
  expect outcome("S 0 0 0\nstructure\n{each("C-", "atom 1", like_z_matrix)}\nend")
    .starts_with(outside)
}

test "lines that only resemble a Z-matrix are passed over" {
  lines =
    each("O\nH 2 r", "O\nH N r", "O1\nH O2 r", "O\nH 1", "O\n\nH 1 r", "H2O\nH 1 r", "O\n1 1 r")
  expect outcome("{lines}\n\nC 0 0 0") == "C"
}

test "a drawing whose first lines are spelled as a Z-matrix's is still a drawing" {
  expect outcome(each(like_z_matrix, "structure\n{like_z_matrix}\nend")) == "C6H14"
}

table Scrap  | text: Str {
  blank      | " "
  tab        | "\t"
  newline    | "\n"
  quote      | "> "
  block      | "structure\n"
  end        | "\nend"
  atom       | "\natom 1 C"
  bond       | "\nbond 1 "
  carbon     | "C"
  hydrogen   | "H"
  group      | "Ph"
  digit      | "2"
  dash       | "-"
  triple     | "#"
  slash      | "/"
  backslash  | "\\"
  bar        | "|"
  underscore | "_"
  accent     | "é"
  name       | "X:"
  star       | "*"
  site       | "\nC 0 0 "
  exponent   | "e"
}

test "no file makes a reader panic" (scraps: List<Scrap>, tail: Text?) {
  lines = source.lines(scraps.map(scrap => scrap.text).join("") + (tail else ""))
  var vocabulary = abbreviations.standard()
  var supplied = Radii.standard()
  supplied.read(lines) catch _ {}
  _ = read(lines, vocabulary, supplied) catch _ {}
  abbreviations.define(edit vocabulary, lines) catch _ {}
  vocabulary.valences.read(lines) catch _ {}
}
