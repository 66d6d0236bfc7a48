// Reads a drawing into the molecule that it shows, before any hydrogens are filled in.
import ./circles
import ./contacts { Touch }
import ./demands { Demand }
import ./endpoints { Layout }
import ./ends { EndId, ends_of }
import ./grid { Cell, Grid, right }
import ./hydrogens
import ./labels { Letter }
import ./matching
import ./molecule { Atom, Molecule }
import ./source { Line, Place, Problem, Unreadable, unreadable }
import ./strokes
import ./vocabulary { Vocabulary }

// The element that a `*` is given, in the definition of an abbreviation.
pub const star = "*"

// A run of letters and digits, which has one for each cell from `start` on.
data Word { text: Text, start: Cell }

fn Word.cell(self, x: Int) -> Cell { @start.plus(Cell { x, y: 0 }) }

fn is_in_word(char: Char) -> Bool { char is 'A'..='Z' | 'a'..='z' | '0'..='9' }

fn words(grid: Grid) -> List<Word> {
  var words = List<Word>()
  for cell, mark in grid.marks {
    if not is_in_word(mark.char) { continue }
    if not is_in_word(grid.at(cell.minus(right))) { words.push(Word { text: "", start: cell }) }
    words[words.size - 1].text.push_char(mark.char)
  }

  words
}

// A backward name at the start of a label, which is also sound without it, as OHCH2COOH is.
data DoubtfulName { name: Text, start: Cell }

fn DoubtfulName.refusal(self, grid: Grid) -> Unreadable {
  message = "this label is another molecule if {@name} isn't a group, so draw it with strokes"
  unreadable(grid.place(@start), message)
}

// A molecule that's being read, and what has been found wrong so far.
type Reading {
  molecule: Molecule = Molecule(),
  letter_at: Map<Cell, Letter> = Map(),
  demands: List<Demand> = [],
  problems: List<Problem> = [],
}

fn Reading.filled(self, vocabulary: Vocabulary) -> Molecule {
  hydrogens.fill(@molecule, vocabulary.valences)
}

fn Reading.doubtful_names(self) -> List<DoubtfulName> {
  @letter_at.filter_map((start, letter) => {
    if letter.doubt is some(:backward_name(name)) { DoubtfulName { name, start } } else { none }
  })
}

fn Reading.report(edit self, place: Place, message: Str) {
  @problems.push(Problem { place, message })
}

// Each stage relies on the one before, so it would only add false reports to that one's problems.
fn Reading.end_stage(self, may_be_prose: Bool = false) {
  if not @problems.is_empty() { fail Unreadable { problems: @problems, may_be_prose } }
}

fn Reading.check_characters(edit self, grid: Grid, allows_stars: Bool) {
  for _, mark in grid.marks {
    if is_in_word(mark.char) or strokes.is_stroke(mark.char) { continue }
    if mark.char != '*' or not allows_stars {
      @report(mark.place, "'{mark.char}' is neither a stroke nor part of a label")
    }
  }
}

fn Reading.check_circles(edit self, layout: Layout) {
  message = "this O is a circle inside a ring, and circles aren't read, so draw the double bonds"
  for cell in circles.find(layout) { @report(layout.grid.place(cell), message) }
}

fn Reading.add_labels(edit self, layout: Layout, vocabulary: Vocabulary, ignored: DoubtfulName?) {
  grid = layout.grid
  touches_at = layout.touches()
  for word in words(grid) {
    touches = List<[Touch]>.filled_by(word.text.size, x => touches_at.get(word.cell(x)) else [])
    place = grid.place(word.start)
    label = (if ignored is some(doubtful) and doubtful.start == word.start {
      labels.add(edit @molecule, word.text, touches, place, vocabulary.without(doubtful.name))
    } else {
      labels.add(edit @molecule, word.text, touches, place, vocabulary)
    }) catch bad {
      @problems.extend(bad.problems)
      continue
    }

    @demands.extend(label.demands)
    for x, letter in label.letters { @letter_at[word.cell(x)] = letter }
  }

  for cell, mark in grid.marks {
    if mark.char == '*' {
      atom = @molecule.add_atom(Atom { element: star, place: mark.place })
      @letter_at[cell] = Letter { atom }
    }
  }
}

// Returns the atom at each end.
fn Reading.add_corners(edit self, layout: Layout) -> SideTable<EndId, Size> {
  var carbons = Map<EndId, Size>()
  endpoints = layout.resolve(@letter_at)
  layout.ends.table_of(end => match endpoints[end] {
    :atom(atom) => atom
    :corner(first) => carbons.get_or_insert_by(first, () => {
      place = layout.grid.place(layout.ends.all[first].cells[0])
      @molecule.add_atom(Atom { element: "C", place })
    })
  })
}

fn Reading.add_strokes(edit self, layout: Layout) {
  atom_at = @add_corners(layout)
  var joined = Set.of(@molecule.bonds.map(bond => (bond.low, bond.high)))
  for at, stroke in layout.strokes {
    (first, last) = ends_of(at)
    (one, other) = (atom_at[first], atom_at[last])
    place = layout.grid.place(stroke.cells[0])
    if one == other {
      @report(place, "this stroke's endpoints are uncertain: both are at the same atom")
    } else if not joined.add((min(one, other), max(one, other))) {
      @report(place, "this stroke's endpoints are uncertain: those atoms are already joined")
    } else {
      @molecule.add_bond(one, other, stroke.kind)
    }
  }
}

// A piece that nothing joins to the rest is most likely stray text, or the sign of a lost stroke.
fn Reading.check_in_one_piece(edit self) {
  for loose in @molecule.loose_pieces() {
    message = "no stroke joins this to the piece at {@molecule.atoms[0].place}"
    @report(@molecule.atoms[loose].place, message)
  }
}

// The label at `ignored` is read as if its first name weren't defined.
fn reading_of(
  grid: Grid,
  vocabulary: Vocabulary,
  allows_stars: Bool,
  ignored: DoubtfulName? = none,
) -> Reading {
  found = strokes.find(grid)
  layout = Layout(grid, found.strokes)
  var reading = Reading {}
  reading.check_characters(grid, allows_stars)
  reading.add_labels(layout, vocabulary, ignored)
  reading.end_stage(may_be_prose: true)
  reading.problems.extend(found.problems)
  reading.check_circles(layout)
  reading.end_stage()
  reading.add_strokes(layout)
  reading.end_stage()
  reading.problems.append(demands.unmet(reading.demands, reading.molecule, vocabulary))
  reading.check_in_one_piece()
  reading.end_stage()
  reading
}

pub fn read(lines: [Line], vocabulary: Vocabulary, allows_stars: Bool = false) -> Molecule {
  grid = Grid(lines)
  if grid.marks.is_empty() {
    fail unreadable(Place { line: lines.first()?.number else 1, column: 1 }, "there's no drawing")
  }

  // Only the whole drawing shows whether a name matters, since OHCH2CO-H is the same either way.
  reading = reading_of(grid, vocabulary, allows_stars)
  for doubtful in reading.doubtful_names() {
    other = reading_of(grid, vocabulary, allows_stars, doubtful) catch _ {
      fail doubtful.refusal(grid)
    }

    if not matching.are_same(reading.filled(vocabulary), other.filled(vocabulary)) {
      fail doubtful.refusal(grid)
    }
  }

  reading.molecule
}
