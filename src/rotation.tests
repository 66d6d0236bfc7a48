// Draws generated molecules in every orientation, and checks what's read against what was drawn.
import random
import ./formula
import ./helpers { drawn }
import ./hydrogens
import ./matching
import ./molecule { Atom, BondKind, Molecule }
import ./pictures { Picture, Point, mirrored, strands, stroke_char, text_of, turned }
import ./source { Place, Unreadable }
import ./valences { Valences }

table Element | symbol: Char | valence: Int {
  carbon      | 'C'          | 4
  nitrogen    | 'N'          | 3
  oxygen      | 'O'          | 2
}

data Stick { from: Point, to: Point, kind: BondKind }

// A molecule whose atoms are on a square lattice, with bonds only between neighbors.
data Plan { atoms: Map<Point, Element>, sticks: List<Stick> }

fn Plan.sticks_at(self, point: Point) -> List<Stick> {
  @sticks.filter(stick => stick.from == point or stick.to == point)
}

fn Plan.room_at(self, point: Point) -> Int {
  @atoms[point].valence - @sticks_at(point).sum(stick => Int(stick.kind.order))
}

// Two sticks with the same middle would cross, or be the same.
fn Stick.middle(self) -> Point { (@from.0 + @to.0, @from.1 + @to.1) }

// An atom may make up to `excess` more bonds than is normal.
fn random_plan(edit rng: random.Rng, excess: Int = 0) -> Plan {
  var plan = Plan { atoms: Map.of_pairs([((0, 0), Element.carbon)]), sticks: [] }
  for _ in 0..rng.below(30) {
    from = plan.atoms.key_at(rng.below(plan.atoms.size))
    to = (from.0 + rng.below(3) - 1, from.1 + rng.below(3) - 1)
    stick = Stick { from, to, kind: BondKind.all[[0, 0, 0, 0, 1, 1, 2][rng.below(7)]] }
    element = Element.all[[0, 0, 0, 1, 2][rng.below(5)]]
    room =
      min(plan.room_at(from), if plan.atoms.has(to) { plan.room_at(to) } else { element.valence })
    if to == from or room + excess < stick.kind.order { continue }
    if plan.sticks.any(other => other.middle() == stick.middle()) { continue }
    if not plan.atoms.has(to) { plan.atoms[to] = element }
    plan.sticks.push(stick)
  }

  plan
}

fn Plan.molecule(self) -> Molecule {
  var molecule = Molecule(), numbers = Map<Point, Size>()
  place = Place { line: 1, column: 1 }
  for point, element in @atoms {
    numbers[point] = molecule.add_atom(Atom { element: "{element.symbol}", place })
    for _ in 0..@room_at(point) {
      hydrogen = molecule.add_atom(Atom { element: "H", place })
      molecule.add_bond(numbers[point], hydrogen, :single)
    }
  }

  for stick in @sticks {
    molecule.add_bond(numbers[stick.from], numbers[stick.to], stick.kind)
  }

  molecule
}

fn Plan.has_corner_at(self, point: Point) -> Bool {
  sticks = @sticks_at(point)
  is_straight = sticks is [one, other]
    and (one.middle().0 + other.middle().0, one.middle().1 + other.middle().1)
      == (4 * point.0, 4 * point.1)
  @atoms[point] == :carbon and sticks.size >= 2 and not is_straight
}

// Returns none if two strokes would need the same cell. Hydrogens are written to the right of their
// atom if `hydrogen_side` is 1, and to its left if that's -1.
fn Plan.picture(
  self,
  turn: Int,
  spacing: Int,
  leaves_corners: Bool,
  hydrogen_side: Int = 0,
) -> Picture? {
  var picture = Picture()
  for point, element in @atoms {
    (x, y) = turned(point, turn)
    is_bare = leaves_corners and @has_corner_at(point)
    picture[(x * spacing, y * spacing)] = if is_bare { ' ' } else { element.symbol }
    room = @room_at(point)
    if is_bare or hydrogen_side == 0 or room <= 0 { continue }

    written = if room == 1 { "H" } else { "H{room}" }
    start = x * spacing + if hydrogen_side > 0 { 1 } else { -written.size }
    for at, char in written.char_list() { picture[(start + at, y * spacing)] = char }
  }

  for stick in @sticks {
    (from, to) = (turned(stick.from, turn), turned(stick.to, turn))
    (dx, dy) = (to.0 - from.0, to.1 - from.1)
    char = stroke_char(stick.kind, (dx, dy))
    for strand in strands(stick.kind, (dx, dy)) {
      for along in 1..spacing {
        cell = (from.0 * spacing + along * dx + strand, from.1 * spacing + along * dy)
        if dy == 0 and picture.get(cell) is some('H' | '2'..='4') { continue }
        if picture.put(cell, char) is not none { return none }
      }
    }
  }

  picture
}

// Returns a small drawing with labels, corners and every kind of bond, or none if it doesn't fit.
pub fn random_lattice_text(edit rng: random.Rng) -> Text? {
  text_of(try random_plan(edit rng).picture(rng.below(8), 2 + rng.below(2), rng.below(4) > 0))
}

// Returns false if the picture is reported. Otherwise it has to show the molecule.
fn is_read(picture: Picture, expected: Molecule) -> Bool {
  molecule = drawn(text_of(picture)) catch _ { return false }
  if matching.compare(molecule, expected) is not :same(_) { panic("misread:\n{text_of(picture)}") }
  true
}

test "a molecule reads the same however it's turned, stretched or labeled" (seed: u64) {
  var rng = random.new(seed)
  plan = random_plan(edit rng)
  (spacing, leaves_corners) = (4 + rng.below(2), rng.below(2) == 1)
  for turn in 0..8 {
    picture = plan.picture(turn, spacing, leaves_corners) else continue
    expect is_read(picture, plan.molecule())
  }
}

test "rings keep their formula and their overloaded atoms, with their hydrogens on either side" (
  seed: u64,
) {
  var rng = random.new(seed)
  plan = random_plan(edit rng, excess: 1)
  expected = plan.molecule()
  overloaded = plan.atoms.keys().filter(point => plan.room_at(point) < 0)
  for turn in 0..8 {
    picture = plan.picture(turn, 6, rng.below(2) == 1, rng.below(3) - 1) else continue
    expect is_read(picture, expected)

    molecule = drawn(text_of(picture))
    expect formula.of(molecule.atoms) == formula.of(expected.atoms)
    flagged = hydrogens.overloaded(molecule, Valences.standard())
    expect flagged.map(at => molecule.atoms[at].element).sorted()
      == overloaded.map(point => "{plan.atoms[point].symbol}").sorted()
  }
}

test "a cramped drawing may be reported, but is never misread" {
  set_time_limit(120s)
  var rng = random.new(1), read = 0
  for _ in 0..250 {
    plan = random_plan(edit rng)
    for turn in 0..8 {
      picture = plan.picture(turn, 2 + rng.below(2), rng.below(4) > 0) else continue
      read += Int(is_read(picture, plan.molecule()))
    }
  }

  expect read > 1000
}

test "a stroke with a gap in it never gives another molecule" (seed: u64) {
  var rng = random.new(seed)
  plan = random_plan(edit rng)
  var picture = plan.picture(rng.below(8), 4, false) else return
  strokes = picture.filter((_, char) => char is not 'A'..='Z').keys()
  picture[rng.choice(strokes) else return] = ' '
  _ = is_read(picture, plan.molecule())
}

// Scribbles reach arrangements that no tidy drawing has.
pub fn random_scribble(edit rng: random.Rng) -> Picture {
  chars = `      //\\||--=#_CO`.char_list()
  var picture = Picture()
  for _ in 0..2 + rng.below(5) {
    picture[(rng.below(4), rng.below(3))] = chars[rng.below(chars.size)]
  }

  picture
}

test "a scribble and its mirror image are both reported, or else they match" {
  set_time_limit(120s)
  var rng = random.new(1), read = 0
  for _ in 0..6000 {
    picture = random_scribble(edit rng)

    // A word is spelled the same way in a mirror, and an underscore has no upside-down form.
    if picture.any(
      ((x, y), char) => char is 'A'..='Z' and picture.get((x + 1, y)) is some('A'..='Z')
    ) {
      continue
    }

    turn = if picture.values().has('_') { 1 } else { 1 + rng.below(2) }
    image = mirrored(picture, turn)
    molecule = drawn(text_of(picture)) catch _ {
      expect drawn(text_of(image)) fails Unreadable { .. }
      continue
    }

    expect is_read(image, molecule)
    read += 1
  }

  expect read > 200
}
