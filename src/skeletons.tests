// Draws skeletons whose strokes run from tip to tip, so that the ink alone says what they join.
// They wander and double back, which brings corners close together that have no bond.
import random
import ./helpers { drawn }
import ./hydrogens
import ./matching
import ./molecule { Atom, Molecule }
import ./pictures { Picture, Point, headings, text_of }
import ./source { Place }
import ./valences { Valences }

// A point is the upper left corner of a cell, and has the steps that lead away from it.
data Skeleton { picture: Picture, steps: Map<Point, List<Point>> }

fn moved(point: Point, step: Point) -> Point { (point.0 + step.0, point.1 + step.1) }

// A level step is an underscore in the row above it.
fn cell_of(point: Point, step: Point) -> Point {
  (point.0 + min(step.0, 0), point.1 + if step.1 > 0 { 0 } else { -1 })
}

// Side by side, these are a double bond, or an underscore that reaches the foot of a slash.
fn run_together(left: Char?, right: Char?) -> Bool {
  (left, right) is (some('/'), some('/' | '_')) | (some('\\' | '_'), some('\\'))
}

fn random_skeleton(edit rng: random.Rng) -> Skeleton {
  var picture = Picture(), steps = Map.of_pairs([((0, 0), List<Point>())])
  slants = headings.filter(heading => heading.0 != 0)
  for _ in 0..4 + rng.below(20) {
    from = steps.key_at(steps.size - 1 - rng.below(min(steps.size, 2)))
    step = slants[rng.below(slants.size)]
    cell = cell_of(from, step)
    char = if step.1 == 0 { '_' } else if step.0 == step.1 { '\\' } else { '/' }
    if picture.has(cell)
        or run_together(picture.get(moved(cell, (-1, 0))), char)
        or run_together(char, picture.get(moved(cell, (1, 0)))) {
      continue
    }

    picture[cell] = char
    steps[from].push(step)
    steps.get_or_insert(moved(from, step), []).push((-step.0, -step.1))
  }

  Skeleton { picture, steps }
}

pub fn random_skeleton_text(edit rng: random.Rng) -> Text {
  text_of(random_skeleton(edit rng).picture)
}

// Whether two points have all their strokes aimed at one blank cell, as in `\ /`. That's the other
// way to draw a corner, so the skeleton isn't what the drawing says.
fn Skeleton.has_blank_corner(self) -> Bool {
  var targets = Set<Point>()
  for point, steps in @steps {
    ahead = steps.map(step => moved(cell_of(point, step), (-step.0, -step.1)))
    if ahead.any(cell => cell != ahead[0] or @picture.has(cell)) { continue }
    if not targets.add(ahead[0]) { return true }
  }

  false
}

fn Skeleton.is_straight_at(self, point: Point) -> Bool {
  @steps[point] is [one, other] and moved(one, other) == (0, 0)
}

fn Skeleton.molecule(self) -> Molecule {
  var molecule = Molecule(), carbons = Map<Point, Size>()
  for point in @steps.keys().filter(point => not @is_straight_at(point)) {
    carbons[point] = molecule.add_atom(Atom { element: "C", place: Place { line: 1, column: 1 } })
  }

  for point, carbon in carbons {
    for step in @steps[point] {
      var far = moved(point, step)
      while @is_straight_at(far) { far = moved(far, step) }
      if carbon < carbons[far] { molecule.add_bond(carbon, carbons[far], :single) }
    }
  }

  hydrogens.fill(molecule, Valences.standard())
}

test "a skeleton has a carbon wherever its ink turns, branches or ends, or else it's reported" {
  set_time_limit(120s)
  var rng = random.new(1), read = 0
  for _ in 0..4000 {
    skeleton = random_skeleton(edit rng)
    if skeleton.has_blank_corner() { continue }

    text = text_of(skeleton.picture)
    molecule = drawn(text) catch _ { continue }
    if matching.compare(molecule, skeleton.molecule()) is not :same(_) { panic("misread:\n{text}") }
    read += 1
  }

  expect read > 500
}
