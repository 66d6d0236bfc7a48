// Generates molecules on a square lattice, and writes each both as a drawing and as coordinates.
import random
import ./abbreviations
import ./helpers { drawn }
import ./job
import ./matching { Difference }
import ./radii { Radii }
import ./source
import ./valences { Valences }

data Spot { element: Text, position: [F64; 3] }
data Sample { drawing: Text, spots: List<Spot>, is_overloaded: Bool }

const side = 5
const steps = [(1, 0), (-1, 0), (0, 1), (0, -1)]

// At these lengths, atoms in neighboring cells are joined, and no other distance is in doubt.
const cell_size = 1.6
const to_hydrogen = 0.78

fn random_cells(edit rng: random.Rng) -> Map<(Int, Int), Text> {
  var cells = Map<(Int, Int), Text>(), x = 2, y = 2
  for _ in 0..1 + rng.below(14) {
    cells[(x, y)] = ["C", "C", "C", "C", "N", "O"][rng.below(6)]
    (dx, dy) = steps[rng.below(4)]
    x = (x + dx).clamp(0, side - 1)
    y = (y + dy).clamp(0, side - 1)
  }

  cells
}

fn random_sample(edit rng: random.Rng) -> Sample {
  cells = random_cells(edit rng)
  var rows = List.filled(2 * side, List.filled(2 * side, Text(" ")))
  var loads = Map<(Int, Int), Int>()
  for (x, y), element in cells {
    rows[2 * y][2 * x] = element
    for (dx, dy) in [(1, 0), (0, 1)] {
      if not cells.has((x + dx, y + dy)) { continue }
      is_double = dx == 1 and rng.below(5) == 0
      rows[2 * y + dy][2 * x + dx] = if is_double { "=" } else if dx == 1 { "-" } else { "|" }
      for end in [(x, y), (x + dx, y + dy)] { loads.get_or_insert(end, 0) += 1 + Int(is_double) }
    }
  }

  var spots = List<Spot>(), is_overloaded = false
  for (x, y), element in cells {
    (left, top) = (F64(x) * cell_size, F64(y) * cell_size)
    spots.push(Spot { element, position: [left, top, 0.0] })
    missing = Int(Valences.standard().normal(element)[0]) - (loads.get((x, y)) else 0)
    if missing < 0 { is_overloaded = true }

    free = steps.filter(((dx, dy)) => not cells.has((x + dx, y + dy)))
    for (dx, dy) in free.first_items(max(missing, 0)) {
      position = [left + F64(dx) * to_hydrogen, top + F64(dy) * to_hydrogen, 0.0]
      spots.push(Spot { element: "H", position })
    }
  }

  Sample { drawing: rows.map(row => row.join("")).join("\n"), spots, is_overloaded }
}

// Turns and moves the molecule, and returns a coordinate line for each atom.
fn lines_of(take spots: List<Spot>, edit rng: random.Rng) -> List<Text> {
  for axis in 0..3 {
    (angle, shift) = (rng.float() * 7.0, rng.float() * 100.0)
    for edit spot in spots {
      (one, other) = (spot.position[axis], spot.position[(axis + 1) % 3])
      spot.position[axis] = one * angle.cos() - other * angle.sin() + shift
      spot.position[(axis + 1) % 3] = one * angle.sin() + other * angle.cos()
    }
  }

  spots.map(spot => "{spot.element} " + spot.position.map(part => part.to_fixed(8)).join(" "))
}

type Answer = matched | different(Difference) | reported

fn shuffled_answer(drawing: Str, take lines: List<Text>, edit rng: random.Rng) -> Answer {
  rng.shuffle(edit lines)
  vocabulary = abbreviations.standard()
  given = job.read(source.lines(lines.join("\n")), vocabulary, Radii.standard()) catch _ {
    return :reported
  }

  match given.compare(drawn(drawing), vocabulary.valences) {
    :same(_) => :matched
    :different(difference) => :different(difference)
  }
}

test "a drawing matches its own coordinates, unless it's overloaded" (seed: u64) {
  var rng = random.new(seed)
  sample = random_sample(edit rng)
  expect shuffled_answer(sample.drawing, lines_of(sample.spots, edit rng), edit rng)
    == if sample.is_overloaded { :different(:bond_kinds) } else { :matched }
}

test "coordinates that have lost an atom, or have another element, never match" (seed: u64) {
  var rng = random.new(seed)
  sample = random_sample(edit rng)
  at = rng.below(sample.spots.size)
  var fewer = sample.spots, changed = sample.spots
  lost = fewer.remove(at)
  answer = shuffled_answer(sample.drawing, lines_of(fewer, edit rng), edit rng)
  if lost.element == "H" {
    expect answer == :different(:hydrogens)
  } else {
    expect answer is :different(:atoms) | :reported
    changed[at].element = if lost.element == "C" { "N" } else { "C" }
    expect shuffled_answer(sample.drawing, lines_of(changed, edit rng), edit rng)
      == :different(:atoms)
  }
}

test "the order of the lines never changes the answer, even if an atom is out of place" {
  var rng = random.new(1), answers = Set<Answer>()
  for _ in 0..600 {
    var sample = random_sample(edit rng)
    edit moved = sample.spots[rng.below(sample.spots.size)]
    for edit part in moved.position { part += rng.float() * 2.0 - 1.0 }

    lines = lines_of(sample.spots, edit rng)
    answer = shuffled_answer(sample.drawing, lines, edit rng)
    expect shuffled_answer(sample.drawing, lines, edit rng) == answer
    answers.add(answer)
  }

  expect answers.has(:matched) and answers.has(:reported) and answers.has(:different(:hydrogens))
}
