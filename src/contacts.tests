// Aims strokes at the letters of generated labels from every side, and checks what's read against
// the slow model's reading.
import random
import ./abbreviations
import ./helpers { is_same, is_same_or_both_reported, read, with_supplied }
import ./hydrogens
import ./model
import ./molecule { Atom, BondKind, Molecule }
import ./pictures { Sheet, headings, text_of }
import ./source { Place }
import ./spelling { Part }
import ./vocabulary { Vocabulary }

// A stroke from a label's letter to an atom of `element`.
data Arm { letter: Size, kind: BondKind, element: Text }

// No two arms end in the same element, so one that's joined to the wrong atom makes an isomer.
fn random_arms(label: Str, edit rng: random.Rng) -> List<Arm> {
  var arms = List<Arm>()
  for element in ["F", "Br", "I"] {
    if rng.below(2) == 0 {
      arms.push(Arm { letter: rng.below(label.size), kind: :single, element })
    }
  }

  // These are drawn level, where they touch just one letter.
  if rng.below(6) == 0 { arms.push(Arm { letter: 0, kind: :double, element: "O" }) }
  if rng.below(10) == 0 {
    arms.push(Arm { letter: label.size - 1, kind: :triple, element: "N" })
  }

  arms
}

// Sends each arm off on a random heading. Returns none if they get in each other's way.
fn try_drawing(label: Str, arms: [Arm], edit rng: random.Rng) -> Text? {
  var sheet = Sheet {}
  _ = sheet.put_label(label, (0, 0))
  for arm in arms {
    open = headings.filter(((dx, dy)) => {
      if dy == 0 { label.get(arm.letter + dx) is none } else { arm.kind == :single }
    })

    heading = try rng.choice(open)
    (x, y) = try sheet.put_stroke((arm.letter, 0), heading, 2 + rng.below(3), arm.kind)
    start = (if heading.0 < 0 { x + 1 - arm.element.size } else { x }, y)
    if not sheet.put_label(arm.element, start) { return none }
  }

  text_of(sheet.picture)
}

// Returns the atom at which the name is joined to others.
fn add_name(edit molecule: Molecule, name: Str, vocabulary: Vocabulary) -> Size {
  place = Place { line: 1, column: 1 }
  group =
    vocabulary.abbreviations.get(name) else return molecule.add_atom(Atom { element: name, place })
  molecule.add_all(group.molecule, place) + group.head
}

// Builds a sound reading. If it has no center, its first name stands in for one.
fn built(parts: [Part], arms: [Arm], vocabulary: Vocabulary) -> Molecule {
  var molecule = Molecule()
  first = parts.find_where(part => not vocabulary.is_pendant(part.name)) else 0
  var center = add_name(edit molecule, parts[first].name, vocabulary)
  for at, part in parts {
    for _ in Int(at == first)..part.count {
      atom = add_name(edit molecule, part.name, vocabulary)
      molecule.add_bond(center, atom, :single)
      if not vocabulary.is_pendant(part.name) { center = atom }
    }

    for arm in arms.filter(arm => part.start <= arm.letter < part.end) {
      far = add_name(edit molecule, arm.element, vocabulary)
      molecule.add_bond(center, far, arm.kind)
    }
  }

  // Abbreviations such as Ph are defined without their hydrogens.
  hydrogens.fill(molecule, vocabulary.valences)
}

test "a label's reading depends on the letters that its strokes touch, and not on their headings" {
  set_time_limit(120s)
  vocabulary = abbreviations.standard()
  starts = ["", "", "", "H", "H3", "Cl2", "Me3", "O", "HO", "OH"]
  pieces = "C O N S H H2 Cl Me Ph CH CH CH2 CH3 OH CO SO CN CHO".words().list()
  var rng = random.new(1), sound = 0, unsound = 0, reported = 0
  for _ in 0..6000 {
    label = starts[rng.below(starts.size)]
      + List.filled_by(1 + rng.below(3), _ => pieces[rng.below(pieces.size)]).join("")
    arms = random_arms(label, edit rng)
    drawings = [0; 4].filter_map(_ => try_drawing(label, arms, edit rng))
    if drawings.size < 2 or arms.is_empty() { continue }

    var strokes = List.filled(label.size, 0)
    for arm in arms { strokes[arm.letter] += arm.kind.order }
    readings = model.sound_readings(label, strokes, vocabulary)

    // With no sound reading and no need to report, the drawings only have to agree.
    expected = if readings.first() is some(parts) {
      molecule = built(parts, arms, vocabulary)
      other = model.without_backward_name(readings).map(rival => built(rival, arms, vocabulary))
      if other is none or is_same(other, molecule) { some(molecule) } else { none }
    } else if model.is_unmeant(label, strokes, vocabulary)
        or model.has_stroke_at_group(label, strokes, vocabulary)
        or model.is_sound_with_dashes(label, strokes, vocabulary) {
      none
    } else {
      read(drawings[0], vocabulary)
    }

    for text in drawings {
      if not is_same_or_both_reported(read(text, vocabulary), expected) {
        panic("misread:\n{text}")
      }
    }

    sound += Int(not readings.is_empty())
    unsound += Int(readings.is_empty() and expected is not none)
    reported += Int(expected is none)
  }

  expect sound > 200 and unsound > 200 and reported > 200
}

// The same label with an F in the group's place shows whether it's sound as typed.
test "a stroke at a group in a longer label is reported just if the label is filled or flagged" {
  set_time_limit(120s)
  vocabulary = with_supplied("Ar, R, Tol: *-Ph\nOTs: *-O-SO2-Ph")
  var rng = random.new(1), sound = 0, reported = 0
  groups = "Me Et iPr Ph Bn Ac Ar R Tol OTs".words().list()
  rests = "N NH NH2 O OH S SH P B Si CH CH2 CH3 CCl2 NMe2 CH2CH2 CH2OH".words().list()
  for _ in 0..2000 {
    (group, rest) = (groups[rng.below(groups.size)], rests[rng.below(rests.size)])
    (before, after) = if rng.below(2) == 0 { (rest, "") } else { ("", rest) }
    label = before + group + after
    var arms = random_arms(label, edit rng)
    arms.push(Arm { letter: before.size + rng.below(group.size), kind: :single, element: "Cl" })
    text = try_drawing(label, arms, edit rng) else continue

    var strokes = List.filled(rest.size + 1, 0)
    for arm in arms {
      strokes[arm.letter - (arm.letter - before.size).clamp(0, group.size - 1)] += arm.kind.order
    }

    is_sound = not model.sound_readings("{before}F{after}", strokes, vocabulary).is_empty()
    if is_sound != (read(text, vocabulary) is not none) { panic("misread:\n{text}") }
    sound += Int(is_sound)
    reported += Int(not is_sound)
  }

  expect sound > 100 and reported > 100
}

// Returns what's wrong if a label is read with a stroke of `width` strands over it from `left` on.
// Any letter under the stroke could be meant, so none may give another sound molecule.
fn fault_under(label: Str, left: Size, width: Size, last: Str, vocabulary: Vocabulary) -> Text? {
  (kind, element) = if width == 2 { (BondKind.double, "O") } else { (BondKind.triple, "N") }
  indent = " ".repeat(left)
  text = "{indent}{element}\n{indent}{"|".repeat(width)}\n{label}{last}"
  molecule = try read(text, vocabulary)
  for letter in left..left + width {
    var arms: List<Arm> = [Arm { letter, kind, element }]
    if last == "-F" {
      arms.push(Arm { letter: label.size - 1, kind: :single, element: "F" })
    }

    if last == "=S" {
      arms.push(Arm { letter: label.size - 1, kind: :double, element: "S" })
    }

    var strokes = List.filled(label.size, 0)
    for arm in arms { strokes[arm.letter] += arm.kind.order }
    readings = model.sound_readings(label, strokes, vocabulary)
    parts = readings.first() else continue
    for meant in [parts, model.without_backward_name(readings) else parts] {
      if not is_same(molecule, built(meant, arms, vocabulary)) { return text }
    }
  }

  none
}

test "a wide stroke is reported if one of the letters under it would make another sound molecule" {
  set_time_limit(120s)
  vocabulary = abbreviations.standard()
  for first in "HO OH HOO H3C H3CO Cl Me CN CHO O2N HO3S".words() {
    for second in ["", "CH2", "CH", "CCl2", "CMe2", "CHCl", "NH", "O", "H2", "CO"] {
      for third in "C N S P CH CO SO CCH3 SCH3".words() {
        label = first + second + third
        for width in [2, 3] {
          for left in 0..=label.size - width {
            for last in ["", "-F", "=S"] {
              expect fault_under(label, left, width, last, vocabulary) is none
            }
          }
        }
      }
    }
  }
}

test "a stroke over two characters is counted at just one, whichever it's taken to touch" {
  left = Touch { bonds: 2, oxygens: 1, is_first: true, is_last: false }
  touches: List<[Touch]> = [[left], [Touch { ..left, is_first: false, is_last: true }]]
  counted = Contact { bonds: 2, oxygens: 1 }
  expect contacts_of(touches, :as_drawn) == [counted, Contact { is_shared: true }]
  expect contacts_of(touches, :only_first) == [counted, Contact {}]
  expect contacts_of(touches, :only_last) == [Contact {}, counted]
}
