// Builds condensed labels from pieces, and checks what's read against what the letters say.
import random
import ./abbreviations
import ./helpers { is_same, is_same_or_both_reported, outcome, read, with_supplied }
import ./hydrogens
import ./matching
import ./model
import ./molecule { Molecule }
import ./source
import ./vocabulary { Group, Vocabulary }

fn elements_of(molecule: Molecule) -> List<Text> {
  molecule.atoms.map(atom => atom.element).sorted()
}

// Takes each capital, with any small letter after it, for an element or for Me. Each digit is a
// count of just that.
fn spelled_elements(text: Str) -> List<Text> {
  var elements = List<Text>()
  for at, byte in text.bytes {
    if byte is not 'A'..='Z' { continue }

    end = if text.get(at + 1) is some('a'..='z') { at + 2 } else { at + 1 }
    atoms = if text[at..end] == "Me" { "C H H H" } else { text[at..end] }
    for _ in 0..(text.get(end)?.to_digit(10) else 1) {
      for atom in atoms.words() { elements.push(atom) }
    }
  }

  elements.sorted()
}

const any_start: List<Text> = ["", "H", "C", "N", "CH", "CH2", "H3C"]

// Puts each name in many longer labels, and counts those that are read. It panics if one is read
// with other atoms than it spells.
fn count_read_as_spelled(names: [Text], vocabulary: Vocabulary, starts: [Text] = any_start) -> Int {
  var read_count = 0
  for name in names {
    for before in starts {
      for after in ["", "H", "C", "O", "CH3", "2", "2C", "2CH2", "3C"] {
        label = before + name + after
        if label == name { continue }
        for text in [label, "{label}-F", "F-{label}", "F-{label}=O"] {
          molecule = read(text, vocabulary) else continue
          if elements_of(molecule) != spelled_elements(text) { panic("misread: {text}") }
          read_count += 1
        }
      }
    }
  }

  read_count
}

test "a longer label with an abbreviation in capitals has just the atoms that it spells" {
  set_time_limit(120s)
  vocabulary = with_supplied("NCS: *-N=C=S\nC2H3: *-C=C")
  names = vocabulary.abbreviations.keys().filter(name => name == name.upper_ascii())
  expect count_read_as_spelled(names, vocabulary) > 200
}

test "a longer label with a name that's made of other names has just the atoms that it spells" {
  set_time_limit(120s)
  vocabulary = with_supplied(`
    OMe, MeO: *-O-Me
    SMe, MeS: *-S-Me
    NHMe, MeNH: *-NH-Me
    NMe: *-NMe-*
    COCl: *-CO-Cl
    CH2Cl, ClCH2: *-CH2-Cl
    MgBr: *-Mg-Br
    `)
  forward: List<Text> = ["OMe", "SMe", "NHMe", "NMe", "COCl", "CH2Cl", "MgBr"]
  expect count_read_as_spelled(forward, vocabulary) > 100

  // Further on, these aren't names, and a label such as HMeS is filled like any with one center.
  backward: List<Text> = ["MeO", "MeS", "MeNH", "ClCH2"]
  expect count_read_as_spelled(backward, vocabulary, starts: [""]) > 10
}

// Groups that make one bond at the left of a chain, two in its middle, and one at its right.
const first_groups =
  "H Cl CH3 H3C HO OH H2N HS Cl2CH Me2CH Me3C F3C Ph C2H5 H3CO OHC HOOC CHO CN O2N NO2"

const middle_groups = "CH2 O NH S CO SO SO2 CHOH CHCl CMe2 NMe"
const last_groups = "H Na CH3 OH NH2 SH CN CHO COOH SO3H Ph NO2"

// Whether `holds` is true for some label of a chain, given the bonds that its dashes make.
fn any_label(text: Str, holds: fn(Str, [Int]) -> Bool) -> Bool {
  labels = text.split('-').list()
  for at, label in labels {
    var strokes = List.filled(label.size, 0)
    strokes[0] += Int(at > 0)
    strokes[label.size - 1] += Int(at < labels.size - 1)
    if holds(label, strokes) { return true }
  }

  false
}

// Whether a label in a chain can be read as sound in more than one way, as CH3SOCH3 can.
fn has_several_readings(text: Str, vocabulary: Vocabulary) -> Bool {
  any_label(text, (label, strokes) => model.sound_readings(label, strokes, vocabulary).size > 1)
}

// Whether a chain that starts with a backward name is one sound molecule with that as a group, and
// another without it. Both have the atoms of `chain`.
fn has_doubtful_start(text: Str, chain: Molecule, vocabulary: Vocabulary) -> Bool {
  names = vocabulary.abbreviations
    .filter((name, group) => group.naming == :backward and text.starts_with(name))
    .keys()
  for name in names.sorted_by(name => -name.size) {
    // Under a name that spells nothing, it can only be read as a group.
    var renamed = vocabulary
    group = renamed.abbreviations.swap_remove(name) else panic("it's one of the names")
    renamed.abbreviations["Zz"] = Group { ..group, naming: :arbitrary }
    readings = ["Zz{text[name.size..]}", "{text}"].map(typed => {
      molecule = try read(typed, renamed)
      is_sound = elements_of(molecule) == elements_of(chain)
        and hydrogens.overloaded(molecule, vocabulary.valences).is_empty()
      if is_sound { some(molecule) } else { none }
    })

    if readings[0] is none { continue }
    return readings[1] is not none and not is_same(readings[0], readings[1])
  }

  false
}

// `text` has the same groups, with some or all of the dashes between them left out.
fn is_read_as_chain(text: Str, groups: [Str], vocabulary: Vocabulary) -> Bool {
  expected = read(groups.join("-"), vocabulary) else panic("refused with dashes: {text}")
  if any_label(text, (label, strokes) => model.is_unmeant(label, strokes, vocabulary))
      or has_doubtful_start(text, expected, vocabulary) {
    return read(text, vocabulary) is none
  }

  molecule = read(text, vocabulary) else return false
  if matching.compare(molecule, expected) is :same(_) { return true }

  // CH3-SO-H spells CH3-S-OH too, and without its dashes that's the only reading left.
  has_hydrogen_on_sulfoxide = groups[..2] == ["H", "SO"] or groups.last_items(2) == ["SO", "H"]
  (has_several_readings(text, vocabulary) or has_hydrogen_on_sulfoxide)
    and elements_of(molecule) == elements_of(expected)
    and hydrogens.overloaded(molecule, vocabulary.valences).is_empty()
}

test "every sound chain of three groups is the same with dashes or without" {
  set_time_limit(120s)
  vocabulary = abbreviations.standard()
  for first in first_groups.words() {
    for middle in middle_groups.words() {
      for last in last_groups.words() {
        expect is_read_as_chain(first + middle + last, [first, middle, last], vocabulary)
      }
    }
  }
}

fn pick(words: Str, edit rng: random.Rng) -> Str {
  choices = words.words().list()
  choices[rng.below(choices.size)]
}

test "a longer sound chain is the same whichever of its dashes are left out" (seed: u64) {
  var rng = random.new(seed)
  vocabulary = abbreviations.standard()
  for _ in 0..10 {
    var groups: List<Str> = [pick(first_groups, edit rng)]
    for _ in 0..1 + rng.below(6) { groups.push(pick(middle_groups, edit rng)) }
    groups.push(pick(last_groups, edit rng))

    var text = "{groups[0]}"
    for group in groups[1..] {
      text.add(if rng.below(4) == 0 { "-{group}" } else { "{group}" })
    }

    expect is_read_as_chain(text, groups, vocabulary)
  }
}

test "a sound chain that's typed with its hydrogens first is never called overloaded" {
  set_time_limit(120s)
  vocabulary = abbreviations.standard()
  for first in "H3C HO H2N HS ClH2C HCl2C MeHN".words() {
    for second in "H2C HN ClHC MeHC".words() {
      for rest in "H -H OH O-CH3 OCH3 NH2 N=O O-Ph H2COH OOH SH".words() {
        molecule = read(first + second + rest, vocabulary) else continue
        expect hydrogens.overloaded(molecule, vocabulary.valences).is_empty()
      }
    }
  }
}

// Middle groups with their pendants on either side, or on both.
const turned_groups = "CH2 H2C HCH ClHC HClC CHCl Me2C F2C CHCN HN NH MeN O S CO SO SO2 CHOH"

test "a sound chain is never called overloaded, whichever of its dashes are left out" {
  set_time_limit(120s)
  vocabulary = abbreviations.standard()
  var rng = random.new(1), reported = 0
  for _ in 0..4000 {
    var text = "{pick(first_groups, edit rng)}"
    for _ in 0..1 + rng.below(4) {
      text.add("{pick("- + + +", edit rng)}{pick(turned_groups, edit rng)}")
    }

    text = "{text}{pick("- + +", edit rng)}{pick(last_groups, edit rng)}".replace("+", "")
    molecule = read(text, vocabulary) else {
      reported += 1
      continue
    }

    if not hydrogens.overloaded(molecule, vocabulary.valences).is_empty() {
      panic("flagged: {text}")
    }
  }

  expect 1000 < reported < 3500
}

test "a label with no sound reading is flagged, unless some dashes would make it sound" {
  set_time_limit(120s)
  vocabulary = abbreviations.standard()
  var rng = random.new(1), flagged = 0, reported = 0
  for _ in 0..3000 {
    label = pick("CH3 F3C Cl Ph HO CH2 H3CO", edit rng)
      + [0; 2].map(_ => pick("CH2 CH3 H2C H3C CH Me2C ClHC H NH HN O", edit rng)).join("")
      + pick("OH O-CH3 NH2 OCH3 Cl SOH", edit rng)
    text = label.cut('-').0
    var strokes = List.filled(text.size, 0)
    strokes[text.size - 1] = Int(text != label)
    if not model.sound_readings(text, strokes, vocabulary).is_empty() { continue }

    answer = outcome(label)
    if model.is_sound_with_dashes(text, strokes, vocabulary) {
      if read(label, vocabulary) is not none { panic("not reported: {label}") }
      reported += 1
    } else if answer.contains("sound with dashes") {
      panic("not flagged: {label}")
    } else if read(label, vocabulary) is some(molecule) {
      flagged += Int(not hydrogens.overloaded(molecule, vocabulary.valences).is_empty())
    }
  }

  expect flagged > 200 and reported > 100
}

test "a forward chain with a hydrogen too many has just that atom flagged" {
  vocabulary = abbreviations.standard()
  for before in "CH3 H3C HO Ph HOOC CH3CO ClCH2".words() {
    for after in "CH3 OH CN COCH3 CH2Cl".words() {
      molecule = read("{before}CH3{after}", vocabulary) else panic("refused: {before}CH3{after}")
      flagged = hydrogens.overloaded(molecule, vocabulary.valences)
      expect flagged.map(at => molecule.atoms[at].place.column) == [before.size + 1]
    }
  }
}

const backward_names = `
  MeO, CH3O: *-O-Me
  MeS: *-S-Me
  NC: *-C#N
  ON: *-N=O
  F3C: *-CF3
  H2N: *-NH2
  MeO2C, MeOOC: *-CO-OMe
  CH3CO: *-Ac
  CH3CH2, MeCH2: *-Et
  ClCH2: *-CH2Cl
  TMS: *-SiMe3
  TMSO: *-O-TMS
  `

test "a backward name is a group at the start of a label, and changes nothing after it" {
  set_time_limit(120s)
  (with_names, without) = (with_supplied(backward_names), with_supplied("TMS: *-SiMe3"))
  for name in with_names.abbreviations.keys().filter(name => not without.abbreviations.has(name)) {
    expected = read("{name}-CH2-Br", with_names) else panic("refused with dashes: {name}")
    expect is_same(read("{name}CH2Br", with_names), expected)
    for before in "Ph Br BrCH BrCH2 BrCH2CH Br2C BrCH2N".words() {
      for after in ["", "H", "H2", "O", "S", "OH", "Br", "CH3", "-Br", "=O"] {
        text = before + name + after
        if not is_same_or_both_reported(read(text, with_names), read(text, without)) {
          panic("misread: {text}")
        }
      }
    }
  }
}

test "a chain is reported just where its backward name could make it another molecule" {
  set_time_limit(120s)
  vocabulary = with_supplied(backward_names + "\nCH3SO, MeSO: Me-S-O-*\nHOCH2SO: HOCH2-S-O-*")
  var reported = 0
  for first in "H3CO OHC HOOC OH HO MeO CH3CO MeOOC ClCH2 CH3SO MeSO HOCH2SO".words() {
    for middle in "CH2 O CO H2C-O CH2-CO O-CH2-CO H2C CH2-O".words() {
      for last in "H OH CH3 Cl CHO".words() {
        chain = read("{first.replace("SO", "-S-O")}-{middle}-{last}", vocabulary)
          else panic("refused with dashes")

        // Hydrogens may only come first at the label's first center.
        if middle.starts_with("H") and first is "OH" | "HO" | "ClCH2" { continue }
        label = first + middle.replace("-", "")
        for text in ["{label}{last}", "{label}-{last}"] {
          is_doubtful = has_doubtful_start(text, chain, vocabulary)
          if is_doubtful != (read(text, vocabulary) is none) { panic("misread: {text}") }
          reported += Int(is_doubtful)
        }
      }
    }
  }

  expect reported > 100
}

test "any other name is a group at the end of a label too" {
  vocabulary = with_supplied(`
    OMe, OCH3: *-O-Me
    OH: *-O-H
    CF3: *-CF3
    C3H7, CH2CH2CH3: *-CH2-Et
    CO2Me, COOMe: *-CO-OMe
    BOC: *-CO-O-tBu
    HEX: *-CH2CH2CH2C3H7
    HFIP: *-CHCF3CF3
    `)
  for name, group in vocabulary.abbreviations {
    if group.open_bonds > 1 or abbreviations.standard().abbreviations.has(name) { continue }
    expected = read("Br-NH-{name}", vocabulary) else panic("refused with dashes: {name}")
    expect is_same(read("BrNH{name}", vocabulary), expected)
  }
}

test "a sound chain is the same or is reported, if its atoms can make one bond or more" {
  set_time_limit(120s)
  var vocabulary = abbreviations.standard(), read_count = 0
  vocabulary.valences.read(source.lines("Hg 1 2\nI 1 3"))
  middles = "CH2 O NH NMe CO Hg".words().list()
  for first in "H Me CH3 HO I O=I".words() {
    for second in middles + ["S"] {
      for third in middles {
        for last in "H Cl CH3 I I=O".words() {
          groups = [first, second, third, last]
          expected = read(groups.join("-"), vocabulary) else panic("refused with dashes")
          for text in [groups.join(""), "{first}-{second}{third}-{last}"] {
            molecule = read(text, vocabulary) else continue

            // SO and CO can each be a group or two atoms, and so spell a second sound molecule.
            is_second_reading = (text.contains("SO") or text.contains("CO"))
              and elements_of(molecule) == elements_of(expected)
              and hydrogens.overloaded(molecule, vocabulary.valences).is_empty()
            if not is_same(molecule, expected) and not is_second_reading {
              panic("misread: {text}")
            }

            read_count += 1
          }
        }
      }
    }
  }

  expect read_count > 1000
}
