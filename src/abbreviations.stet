// Reads definitions of abbreviations, such as `Et, C2H5: *-CH2-CH3`.
import ./drawing
import ./molecule { Molecule }
import ./naming
import ./source { Line, unreadable }
import ./valences { Valences }
import ./vocabulary { Group, Vocabulary }

const standard_table: [u8] = embed "../tables/abbreviations.txt"

// The standard abbreviations are read with the standard valences, which a user's can't spoil.
pub fn standard() -> Vocabulary {
  claim if succeeds { drawing.read never failed }

  var vocabulary = Vocabulary { valences: Valences.standard(), abbreviations: Map() }
  define(edit vocabulary, source.lines(standard_table.utf8_lossy())) catch _ {
    panic("the standard abbreviations can be read")
  }

  for name in ["NO2", "O2N"] { vocabulary.abbreviations[name].is_standard_nitro = true }
  vocabulary
}

// The first line is the one with the names, which are blanked out so that its columns still hold.
data Definition { names: List<Text>, lines: List<Line> }

fn definitions(lines: [Line]) -> List<Definition> {
  var found = List<Definition>()
  for line in lines {
    if line.text.starts_with("#") { continue }

    if line.text.cut(':') is (before, some(rest)) {
      names = before.split(',').map(name => "{name.trim()}")
      text =
        before.char_list().map(char => if char == '\t' { "\t" } else { " " }).join("") + " " + rest
      found.push(Definition { names, lines: [Line { ..line, text }] })
    } else if edit found.last() is some(definition) {
      definition.lines.push(line)
    } else if not line.text.is_blank() {
      fail unreadable(line.start(), "expected a name and a colon, as in Me: *-CH3")
    }
  }

  found
}

fn is_name(name: Str) -> Bool {
  name.get(0) is some(first)
    and first.is_letter()
    and name.bytes.all(byte => byte.is_letter() or byte.is_digit())
}

// Takes the stars out of a drawn group. Returns none unless they're all joined to just one atom.
fn without_stars(drawn: Molecule) -> Group? {
  var molecule = Molecule(), head: Size? = none, open_bonds = 0
  kept = drawn.atoms.map(atom => {
    if atom.element == drawing.star { none } else { some(molecule.add_atom(atom)) }
  })

  for bond in drawn.bonds {
    match (kept[bond.low], kept[bond.high]) {
      (some(one), some(other)) => molecule.add_bond(one, other, bond.kind)
      (some(atom), none) | (none, some(atom)) => {
        if head is some(earlier) and earlier != atom { return none }
        head = atom
        open_bonds += bond.kind.order
      }
      (none, none) => return none
    }
  }

  Group { molecule, head: try head, open_bonds }
}

// A definition can use those before it, so none can expand forever. It replaces an abbreviation of
// the same name that came from another file.
pub fn define(edit vocabulary: Vocabulary, lines: [Line]) {
  var seen = Set<Text>()
  for definition in definitions(lines) {
    place = definition.lines[0].start()
    for name in definition.names {
      if not is_name(name) {
        fail unreadable(place, "a name is a letter, and then letters or digits")
      }

      if vocabulary.valences.has(name) { fail unreadable(place, "{name} is an element") }
      if not seen.add(name) { fail unreadable(place, "{name} is defined twice") }
    }

    group = without_stars(drawing.read(definition.lines, vocabulary, allows_stars: true))
      else fail unreadable(
        place,
        "a group needs a *, and every * has to be joined to the same atom",
      )
    for name in definition.names {
      named = Group { ..group, naming: naming.of(name, group, vocabulary) }
      vocabulary.abbreviations[name] = named
    }
  }
}
