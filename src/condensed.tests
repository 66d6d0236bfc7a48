// Builds condensed labels from pieces, and checks what's read against what the letters say.
import ./abbreviations
import ./drawing
import ./hydrogens
import ./molecule { Molecule }
import ./source
import ./vocabulary { Vocabulary }

fn with_supplied(definitions: Str) -> Vocabulary {
  var vocabulary = abbreviations.standard()
  abbreviations.define(edit vocabulary, source.lines(definitions))
  vocabulary
}

// Returns none if the drawing is reported.
fn read(text: Str, vocabulary: Vocabulary) -> Molecule? {
  drawn = drawing.read(source.lines(text), vocabulary) catch _ { return none }
  hydrogens.fill(drawn, vocabulary.valences)
}

fn elements_of(molecule: Molecule) -> List<Text> {
  molecule.atoms.map(atom => atom.element).sorted()
}

// Takes each capital for an element, and each digit for a count of the capital before it.
fn spelled_elements(text: Str) -> List<Text> {
  var elements = List<Text>()
  for at, byte in text.bytes {
    if byte is 'A'..='Z' {
      elements.grow_by(text.get(at + 1)?.to_digit(10) else 1, "{Char(byte)}")
    }
  }

  elements.sorted()
}

test "a longer label with an abbreviation in capitals has just the atoms that it spells" {
  set_time_limit(120s)
  vocabulary = with_supplied("NCS: *-N=C=S\nC2H3: *-C=C")
  names = vocabulary.abbreviations.keys().filter(name => name == name.upper_ascii())
  var read_count = 0
  for name in names {
    for before in ["", "H", "C", "N", "CH", "CH2", "H3C"] {
      for after in ["", "H", "C", "O", "CH3", "2", "2C", "2CH2", "3C"] {
        label = before + name + after
        if label == name { continue }
        for text in [label, "{label}-F", "F-{label}", "F-{label}=O"] {
          molecule = read(text, vocabulary) else continue
          if elements_of(molecule) != spelled_elements(text) { panic("misread: {text}") }
          read_count += 1
        }
      }
    }
  }

  expect read_count > 200
}
