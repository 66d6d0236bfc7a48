// Helpers for tests that start from a drawing.
import ./abbreviations
import ./drawing
import ./formula
import ./hydrogens
import ./molecule { Molecule }
import ./source

pub fn drawn(text: Str, supplied: Str = "") -> Molecule {
  var vocabulary = abbreviations.standard()
  abbreviations.define(edit vocabulary, source.lines(supplied))
  hydrogens.fill(drawing.read(source.lines(text), vocabulary), vocabulary.valences)
}

// Returns the drawing's formula, or else its problems, one to a line.
pub fn outcome(text: Str, supplied: Str = "") -> Text {
  molecule = drawn(text, supplied) catch unreadable {
    return unreadable.problems.map(problem => "{problem.place}: {problem.message}").join("\n")
  }

  formula.of(molecule.atoms)
}
