// Helpers for tests that start from a drawing.
import ./abbreviations
import ./drawing
import ./formula
import ./hydrogens
import ./matching
import ./molecule { Molecule }
import ./source

pub fn drawn(text: Str, supplied: Str = "") -> Molecule {
  var vocabulary = abbreviations.standard()
  abbreviations.define(edit vocabulary, source.lines(supplied))
  hydrogens.fill(drawing.read(source.lines(text), vocabulary), vocabulary.valences)
}

// Returns the drawing's formula, or else its problems, one to a line.
pub fn outcome(text: Str, supplied: Str = "") -> Text {
  molecule = drawn(text, supplied) catch unreadable {
    return unreadable.problems.map(problem => "{problem.place}: {problem.message}").join("\n")
  }

  formula.of(molecule.atoms)
}

// Two drawings that are both reported count as the same.
pub fn is_same(one: Molecule?, other: Molecule?) -> Bool {
  (some(left), some(right)) = (one, other) else return one is none and other is none
  matching.compare(left, right) is :same(_)
}
