// Helpers for tests that start from a drawing.
import ./abbreviations
import ./drawing
import ./formula
import ./hydrogens
import ./matching
import ./molecule { Molecule }
import ./source { Unreadable }
import ./vocabulary { Vocabulary }

pub fn with_supplied(definitions: Str) -> Vocabulary {
  var vocabulary = abbreviations.standard()
  abbreviations.define(edit vocabulary, source.lines(definitions))
  vocabulary
}

fn filled(text: Str, vocabulary: Vocabulary) -> Molecule {
  hydrogens.fill(drawing.read(source.lines(text), vocabulary), vocabulary.valences)
}

// Fails if the drawing or a supplied definition is reported.
pub fn drawn(text: Str, supplied: Str = "") -> Molecule { filled(text, with_supplied(supplied)) }

// Returns none if the drawing is reported.
pub fn read(text: Str, vocabulary: Vocabulary) -> Molecule? {
  filled(text, vocabulary) catch _ { none }
}

// Returns the problems, one to a line.
pub fn problem_lines(unreadable: Unreadable) -> Text {
  unreadable.problems.map(problem => "{problem.place}: {problem.message}").join("\n")
}

// Returns the drawing's formula, or else its problems.
pub fn outcome(text: Str, supplied: Str = "") -> Text {
  molecule = drawn(text, supplied) catch unreadable { return problem_lines(unreadable) }
  formula.of(molecule.atoms)
}

// Whether two drawings were both read, and match.
pub fn is_same(one: Molecule?, other: Molecule?) -> Bool {
  (one, other) is (some(left), some(right)) and matching.compare(left, right) is :same(_)
}

pub fn is_same_or_both_reported(one: Molecule?, other: Molecule?) -> Bool {
  (one is none and other is none) or is_same(one, other)
}
