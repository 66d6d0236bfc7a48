// Helpers for tests that start from a drawing.
import ./drawing
import ./formula
import ./hydrogens
import ./molecule { Molecule }
import ./source
import ./valences { Valences }

pub fn drawn(text: Str) -> Molecule {
  valences = Valences.standard()
  hydrogens.fill(drawing.read(source.lines(text), valences), valences)
}

// Returns the drawing's formula, or else its problems, one to a line.
pub fn outcome(text: Str) -> Text {
  molecule = drawn(text) catch unreadable {
    return unreadable.problems.map(problem => "{problem.place}: {problem.message}").join("\n")
  }

  formula.of(molecule.atoms)
}
