// Reads the structure in a user's job file.
import ./drawing
import ./hydrogens
import ./listing
import ./molecule { Molecule }
import ./source { Line, unreadable }
import ./vocabulary { Vocabulary }

// Returns the lines between `structure` and `end`, or all of them if there's no such block.
fn structure_lines(lines: [Line]) -> [Line] {
  start = lines.find_where(line => line.words() is ["structure"]) else return lines
  rest = lines[start + 1..]
  if rest.first_where(line => line.words() is ["structure"]) is some(second) {
    fail unreadable(second.start(), "a job file has only one structure")
  }

  size = rest.find_where(line => line.words() is ["end"])
    else fail unreadable(lines[start].start(), "this structure has no end line")
  if size == 0 {
    fail unreadable(lines[start].start(), "this structure is empty")
  }

  rest[..size]
}

// A list is taken as it stands. Filling it in would hide a hydrogen that the job has left out.
pub fn read(lines: [Line], vocabulary: Vocabulary) -> Molecule {
  structure = structure_lines(lines)
  if listing.is_listing(structure) { return listing.read(structure) }
  hydrogens.fill(drawing.read(structure, vocabulary), vocabulary.valences)
}
