// Reads the structure in a user's job file, and compares a drawing with it.
import ./coordinates
import ./drawing
import ./hydrogens { is_overloaded }
import ./joins
import ./listing
import ./matching { Verdict }
import ./molecule { Molecule }
import ./radii { Radii }
import ./source { Line, unreadable }
import ./valences { Valences }
import ./vocabulary { Vocabulary }

// Coordinates show no kinds of bond, so their molecule has a single bond for each join.
pub data Job { molecule: Molecule, is_coordinates: Bool = false }

// Returns the lines between `structure` and `end`, or all of them if there's no such block.
fn structure_lines(lines: [Line]) -> [Line] {
  start = lines.find_where(line => line.words() is ["structure"]) else return lines
  rest = lines[start + 1..]
  if rest.first_where(line => line.words() is ["structure"]) is some(second) {
    fail unreadable(second.start(), "a job file has only one structure")
  }

  size = rest.find_where(line => line.words() is ["end"]) else {
    // The word may just be an XYZ file's title.
    if start == 1 and coordinates.have_title(lines) and coordinates.are_in(rest) { return lines }
    fail unreadable(lines[start].start(), "this structure has no end line")
  }

  if size == 0 {
    fail unreadable(lines[start].start(), "this structure is empty")
  }

  rest[..size]
}

// A job runs the atoms in its file, so a block with a list or a drawing can't speak for those.
fn check_outside(structure: [Line], lines: [Line], radii: Radii) {
  claim if succeeds {
    every line in lines { not coordinates.is_known_atom(line, radii) }
  }

  for at, line in lines {
    if coordinates.is_known_atom(line, radii) {
      message =
        "this atom is outside the structure block, so keep just the block or the coordinates"
      fail unreadable(line.start(), message)
    }

    is_inside = structure[0].number <= line.number <= structure[structure.size - 1].number
    if not is_inside and coordinates.z_matrix_at(lines, at) is some(refusal) { fail refusal }
  }
}

// Only a drawing is filled in. Elsewhere, that would hide a hydrogen that the job has left out.
pub fn read(lines: [Line], vocabulary: Vocabulary, radii: Radii) -> Job {
  // Coordinates give the very molecule that their distances do, or else no job at all.
  claim if succeeds {
    coordinates.read never failed and joins.molecule_of never failed
  }

  claim before joins.molecule_of(sites, used) {
    identical(used, radii) and any coordinates.read(_, _) returned found { found == sites }
  }

  claim if succeeds { result.is_coordinates == (coordinates.read called) }
  claim if succeeds and result.is_coordinates {
    any joins.molecule_of(_, _) returned made { identical(made, result.molecule) }
  }

  // A list or a drawing never stands in for coordinates, wherever in the file those are.
  claim if succeeds and not result.is_coordinates {
    every line in lines { not coordinates.is_known_atom(line, radii) }
  }

  structure = structure_lines(lines) catch bad { fail (coordinates.first_z_matrix(lines) else bad) }
  if coordinates.first_z_matrix(structure) is some(refusal) {
    // Two rows of a drawing can be spelled that way, but a Z-matrix never makes a drawing.
    _ = drawing.read(structure, vocabulary) catch _ { fail refusal }
  }

  if coordinates.are_in(structure) {
    sites = coordinates.read(structure, radii)
    return Job { molecule: joins.molecule_of(sites, radii), is_coordinates: true }
  }

  check_outside(structure, lines, radii)
  if listing.is_listing(structure) { return Job { molecule: listing.read(structure) } }
  Job { molecule: hydrogens.fill(drawing.read(structure, vocabulary), vocabulary.valences) }
}

pub spec fn Job.is_matched_by(self, drawn: Molecule, valences: Valences) -> Bool {
  if not @is_coordinates { return matching.can_match(drawn, @molecule) }
  matching.can_pair_off(drawn, @molecule)
    and every at, _ in drawn.atoms { not is_overloaded(drawn, at, valences) }
}

// `drawn` already has its hydrogens, so unless it's overloaded, its kinds of bond give every atom a
// normal number of bonds. Coordinates with the same joins can then have those kinds too.
pub fn Job.compare(self, drawn: Molecule, valences: Valences) -> Verdict {
  claim (result is :same(_)) == @is_matched_by(drawn, valences)

  if not @is_coordinates { return matching.compare(drawn, @molecule) }

  verdict = matching.compare_joins(drawn, @molecule)
  is_sound = hydrogens.overloaded(drawn, valences).is_empty()
  if verdict is :same(_) and not is_sound { :different(:bond_kinds) } else { verdict }
}
