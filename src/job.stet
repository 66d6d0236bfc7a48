// Reads the structure in a user's job file, and compares a drawing with it.
import ./coordinates
import ./drawing
import ./hydrogens { is_overloaded }
import ./joins
import ./listing
import ./matching { Verdict }
import ./molecule { Molecule }
import ./radii { Radii }
import ./source { Line, Unreadable, unreadable }
import ./valences { Valences }
import ./vocabulary { Vocabulary }

// Coordinates show no kinds of bond, so their molecule has a single bond for each join.
pub data Job { molecule: Molecule, is_coordinates: Bool = false }

// A file is the first of these that fits it. A drawing has its molecule if it had to be read to
// tell it from a Z-matrix.
type Kind =
  | z_matrix(Unreadable)
  | broken_block(Unreadable)
  | coordinates
  | list
  | drawing(Molecule?)

// A problem with the file's kind comes first, then one outside its block, and then its structure's.
pub fn read(lines: [Line], vocabulary: Vocabulary, radii: Radii) -> Job {
  // Coordinates give the very molecule that their distances do, or else no job at all.
  claim if succeeds {
    coordinates.read never failed and joins.molecule_of never failed
  }

  claim before joins.molecule_of(sites, used) {
    identical(used, radii) and any coordinates.read(_, _) returned found { found == sites }
  }

  claim if succeeds { result.is_coordinates == (coordinates.read called) }
  claim if succeeds and result.is_coordinates {
    any joins.molecule_of(_, _) returned made { identical(made, result.molecule) }
  }

  // A list or a drawing never stands in for coordinates, wherever in the file those are.
  claim if succeeds and not result.is_coordinates {
    every line in lines { not coordinates.is_known_atom(line, radii) }
  }

  outline = outline_of(lines)
  structure = outline.structure()
  match outline.kind(vocabulary) {
    :z_matrix(refusal) | :broken_block(refusal) => fail refusal
    :coordinates => {
      sites = coordinates.read(structure, radii)
      Job { molecule: joins.molecule_of(sites, radii), is_coordinates: true }
    }
    :list => {
      outline.check_outside(radii)
      Job { molecule: listing.read(structure) }
    }
    :drawing(already_read) => {
      outline.check_outside(radii)
      drawn = already_read else drawing.read(structure, vocabulary)

      // Only a drawing is filled in. Elsewhere, that would hide a hydrogen that the job left out.
      Job { molecule: hydrogens.fill(drawn, vocabulary.valences) }
    }
  }
}

// A file's structure is `lines[start..end]`. That's all of them if it has no block or a broken one.
data Outline { lines: [Line], start: Size, end: Size, broken_block: Unreadable? = none }
  where start <= end <= lines.size

fn Outline.structure(self) -> [Line] { @lines[@start..@end] }

fn Outline.kind(self, vocabulary: Vocabulary) -> Kind {
  structure = @structure()
  z_matrix = coordinates.first_z_matrix(structure)
  if @broken_block is some(refusal) {
    return if z_matrix is some(earlier) { :z_matrix(earlier) } else { :broken_block(refusal) }
  }

  // Two rows of a drawing can be spelled as a Z-matrix's, but a Z-matrix never makes a drawing.
  var drawn: Molecule? = none
  if z_matrix is some(refusal) {
    drawn = drawing.read(structure, vocabulary) catch _ { return :z_matrix(refusal) }
  }

  if coordinates.are_in(structure) { return :coordinates }
  if listing.is_listing(structure) { :list } else { :drawing(drawn) }
}

// A job runs the atoms in its file, so a block with a list or a drawing can't speak for those.
fn Outline.check_outside(self, radii: Radii) {
  claim if succeeds {
    every at, line in @lines {
      @start <= at < @end or not coordinates.is_known_atom(line, radii)
    }
  }

  for at, line in @lines {
    if @start <= at < @end { continue }
    if coordinates.is_known_atom(line, radii) {
      message =
        "this atom is outside the structure block, so keep just the block or the coordinates"
      fail unreadable(line.start(), message)
    }

    if coordinates.z_matrix_at(@lines, at) is some(refusal) { fail refusal }
  }
}

fn outline_of(lines: [Line]) -> Outline {
  whole = Outline { lines, start: 0, end: lines.size }
  if is_titled_structure(lines) { return whole }

  opening = lines.find_where(opens_block) else return whole
  size = block_size(lines[opening], lines[opening + 1..]) catch refusal {
    return Outline { ..whole, broken_block: refusal }
  }

  Outline { lines, start: opening + 1, end: opening + 1 + size }
}

fn opens_block(line: Line) -> Bool { line.words() is ["structure"] }
fn closes_block(line: Line) -> Bool { line.words() is ["end"] }

// Whether the word is just the title of an XYZ file, which has no other sign of a block.
fn is_titled_structure(lines: [Line]) -> Bool {
  coordinates.have_title(lines)
    and opens_block(lines[1])
    and not lines[2..].any(line => line.words() is ["structure" | "end"])
    and coordinates.are_in(lines[2..])
}

// Returns how many of the lines after a block's opening are inside it.
fn block_size(opening: Line, rest: [Line]) -> Size {
  if rest.first_where(opens_block) is some(second) {
    fail unreadable(second.start(), "a job file has only one structure")
  }

  size = rest.find_where(closes_block)
    else fail unreadable(opening.start(), "this structure has no end line")
  if size == 0 { fail unreadable(opening.start(), "this structure is empty") }
  size
}

pub spec fn Job.is_matched_by(self, drawn: Molecule, valences: Valences) -> Bool {
  if not @is_coordinates { return matching.can_match(drawn, @molecule) }
  matching.can_pair_off(drawn, @molecule)
    and every at, _ in drawn.atoms { not is_overloaded(drawn, at, valences) }
}

// `drawn` already has its hydrogens, so unless it's overloaded, its kinds of bond give every atom a
// normal number of bonds. Coordinates with the same joins can then have those kinds too.
pub fn Job.compare(self, drawn: Molecule, valences: Valences) -> Verdict {
  claim (result is :same(_)) == @is_matched_by(drawn, valences)

  if not @is_coordinates { return matching.compare(drawn, @molecule) }

  verdict = matching.compare_joins(drawn, @molecule)
  is_sound = hydrogens.overloaded(drawn, valences).is_empty()
  if verdict is :same(_) and not is_sound { :different(:bond_kinds) } else { verdict }
}
