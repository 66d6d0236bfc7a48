// Finds which atoms are joined, from how far apart they are.
import graph { UnionFind }
import ./lengths { Length }
import ./molecule { Atom, Molecule }
import ./radii { Radii, Radius }
import ./source { Problem, Unreadable, unreadable }

pub data Point { x: Length, y: Length, z: Length }

// An atom, and where a job puts it.
pub data Site { atom: Atom, center: Point }

// How far beyond the sum of their radii two atoms are still joined, and are surely apart.
const joined_up_to = 300_000
const apart_from = 450_000

type Spacing = too_close | joined | in_between | apart

fn gaps(one: Point, other: Point) -> [i128; 3] {
  [(one.x - other.x).abs(), (one.y - other.y).abs(), (one.z - other.z).abs()]
}

fn square_distance(one: Point, other: Point) -> i128 { gaps(one, other).sum(gap => gap * gap) }

fn spacing(one: Point, other: Point, one_radius: Radius, other_radius: Radius) -> Spacing {
  sum = i128(one_radius) + other_radius
  (near, far) = (sum + joined_up_to, sum + apart_from)

  // The square of a larger gap might overflow.
  if gaps(one, other).any(gap => gap >= far) { return :apart }

  square = square_distance(one, other)
  if 4 * square < sum * sum { return :too_close }
  if square <= near * near { return :joined }
  if square < far * far { :in_between } else { :apart }
}

fn radii_of(sites: [Site], radii: Radii) -> List<Radius> {
  var found = List<Radius>(), problems = List<Problem>()
  for site in sites {
    if radii.get(site.atom.element) is some(radius) {
      found.push(radius)
    } else {
      message = "{site.atom.element} has no radius, so give it one with --radii"
      problems.push(Problem { place: site.atom.place, message })
    }
  }

  if not problems.is_empty() { fail Unreadable { problems } }
  found
}

fn doubt(site: Site, earlier: Site, why: Str) -> Problem {
  distance = (F64(square_distance(site.center, earlier.center)).sqrt() / 1e6).to_fixed(3)
  other = "the {earlier.atom.element} on line {earlier.atom.place.line}"
  message = "this {site.atom.element} is {distance} Å from {other}, {why}"
  Problem { place: site.atom.place, message }
}

// Joins an atom to those before it. It stops at the first doubt, since atoms that are all in one
// spot would otherwise have a problem for each pair.
fn join_to_earlier(edit molecule: Molecule, at: Size, sites: [Site], radii: [Radius]) -> Problem? {
  site = sites[at]
  for before, earlier in sites[..at] {
    match spacing(earlier.center, site.center, radii[before], radii[at]) {
      :too_close => return doubt(site, earlier, "which is too close for a bond")
      :joined => molecule.add_bond(before, at, :single)
      :in_between => return doubt(site, earlier, "so it's uncertain whether they're joined")
      :apart => {}
    }
  }

  none
}

// Coordinates in bohrs or picometers fall apart into single atoms, so only one piece is named.
fn check_in_one_piece(molecule: Molecule) {
  var pieces = UnionFind()
  for bond in molecule.bonds { _ = pieces.union(bond.low, bond.high) }
  if pieces.labels(molecule.atoms.size).find_where(first => first > 0) is some(loose) {
    fail unreadable(
      molecule.atoms[loose].place,
      "nothing joins this to the piece at {molecule.atoms[0].place}. Is the job in ångströms?",
    )
  }
}

// Returns just the sites' atoms, with a single bond for each join.
pub fn molecule_of(sites: [Site], radii: Radii) -> Molecule {
  site_radii = radii_of(sites, radii)
  var molecule = Molecule(), problems = List<Problem>()
  for site in sites {
    at = molecule.add_atom(site.atom)
    if join_to_earlier(edit molecule, at, sites, site_radii) is some(problem) {
      problems.push(problem)
    }
  }

  if not problems.is_empty() { fail Unreadable { problems } }
  check_in_one_piece(molecule)
  molecule
}
