// Finds which atoms are joined, from how far apart they are.
part proofs/joins

import ./lengths { Length }
import ./matching { can_pair_off, pairs_off }
import ./molecule { Atom, Molecule, has_join }
import ./radii { Radii, Radius }
import ./source { Problem, Unreadable, unreadable }

pub data Point { x: Length, y: Length, z: Length }

// An atom, and where a job puts it.
pub data Site { atom: Atom, center: Point }

// How far beyond the sum of their radii two atoms are still joined, and are surely apart.
const joined_up_to = 300_000
const apart_from = 450_000

type Spacing = too_close | joined | in_between | apart

spec fn squared(length: Int) -> Int { length * length }

spec fn exact_square(one: Point, other: Point) -> Int {
  squared(one.x - other.x) + squared(one.y - other.y) + squared(one.z - other.z)
}

// From half of `sum`, the sum of two atoms' radii, to 0.30 ångströms beyond it.
spec fn is_bond_length(square: Int, sum: Int) -> Bool {
  squared(sum) <= 4 * square and square <= squared(sum + 300_000)
}

spec fn is_clear_gap(square: Int, sum: Int) -> Bool { square >= squared(sum + 450_000) }

spec fn radius_sum(one: Site, other: Site, radii: Radii) -> Int {
  (radii.get(one.atom.element) else 0) + (radii.get(other.atom.element) else 0)
}

spec fn are_joined(one: Site, other: Site, radii: Radii) -> Bool {
  is_bond_length(exact_square(one.center, other.center), radius_sum(one, other, radii))
}

spec fn is_certain(one: Site, other: Site, radii: Radii) -> Bool {
  are_joined(one, other, radii)
    or is_clear_gap(exact_square(one.center, other.center), radius_sum(one, other, radii))
}

// Whether each atom has a radius, and each two are either joined or apart.
spec fn are_certain(sites: [Site], radii: Radii) -> Bool {
  every at, site in sites {
    radii.get(site.atom.element) is not none
      and every before in 0..at { is_certain(sites[before], site, radii) }
  }
}

// Whether a molecule has just the sites' atoms, and single bonds between just those that are
// joined.
pub spec fn is_molecule_of(molecule: Molecule, sites: [Site], radii: Radii) -> Bool {
  molecule.atoms == sites.map(site => site.atom)
    and (every bond in molecule.bonds { bond.kind == :single })
    and every at, site in sites {
      every before in 0..at {
        has_join(molecule.bonds, before, at) == are_joined(sites[before], site, radii)
      }
    }
}

fn gaps(one: Point, other: Point) -> [i128; 3] {
  [(one.x - other.x).abs(), (one.y - other.y).abs(), (one.z - other.z).abs()]
}

fn square_distance(one: Point, other: Point) -> i128 { gaps(one, other).sum(gap => gap * gap) }

fn spacing(one: Point, other: Point, one_radius: Radius, other_radius: Radius) -> Spacing {
  claim (result == :joined) == is_bond_length(exact_square(one, other), one_radius + other_radius)
  claim (result == :apart) == is_clear_gap(exact_square(one, other), one_radius + other_radius)

  sum = i128(one_radius) + other_radius
  (near, far) = (sum + joined_up_to, sum + apart_from)

  // The square of a larger gap might overflow.
  if gaps(one, other).any(gap => gap >= far) {
    proof one_gap_is_enough(one, other, far)
    return :apart
  }

  square = square_distance(one, other)
  if 4 * square < sum * sum { return :too_close }
  if square <= near * near { return :joined }
  if square < far * far { :in_between } else { :apart }
}

proof fn squares_grow(small: Int, large: Int) {
  claim squared(large) >= 0
  claim if 0 <= small <= large or 0 <= small <= -large { squared(small) <= squared(large) }
}

proof fn one_gap_is_enough(one: Point, other: Point, far: Int) {
  require 0 <= far, any gap in gaps(one, other) { gap >= far }

  claim exact_square(one, other) >= squared(far)

  squares_grow(far, one.x - other.x)
  squares_grow(far, one.y - other.y)
  squares_grow(far, one.z - other.z)
}

spec fn are_radii_of(found: [Radius], sites: [Site], radii: Radii) -> Bool {
  found.size == sites.size and every at, site in sites { radii.get(site.atom.element) == found[at] }
}

fn radii_of(sites: [Site], radii: Radii) -> List<Radius> {
  claim succeeds == every site in sites { radii.get(site.atom.element) is not none }
  claim if succeeds { are_radii_of(result, sites, radii) }

  var found = List<Radius>(), problems = List<Problem>()
  for site in sites {
    if radii.get(site.atom.element) is some(radius) {
      found.push(radius)
    } else {
      message = "{site.atom.element} has no radius, so give it one with --radii"
      problems.push(Problem { place: site.atom.place, message })
    }
  }

  if not problems.is_empty() { fail Unreadable { problems } }
  found
}

fn doubt(site: Site, earlier: Site, why: Str) -> Problem {
  distance = (F64(square_distance(site.center, earlier.center)).sqrt() / 1e6).to_fixed(3)
  other = "the {earlier.atom.element} on line {earlier.atom.place.line}"
  message = "this {site.atom.element} is {distance} Å from {other}, {why}"
  Problem { place: site.atom.place, message }
}

// Returns the earlier atoms that one is joined to. It fails at the first doubt, since atoms that
// are all in one spot would otherwise have a problem for each pair.
fn earlier_joins(sites: [Site], at: Size, site_radii: [Radius], radii: Radii) -> List<Size> {
  proved require at < sites.size, are_radii_of(site_radii, sites, radii)

  claim succeeds == every before in 0..at { is_certain(sites[before], sites[at], radii) }
  claim if succeeds {
    (every before in result { before < at }) and every before in 0..at {
      result.has(before) == are_joined(sites[before], sites[at], radii)
    }
  }

  var found = List<Size>()
  site = sites[at]
  for before, earlier in sites[..at] {
    invariant every each in found { each < before }

    match spacing(earlier.center, site.center, site_radii[before], site_radii[at]) {
      :too_close => fail doubt(site, earlier, "which is too close for a bond")
      :joined => found.push(before)
      :in_between => fail doubt(site, earlier, "so it's uncertain whether they're joined")
      :apart => {}
    }
  }

  found
}

// Coordinates in bohrs or picometers fall apart into single atoms, so only one piece is named.
fn check_in_one_piece(molecule: Molecule) {
  if molecule.loose_pieces().first() is some(loose) {
    fail unreadable(
      molecule.atoms[loose].place,
      "nothing joins this to the piece at {molecule.atoms[0].place}. Is the job in ångströms?",
    )
  }
}

fn join_to(edit molecule: Molecule, at: Size, earlier: [Size]) {
  require every before in earlier { before < at }

  claim molecule.atoms == (old molecule).atoms
  claim every bond in molecule.bonds { bond.kind == :single or (old molecule).bonds.has(bond) }
  claim every high: Size {
    every low in 0..high {
      has_join(molecule.bonds, low, high)
        == (has_join((old molecule).bonds, low, high) or (high == at and earlier.has(low)))
    }
  }

  for before in earlier { molecule.add_bond(before, at, :single) }
}

fn join_all(sites: [Site], radii: Radii) -> Molecule {
  claim succeeds == are_certain(sites, radii)
  claim if succeeds { is_molecule_of(result, sites, radii) }

  site_radii = radii_of(sites, radii)
  var molecule = Molecule(), problems = List<Problem>()
  for at, site in sites {
    invariant problems.is_empty() == are_certain(sites[..at], radii)
    invariant if problems.is_empty() { is_molecule_of(molecule, sites[..at], radii) }

    _ = molecule.add_atom(site.atom)
    joined = earlier_joins(sites, at, site_radii, radii) catch problem {
      problems.push(problem)
      continue
    }

    join_to(edit molecule, at, joined)
  }

  if not problems.is_empty() { fail Unreadable { problems } }
  molecule
}

pub fn molecule_of(sites: [Site], radii: Radii) -> Molecule {
  claim if succeeds {
    are_certain(sites, radii) and is_molecule_of(result, sites, radii)
  }

  claim if fails { not are_certain(sites, radii) or check_in_one_piece failed _ }

  molecule = join_all(sites, radii)
  check_in_one_piece(molecule)
  molecule
}
