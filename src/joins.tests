import ./helpers { problem_lines }
import ./source { Place }

// Each atom is on a line of its own, and its coordinates are in millionths.
fn sites_of(atoms: [(Str, i128, i128, i128)]) -> List<Site> {
  List.filled_by(atoms.size, at => {
    (element, x, y, z) = atoms[at]
    Site {
      atom: Atom { element, place: Place { line: at + 1, column: 1 } },
      center: Point { x, y, z },
    }
  })
}

// Returns the lines that are joined, or else the problems.
fn outcome(atoms: [(Str, i128, i128, i128)]) -> Text {
  molecule = molecule_of(sites_of(atoms), Radii.standard()) catch bad { return problem_lines(bad) }

  molecule.bonds.map(bond => "{bond.low + 1}-{bond.high + 1}").join(" ")
}

test "each limit is exact, along any axis and however far from the origin" {
  (distance, expected) = each(
    (0, Spacing.too_close),
    (484_999, :too_close),
    (485_000, :joined),
    (1_270_000, :joined),
    (1_270_001, :in_between),
    (1_419_999, :in_between),
    (1_420_000, :apart),
  )
  start: i128 = each(0, -100_000, 999_999_999_999_999_999_999_999_999_000_000_000 / 2)
  one = Point { x: start, y: start, z: start }
  end = start + distance * each(1, -1)
  other = each(Point { ..one, x: end }, Point { ..one, y: end }, Point { ..one, z: end })
  expect spacing(one, other, 660_000, 310_000) == expected
}

test "each limit is exact on a slant too" {
  // A step of 2, 3 and 6 is 7 long.
  origin = Point { x: 0, y: 0, z: 0 }
  slant = Point { x: 400_000, y: -600_000, z: 1_200_000 }
  expect spacing(origin, slant, 550_000, 550_000) == :joined
  expect spacing(origin, slant, 550_000, 549_999) == :in_between
  expect spacing(origin, slant, 475_000, 475_001) == :in_between
  expect spacing(origin, slant, 475_000, 475_000) == :apart
  expect spacing(origin, slant, 1_400_000, 1_400_000) == :joined
  expect spacing(origin, slant, 1_400_000, 1_400_001) == :too_close
}

test "no distance or radius overflows" (one: Point, other: Point, radius: Radius, second: Radius) {
  expect spacing(one, other, radius, second) == spacing(other, one, second, radius)
}

test "atoms are joined to those near them, and get no hydrogens" {
  expect outcome([("H", 960_000, 0, 0), ("H", 0, 960_000, 0), ("O", 0, 0, 0)]) == "1-3 2-3"
  expect molecule_of(sites_of([("C", 0, 0, 0)]), Radii.standard()).atoms.size == 1
}

test "a distance in doubt is reported at the later line, and the pieces then aren't" {
  expect outcome([("O", 0, 0, 0), ("H", 0, 1_350_000, 0), ("O", 0, 0, 0), ("H", 9_000_000, 0, 0)])
    == """
      2:1: this H is 1.350 Å from the O on line 1, so it's uncertain whether they're joined
      3:1: this O is 0.000 Å from the O on line 1, which is too close for a bond
      """
}

test "a distance in doubt is reported even if other joins hold the atoms together" {
  expect outcome([("C", 0, 0, 0), ("C", 1_340_000, 0, 0), ("C", 0, 1_340_000, 0)])
    == "3:1: this C is 1.895 Å from the C on line 2, so it's uncertain whether they're joined"
}

test "a job in several pieces is reported" {
  expect outcome([("O", 0, 0, 0), ("H", 960_000, 0, 0), ("H", 0, 1_810_000, 0)])
    == "3:1: nothing joins this to the piece at 1:1. Is the job in ångströms?"
}

test "an element with no radius is reported, even alone" {
  expect outcome([("Hg", 0, 0, 0)]) == "1:1: Hg has no radius, so give it one with --radii"
}
