// Why the order of a job's atoms makes no difference.
part of joins

// Whether `order` gives each site a position of its own among `reordered`, with none left over.
spec fn is_reordering(sites: [Site], reordered: [Site], order: [Size]) -> Bool {
  order.size == sites.size
    and order.size == reordered.size
    and order.all_distinct(to => to)
    and every at, to in order {
      to < order.size
        and reordered[to].atom.element == sites[at].atom.element
        and reordered[to].center == sites[at].center
    }
}

// Another order of the lines never lets a doubtful distance pass.
pub proof fn order_hides_no_doubt(sites: [Site], reordered: [Site], order: [Size], radii: Radii) {
  require is_reordering(sites, reordered, order), are_certain(reordered, radii)

  claim are_certain(sites, radii)

  prove every at, site in sites {
    every before in 0..at { is_certain(sites[before], site, radii) }
  } by {
    prove is_certain(reordered[order[before]], reordered[order[at]], radii)
      or is_certain(reordered[order[at]], reordered[order[before]], radii)
  }
}

// Nor does it lose a match. The old order is a reordering of the new, so it can't gain one either.
pub proof fn order_loses_no_match(
  drawn: Molecule,
  sites: [Site],
  reordered: [Site],
  order: [Size],
  radii: Radii,
  one: Molecule,
  other: Molecule,
) {
  require is_reordering(sites, reordered, order),
    is_molecule_of(one, sites, radii),
    is_molecule_of(other, reordered, radii)
  require can_pair_off(drawn, one)

  claim can_pair_off(drawn, other)

  prove every from in 0..order.size {
    every to in 0..order.size {
      has_join(one.bonds, from, to) == has_join(other.bonds, order[from], order[to])
    }
  } by {
    prove has_join(other.bonds, order[from], order[to])
      == (from != to and are_joined(reordered[order[from]], reordered[order[to]], radii))
  }

  prove every partners: List<Size> {
    if pairs_off(drawn, one, partners) { can_pair_off(drawn, other) }
  } by {
    prove pairs_off(drawn, other, partners.map(partner => order[partner]))
  }
}
