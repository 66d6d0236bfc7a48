// Reads labels such as Cl, CH3, H3C and CH2OH.
import ./chains {
  Chain, Link, count_in_link, count_in_links, count_in_name, count_in_parts, links_of,
}
import ./contacts { Aim, Contact, Touch, contacts_of }
import ./demands { Demand }
import ./formula { count_of_element }
import ./hydrogens
import ./matching
import ./molecule { Atom, Molecule }
import ./source { Place, unreadable }
import ./spelling { Part, spell }
import ./vocabulary { Vocabulary }

// `atom_at` has the atom that each of the label's characters stands for. A stroke is uncertain at
// those `in_doubt`, or across the start of the `seam`. `doubtful_name` is a backward name that the
// label starts with, if it's also sound without that, and its atoms are then joined differently.
pub data Label {
  atom_at: List<Size> = [],
  in_doubt: List<Size> = [],
  seam: Size? = none,
  demands: List<Demand> = [],
  doubtful_name: Text? = none,
}

// Returns the atom at which the element or abbreviation is joined to others.
fn Label.add_name(
  edit self,
  edit molecule: Molecule,
  name: Str,
  place: Place,
  vocabulary: Vocabulary,
) -> Size {
  claim (old molecule).atoms.is_prefix_of(molecule.atoms)
  claim every element: Text {
    count_of_element(molecule.atoms, element)
      == count_of_element((old molecule).atoms, element) + count_in_name(name, element, vocabulary)
  }

  group = vocabulary.abbreviation(name) else return molecule.add_atom(Atom { element: name, place })
  head = molecule.add_all(group.molecule, place) + group.head
  @demands.push(demands.on_group(name, group, head))
  head
}

// Returns the link's center. A pendant that keeps a stroke breaks its demand, and is reported.
fn Label.add_link(
  edit self,
  edit molecule: Molecule,
  link: Link,
  place: Place,
  vocabulary: Vocabulary,
) -> Size {
  claim (old molecule).atoms.is_prefix_of(molecule.atoms)
  claim every element: Text {
    count_of_element(molecule.atoms, element)
      == count_of_element((old molecule).atoms, element) + count_in_link(link, element, vocabulary)
  }

  center = @add_name(edit molecule, link.center.name, place, vocabulary)
  @atom_at.grow_to(link.end(), center)
  spec with_center = molecule.atoms
  for at, pendant in link.pendants {
    invariant every element: Text {
      count_of_element(molecule.atoms, element)
        == count_of_element(with_center, element)
          + count_in_parts(link.pendants[..at], element, vocabulary)
    }

    spec before = molecule.atoms
    for added in 0..pendant.count {
      invariant every element: Text {
        count_of_element(molecule.atoms, element)
          == count_of_element(before, element)
            + added * count_in_name(pendant.name, element, vocabulary)
      }

      atom = @add_name(edit molecule, pendant.name, place, vocabulary)
      molecule.add_bond(center, atom, :single)
      if pendant.keeps_strokes(vocabulary) { @atom_at[pendant.start..pendant.end].fill(atom) }
    }
  }

  center
}

// Joins the links in a row, and returns their centers. The label's first character is at `start`.
fn Label.add_links(
  edit self,
  edit molecule: Molecule,
  links: [Link],
  start: Place,
  vocabulary: Vocabulary,
) -> List<Size> {
  claim (old molecule).atoms.is_prefix_of(molecule.atoms)
  claim every element: Text {
    count_of_element(molecule.atoms, element)
      == count_of_element((old molecule).atoms, element)
        + count_in_links(links, element, vocabulary)
  }

  var centers = List<Size>()
  for at, link in links {
    invariant every element: Text {
      count_of_element(molecule.atoms, element)
        == count_of_element((old molecule).atoms, element)
          + count_in_links(links[..at], element, vocabulary)
    }

    place = Place { ..start, column: start.column + link.center.start }
    center = @add_link(edit molecule, link, place, vocabulary)
    if centers.last() is some(previous) { molecule.add_bond(previous, center, :single) }
    centers.push(center)
  }

  centers
}

// A stroke at the Ph of -NPh- goes to the N. But the Ph of Cl-PhS- is meant as a link of the chain,
// so that's only trusted in a sound label. Returns the characters of such groups in any other.
fn letters_in_doubt(chain: Chain) -> List<Size> {
  Chain { links, vocabulary, .. } = chain
  var letters = List<Size>()
  if chain.is_sound_as_typed() { return letters }
  for link in links {
    for pendant in link.pendants {
      is_group = vocabulary.abbreviation(pendant.name) is not none
      if is_group and not pendant.has_count() and not pendant.keeps_strokes(vocabulary) {
        for x in pendant.start..pendant.end { letters.push(x) }
      }
    }
  }

  letters
}

// Builds the first links of a sound label, with a marker in place of each bond that leaves them.
fn marked(links: [Link], has_more: Bool, contacts: [Contact], vocabulary: Vocabulary) -> Molecule {
  var molecule = Molecule(), label = Label {}
  place = Place { line: 1, column: 1 }
  centers = label.add_links(edit molecule, links, place, vocabulary)
  if has_more {
    marker = molecule.add_atom(Atom { element: "*", place })
    if centers.last() is some(last) { molecule.add_bond(last, marker, :single) }
  }

  for x, atom in label.atom_at {
    for _ in 0..contacts[x].bonds {
      marker = molecule.add_atom(Atom { element: "*{x}", place })
      molecule.add_bond(atom, marker, :single)
    }
  }

  hydrogens.fill(molecule, vocabulary.valences)
}

// Whether a sound label has another sound reading without `name`, which joins its atoms otherwise.
fn depends_on(
  name: Str,
  text: Str,
  links: [Link],
  contacts: [Contact],
  vocabulary: Vocabulary,
) -> Bool {
  parts = spelling.sound_parts(text, contacts, vocabulary.without(name)) else return false
  others = links_of(parts, vocabulary) else panic("a sound reading joins its atoms")

  // The readings soon fall into step, and comparing long chains is slow, so the rest is left out.
  var common = 0
  while common < min(links.size, others.size)
      and links[links.size - 1 - common] == others[others.size - 1 - common] {
    common += 1
  }

  not matching.are_same(
    marked(links[..links.size - common], common > 0, contacts, vocabulary),
    marked(others[..others.size - common], common > 0, contacts, vocabulary),
  )
}

// The H2 of OHCH2C belongs to the C after it if OHC is a group, and else to the one before. A
// stroke over both rules out the second reading, which may be the one that's meant. Returns the
// start of the first center if so.
fn seam_of(chain: Chain) -> Size? {
  Chain { text, touches, contacts, vocabulary, links, .. } = chain
  (first, seam) = (try links[0].pendants.first(), links[0].center.start)
  if not (first.start < seam and contacts[seam].is_shared and vocabulary.is_compound(first.name)) {
    return none
  }

  is_sound_as_typed = chain.is_sound_as_typed()
  is_backward = vocabulary.abbreviation(first.name)?.naming == :backward
  for aim in [Aim.only_first, :only_last] {
    narrow = contacts_of(touches, aim)
    if not is_sound_as_typed and spelling.is_sound_with_dashes(text, narrow, vocabulary) {
      return seam
    }

    if is_sound_as_typed
        and is_backward
        and depends_on(first.name, text, links, narrow, vocabulary) {
      return seam
    }
  }

  none
}

// Adds the atoms of a label that starts at `place`, and the bonds inside it. `touches` has the
// strokes at each of its characters.
pub fn add(
  edit molecule: Molecule,
  text: Str,
  touches: [[Touch]],
  place: Place,
  vocabulary: Vocabulary,
) -> Label {
  // The label adds just the atoms that its names and counts spell.
  claim (old molecule).atoms.is_prefix_of(molecule.atoms)
  claim if succeeds {
    any parts: List<Part> {
      spell(parts, text, text.size, vocabulary) and every element: Text {
        count_of_element(molecule.atoms, element)
          == count_of_element((old molecule).atoms, element)
            + count_in_parts(parts, element, vocabulary)
      }
    }
  }

  chain = chains.read(text, touches, place, vocabulary)
  Chain { parts, links, contacts, .. } = chain
  var label = Label { in_doubt: letters_in_doubt(chain), seam: seam_of(chain) }

  first = parts[0].name
  if chain.split == :found_sound
      and vocabulary.abbreviation(first)?.naming == :backward
      and depends_on(first, text, links, contacts, vocabulary) {
    label.doubtful_name = first
  }

  centers = label.add_links(edit molecule, chain.links, place, vocabulary)
  label.demands.append(demands.on_centers(chain, centers))
  label
}
