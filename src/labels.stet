// Reads labels such as Cl, CH3, H3C and CH2OH.
import ./chains {
  Chain, Link, count_in_link, count_in_links, count_in_name, count_in_parts, links_of,
}
import ./contacts { Aim, Contact, Touch, contacts_of }
import ./formula { count_of_element }
import ./hydrogens
import ./matching
import ./molecule { Atom, Molecule }
import ./source { Place, unreadable }
import ./spelling { Part, spell }
import ./vocabulary { Vocabulary }

// Something that has to be true of an atom's bonds once all strokes are added.
pub data Demand { atom: Size, rule: Rule }

pub type Rule =
  // A chain leaves out its bonds, so CHCH2 might be read with a single bond or a double one. It's
  // only trusted if its atoms end up with no room for a hydrogen. A label such as H3COC may be a
  // chain too.
  | saturated
  // In a backward chain such as H3CH2CO, the hydrogens after the first atom belong to the next. To
  // call that atom overloaded would be to flag a sound molecule.
  | not_backward
  // The same goes for any label that would be sound with dashes, such as F3CH2COH.
  | not_missing_dashes
  // A second stroke on Ph mustn't quietly take the place of a hydrogen.
  | as_defined(abbreviation: Text, inner_bonds: Int, open_bonds: Int)

// `atom_at` has the atom that each of the label's characters stands for. A stroke is uncertain at
// those `in_doubt`, or across the start of the `seam`. `doubtful_name` is a backward name that the
// label starts with, if it's also sound without that, and its atoms are then joined differently.
pub data Label {
  atom_at: List<Size> = [],
  in_doubt: List<Size> = [],
  seam: Size? = none,
  demands: List<Demand> = [],
  doubtful_name: Text? = none,
}

// Returns the atom at which the element or abbreviation is joined to others.
fn Label.add_name(
  edit self,
  edit molecule: Molecule,
  name: Str,
  place: Place,
  vocabulary: Vocabulary,
) -> Size {
  claim (old molecule).atoms.is_prefix_of(molecule.atoms)
  claim every element: Text {
    count_of_element(molecule.atoms, element)
      == count_of_element((old molecule).atoms, element) + count_in_name(name, element, vocabulary)
  }

  group = vocabulary.abbreviation(name) else return molecule.add_atom(Atom { element: name, place })
  head = molecule.add_all(group.molecule, place) + group.head
  rule = Rule.as_defined(name, group.molecule.loads()[group.head], group.open_bonds)
  @demands.push(Demand { atom: head, rule })
  head
}

// Returns the link's center. A pendant that keeps a stroke breaks its demand, and is reported.
fn Label.add_link(
  edit self,
  edit molecule: Molecule,
  link: Link,
  place: Place,
  vocabulary: Vocabulary,
) -> Size {
  claim (old molecule).atoms.is_prefix_of(molecule.atoms)
  claim every element: Text {
    count_of_element(molecule.atoms, element)
      == count_of_element((old molecule).atoms, element) + count_in_link(link, element, vocabulary)
  }

  center = @add_name(edit molecule, link.center.name, place, vocabulary)
  @atom_at.grow_to(link.end(), center)
  spec with_center = molecule.atoms
  for at, pendant in link.pendants {
    invariant every element: Text {
      count_of_element(molecule.atoms, element)
        == count_of_element(with_center, element)
          + count_in_parts(link.pendants[..at], element, vocabulary)
    }

    spec before = molecule.atoms
    for added in 0..pendant.count {
      invariant every element: Text {
        count_of_element(molecule.atoms, element)
          == count_of_element(before, element)
            + added * count_in_name(pendant.name, element, vocabulary)
      }

      atom = @add_name(edit molecule, pendant.name, place, vocabulary)
      molecule.add_bond(center, atom, :single)
      if pendant.keeps_strokes(vocabulary) { @atom_at[pendant.start..pendant.end].fill(atom) }
    }
  }

  center
}

// A stroke at the Ph of -NPh- goes to the N. But the Ph of Cl-PhS- is meant as a link of the chain,
// so that's only trusted in a sound label. Returns the characters of such groups in any other.
fn letters_in_doubt(chain: Chain) -> List<Size> {
  Chain { links, vocabulary, .. } = chain
  var letters = List<Size>()
  if chain.is_sound_as_typed() { return letters }
  for link in links {
    for pendant in link.pendants {
      is_group = vocabulary.abbreviation(pendant.name) is not none
      if is_group and not pendant.has_count() and not pendant.keeps_strokes(vocabulary) {
        for x in pendant.start..pendant.end { letters.push(x) }
      }
    }
  }

  letters
}

// Builds the first links of a sound label, with a marker in place of each bond that leaves them.
fn marked(links: [Link], has_more: Bool, contacts: [Contact], vocabulary: Vocabulary) -> Molecule {
  var molecule = Molecule(), label = Label {}
  place = Place { line: 1, column: 1 }
  var chain = links.map(link => label.add_link(edit molecule, link, place, vocabulary))
  if has_more { chain.push(molecule.add_atom(Atom { element: "*", place })) }
  for at in 1..chain.size { molecule.add_bond(chain[at - 1], chain[at], :single) }
  for x, atom in label.atom_at {
    for _ in 0..contacts[x].bonds {
      marker = molecule.add_atom(Atom { element: "*{x}", place })
      molecule.add_bond(atom, marker, :single)
    }
  }

  hydrogens.fill(molecule, vocabulary.valences)
}

// Whether a sound label has another sound reading without `name`, which joins its atoms otherwise.
fn depends_on(
  name: Str,
  text: Str,
  links: [Link],
  contacts: [Contact],
  vocabulary: Vocabulary,
) -> Bool {
  parts = spelling.sound_parts(text, contacts, vocabulary.without(name)) else return false
  others = links_of(parts, vocabulary) else panic("a sound reading joins its atoms")

  // The readings soon fall into step, and comparing long chains is slow, so the rest is left out.
  var common = 0
  while common < min(links.size, others.size)
      and links[links.size - 1 - common] == others[others.size - 1 - common] {
    common += 1
  }

  not matching.are_same(
    marked(links[..links.size - common], common > 0, contacts, vocabulary),
    marked(others[..others.size - common], common > 0, contacts, vocabulary),
  )
}

// The H2 of OHCH2C belongs to the C after it if OHC is a group, and else to the one before. A
// stroke over both rules out the second reading, which may be the one that's meant. Returns the
// start of the first center if so.
fn seam_of(chain: Chain) -> Size? {
  Chain { text, touches, contacts, vocabulary, links, .. } = chain
  (first, seam) = (try links[0].pendants.first(), links[0].center.start)
  if not (first.start < seam and contacts[seam].is_shared and vocabulary.is_compound(first.name)) {
    return none
  }

  is_sound_as_typed = chain.is_sound_as_typed()
  is_backward = vocabulary.abbreviation(first.name)?.naming == :backward
  for aim in [Aim.only_first, :only_last] {
    narrow = contacts_of(touches, aim)
    if not is_sound_as_typed and spelling.is_sound_with_dashes(text, narrow, vocabulary) {
      return seam
    }

    if is_sound_as_typed
        and is_backward
        and depends_on(first.name, text, links, narrow, vocabulary) {
      return seam
    }
  }

  none
}

// Adds the atoms of a label that starts at `place`, and the bonds inside it. `touches` has the
// strokes at each of its characters.
pub fn add(
  edit molecule: Molecule,
  text: Str,
  touches: [[Touch]],
  place: Place,
  vocabulary: Vocabulary,
) -> Label {
  // The label adds just the atoms that its names and counts spell.
  claim (old molecule).atoms.is_prefix_of(molecule.atoms)
  claim if succeeds {
    any parts: List<Part> {
      spell(parts, text, text.size, vocabulary) and every element: Text {
        count_of_element(molecule.atoms, element)
          == count_of_element((old molecule).atoms, element)
            + count_in_parts(parts, element, vocabulary)
      }
    }
  }

  chain = chains.read(text, touches, place, vocabulary)
  Chain { parts, links, contacts, .. } = chain
  needs_dashes = chain.split == :longest_names
    and parts.size > 1
    and spelling.is_sound_with_dashes(text, contacts, vocabulary)
  may_be_chain =
    needs_dashes or links.size > 1 or parts.any(part => vocabulary.is_compound(part.name))
  has_several_centers =
    links.size > 1 or parts.any(part => vocabulary.abbreviation(part.name) is not none)
  var label = Label { in_doubt: letters_in_doubt(chain), seam: seam_of(chain) }

  var previous: Size? = none
  first = parts[0].name
  if chain.split == :found_sound
      and vocabulary.abbreviation(first)?.naming == :backward
      and depends_on(first, text, links, contacts, vocabulary) {
    label.doubtful_name = first
  }

  for at, link in links {
    invariant every element: Text {
      count_of_element(molecule.atoms, element)
        == count_of_element((old molecule).atoms, element)
          + count_in_links(links[..at], element, vocabulary)
    }

    center_place = Place { ..place, column: place.column + link.center.start }
    center = label.add_link(edit molecule, link, center_place, vocabulary)
    if previous is some(atom) { molecule.add_bond(atom, center, :single) }
    previous = center
    if not vocabulary.valences.has(link.center.name) { continue }
    if may_be_chain {
      label.demands.push(Demand { atom: center, rule: :saturated })
    }

    if has_several_centers and link.has_hydrogens_on_both_sides() {
      label.demands.push(Demand { atom: center, rule: :not_backward })
    } else if needs_dashes {
      label.demands.push(Demand { atom: center, rule: :not_missing_dashes })
    }
  }

  label
}

// Returns what's wrong with an atom of this element that makes `load` bonds in all.
pub fn Rule.complaint(self, element: Str, load: Int, vocabulary: Vocabulary) -> Text? {
  match self {
    :saturated => {
      if hydrogens.missing(vocabulary.valences.normal(element), load) == 0 { return none }
      "its label leaves this {element} short of a bond, so draw the group with strokes"
    }
    :not_backward => {
      if vocabulary.valences.normal(element).any(valence => valence >= load) { return none }
      "the hydrogens on both sides would overload this {element}, so draw the group with strokes"
    }
    :not_missing_dashes => {
      if vocabulary.valences.normal(element).any(valence => valence >= load) { return none }
      "its label overloads this {element}, but would be sound with dashes between its groups"
    }
    :as_defined(name, inner_bonds, open_bonds) => {
      made = load - inner_bonds
      if made == open_bonds { return none }
      "{name} is defined to make {open_bonds.with_noun("bond", "bonds")}, but makes {made} here"
    }
  }
}
