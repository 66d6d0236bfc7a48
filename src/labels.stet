// Reads labels such as Cl, CH3, H3C and CH2OH.
//
// A label is checked in three stages, and a new check belongs in the first that has what it needs.
// 1. chains.stet splits the label, and refuses it for what its letters and strokes show.
// 2. doubts.stet marks the characters at which it could be read in another way.
// 3. demands.stet says what has to be true of its atoms once they have all their bonds.
import ./chains { Link, count_in_link, count_in_links, count_in_name, count_in_parts }
import ./contacts { Touch }
import ./demands { Demand }
import ./doubts { Doubt }
import ./formula { count_of_element }
import ./molecule { Atom, Molecule }
import ./source { Place }
import ./spelling { Part, spell }
import ./vocabulary { Vocabulary }

// What a stroke that ends at one of a label's characters is joined to.
pub data Letter { atom: Size, doubt: Doubt? = none }

// `letters` has an item for each of the label's characters.
pub data Label { letters: List<Letter> = [], demands: List<Demand> = [] }

// Adds the atoms of a label that starts at `place`, and the bonds inside it. `touches` has the
// strokes at each of its characters.
pub fn add(
  edit molecule: Molecule,
  text: Str,
  touches: [[Touch]],
  place: Place,
  vocabulary: Vocabulary,
) -> Label {
  // The label adds just the atoms that its names and counts spell.
  claim (old molecule).atoms.is_prefix_of(molecule.atoms)
  claim if succeeds {
    any parts: List<Part> {
      spell(parts, text, text.size, vocabulary) and every element: Text {
        count_of_element(molecule.atoms, element)
          == count_of_element((old molecule).atoms, element)
            + count_in_parts(parts, element, vocabulary)
      }
    }
  }

  chain = chains.read(text, touches, place, vocabulary)
  var label = Label {}
  centers = label.add_links(edit molecule, chain.links, place, vocabulary)
  for (x, doubt) in doubts.find(chain) { label.letters[x].doubt = doubt }
  label.demands.append(demands.on_centers(chain, centers))
  label
}

// Returns the atom at which the element or abbreviation is joined to others.
fn Label.add_name(
  edit self,
  edit molecule: Molecule,
  name: Str,
  place: Place,
  vocabulary: Vocabulary,
) -> Size {
  claim (old molecule).atoms.is_prefix_of(molecule.atoms)
  claim every element: Text {
    count_of_element(molecule.atoms, element)
      == count_of_element((old molecule).atoms, element) + count_in_name(name, element, vocabulary)
  }

  group = vocabulary.abbreviation(name) else return molecule.add_atom(Atom { element: name, place })
  head = molecule.add_all(group.molecule, place) + group.head
  @demands.push(demands.on_group(name, group, head))
  head
}

// Returns the link's center. A pendant that keeps a stroke breaks its demand, and is reported.
fn Label.add_link(
  edit self,
  edit molecule: Molecule,
  link: Link,
  place: Place,
  vocabulary: Vocabulary,
) -> Size {
  claim (old molecule).atoms.is_prefix_of(molecule.atoms)
  claim every element: Text {
    count_of_element(molecule.atoms, element)
      == count_of_element((old molecule).atoms, element) + count_in_link(link, element, vocabulary)
  }

  center = @add_name(edit molecule, link.center.name, place, vocabulary)
  @letters.grow_to(link.end(), Letter { atom: center })
  spec with_center = molecule.atoms
  for at, pendant in link.pendants {
    invariant every element: Text {
      count_of_element(molecule.atoms, element)
        == count_of_element(with_center, element)
          + count_in_parts(link.pendants[..at], element, vocabulary)
    }

    spec before = molecule.atoms
    for added in 0..pendant.count {
      invariant every element: Text {
        count_of_element(molecule.atoms, element)
          == count_of_element(before, element)
            + added * count_in_name(pendant.name, element, vocabulary)
      }

      atom = @add_name(edit molecule, pendant.name, place, vocabulary)
      molecule.add_bond(center, atom, :single)
      if pendant.keeps_strokes(vocabulary) {
        @letters[pendant.start..pendant.end].fill(Letter { atom })
      }
    }
  }

  center
}

// Joins the links in a row, and returns their centers. The label's first character is at `start`.
pub fn Label.add_links(
  edit self,
  edit molecule: Molecule,
  links: [Link],
  start: Place,
  vocabulary: Vocabulary,
) -> List<Size> {
  claim (old molecule).atoms.is_prefix_of(molecule.atoms)
  claim every element: Text {
    count_of_element(molecule.atoms, element)
      == count_of_element((old molecule).atoms, element)
        + count_in_links(links, element, vocabulary)
  }

  var centers = List<Size>()
  for link in links {
    place = Place { ..start, column: start.column + link.center.start }
    center = @add_link(edit molecule, link, place, vocabulary)
    if centers.last() is some(previous) { molecule.add_bond(previous, center, :single) }
    centers.push(center)
  }

  centers
}
