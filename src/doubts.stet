// Finds the characters of a label at which its reading is in doubt. A doubt doesn't refuse the
// label by itself, since that takes the strokes' endpoints or the whole drawing.
import ./chains { Chain, Link, links_of }
import ./contacts { Aim, Contact, contacts_of }
import ./hydrogens
import ./labels { Label }
import ./matching
import ./molecule { Atom, Molecule }
import ./source { Place }
import ./spelling
import ./vocabulary { Vocabulary }

// Layout.endpoint settles the first two, and drawing.read the last.
pub type Doubt =
  // A stroke here could be meant for this character's atom, or for the abbreviation that it spells.
  | at_group
  // The character before may stand for another atom, so a stroke over both is uncertain.
  | at_seam
  // The label starts with this name. It's also sound without it, with its atoms joined differently.
  | backward_name(Text)

// Returns each doubt with the position of its character, which never has two.
pub fn find(chain: Chain) -> List<(Size, Doubt)> {
  var doubts = unsound_groups(chain).map(x => (x, Doubt.at_group))
  if seam(chain) is some(x) { doubts.push((x, :at_seam)) }
  if doubtful_name(chain) is some(name) { doubts.push((0, :backward_name(name))) }
  doubts
}

// A stroke at the Ph of -NPh- goes to the N. But the Ph of Cl-PhS- is meant as a link of the chain,
// so that's only trusted in a sound label. Returns the characters of such groups in any other.
fn unsound_groups(chain: Chain) -> List<Size> {
  var positions = List<Size>()
  if chain.is_sound_as_typed() { return positions }
  for link in chain.links {
    for pendant in link.pendants {
      is_group = chain.vocabulary.abbreviation(pendant.name) is not none
      if is_group and not pendant.has_count() and not pendant.keeps_strokes(chain.vocabulary) {
        for x in pendant.start..pendant.end { positions.push(x) }
      }
    }
  }

  positions
}

// The H2 of OHCH2C belongs to the C after it if OHC is a group, and else to the one before. A
// stroke over both rules out the second reading, which may be the one that's meant. Returns the
// start of the first center if so.
fn seam(chain: Chain) -> Size? {
  (first, center) = (try chain.links[0].pendants.first(), chain.links[0].center.start)
  is_spanned = first.start < center and chain.contacts[center].is_shared
  if not (is_spanned and chain.vocabulary.is_compound(first.name)) { return none }

  is_sound_as_typed = chain.is_sound_as_typed()
  for aim in [Aim.only_first, :only_last] {
    narrow = contacts_of(chain.touches, aim)
    has_rival = if is_sound_as_typed {
      depends_on_backward_name(chain, narrow)
    } else {
      spelling.is_sound_with_dashes(chain.text, narrow, chain.vocabulary)
    }

    if has_rival { return center }
  }

  none
}

fn doubtful_name(chain: Chain) -> Text? {
  if chain.split == :found_sound and depends_on_backward_name(chain, chain.contacts) {
    chain.parts[0].name
  } else {
    none
  }
}

// Whether a sound label starts with a backward name, and has another sound reading without that,
// which joins its atoms otherwise.
fn depends_on_backward_name(chain: Chain, contacts: [Contact]) -> Bool {
  Chain { text, links, vocabulary, .. } = chain
  name = chain.parts[0].name
  if vocabulary.abbreviation(name)?.naming != :backward { return false }

  parts = spelling.sound_parts(text, contacts, vocabulary.without(name)) else return false
  others = links_of(parts, vocabulary) else panic("a sound reading joins its atoms")

  // The readings soon fall into step, and comparing long chains is slow, so the rest is left out.
  var common = 0
  while common < min(links.size, others.size)
      and links[links.size - 1 - common] == others[others.size - 1 - common] {
    common += 1
  }

  not matching.are_same(
    marked(links[..links.size - common], common > 0, contacts, vocabulary),
    marked(others[..others.size - common], common > 0, contacts, vocabulary),
  )
}

// Builds the first links of a sound label, with a marker in place of each bond that leaves them.
fn marked(links: [Link], has_more: Bool, contacts: [Contact], vocabulary: Vocabulary) -> Molecule {
  var molecule = Molecule(), label = Label {}
  place = Place { line: 1, column: 1 }
  centers = label.add_links(edit molecule, links, place, vocabulary)
  if has_more {
    marker = molecule.add_atom(Atom { element: "*", place })
    if centers.last() is some(last) { molecule.add_bond(last, marker, :single) }
  }

  for x, letter in label.letters {
    for _ in 0..contacts[x].bonds {
      marker = molecule.add_atom(Atom { element: "*{x}", place })
      molecule.add_bond(letter.atom, marker, :single)
    }
  }

  hydrogens.fill(molecule, vocabulary.valences)
}
