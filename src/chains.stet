// Splits a label into a chain of one or more links, or refuses it.
//
// A link is a center, with the pendants that are written beside it, which make just one bond each.
// Both may be elements or abbreviations.
import ./contacts { Contact, Touch, contacts_of }
import ./formula { count_of_element }
import ./nitro
import ./source { Place, unreadable }
import ./spelling { Part, spell }
import ./vocabulary { Vocabulary }

pub data Link { center: Part, pendants: List<Part> }

fn Link.bare(take center: Part) -> Link { Link { center, pendants: [] } }

pub fn Link.end(self) -> Size { max(@center.end, @pendants.last()?.end else 0) }

// Whether no chemist would mean a pendant to hang from this center.
fn Link.refuses(self, pendant: Part, vocabulary: Vocabulary) -> Bool {
  (pendant.start < @center.start and not pendant.can_lead_center(vocabulary))
    or (pendant.name == "H" and spelling.refuses_hydrogens(@center.name))
}

// A label is split in a way that's sound if the search finds one, and else at its longest names.
pub type Split = found_sound | longest_names

// `touches` and `contacts` have an item for each character of the label's text.
pub data Chain {
  text: Str,
  touches: [[Touch]],
  contacts: List<Contact>,
  vocabulary: read Vocabulary,
  split: Split,
  parts: List<Part>,
  links: List<Link>,
}

// The first of these checks that a label fails is the one that's reported.
pub fn read(text: Str, touches: [[Touch]], place: Place, vocabulary: Vocabulary) -> Chain {
  claim if succeeds {
    spell(result.parts, text, text.size, vocabulary) and every element: Text {
      count_in_links(result.links, element, vocabulary)
        == count_in_parts(result.parts, element, vocabulary)
    }
  }

  contacts = contacts_of(touches, :as_drawn)
  sound_parts = spelling.sound_parts(text, contacts, vocabulary)
  split: Split = if sound_parts is none { :longest_names } else { :found_sound }
  parts = sound_parts
    else spelling.longest_parts(text, vocabulary)
    else fail unreadable(place, "{text} isn't made of known elements and abbreviations")
  links = links_of(parts, vocabulary)
    else fail unreadable(place, "{text} doesn't show how its atoms are joined")

  chain = Chain { text, touches, contacts, vocabulary, split, parts, links }
  if chain.parts.first_where(part => part.has_unclear_count(vocabulary)) is some(part) {
    fail unreadable(place, "{text} has a count after {part.name}, so draw the group with strokes")
  }

  if chain.unclear_pendant() is some(name) {
    fail unreadable(place, "{text} doesn't show what {name} joins, so draw the group with strokes")
  }

  if chain.may_be_nitrite() {
    fail unreadable(place, "{text} may be a nitrite, so draw it with strokes")
  }

  chain
}

// How many atoms of an element a name stands for.
pub spec fn count_in_name(name: Text, element: Text, vocabulary: Vocabulary) -> Int {
  if vocabulary.valences.has(name) { return Int(name == element) }
  group = vocabulary.abbreviations.get(name) else return Int(name == element)
  count_of_element(group.molecule.atoms, element)
}

pub spec fn count_in_parts(parts: [Part], element: Text, vocabulary: Vocabulary) -> Int {
  parts.sum(part => part.count * count_in_name(part.name, element, vocabulary))
}

pub spec fn count_in_link(link: Link, element: Text, vocabulary: Vocabulary) -> Int {
  count_in_name(link.center.name, element, vocabulary)
    + count_in_parts(link.pendants, element, vocabulary)
}

pub spec fn count_in_links(links: [Link], element: Text, vocabulary: Vocabulary) -> Int {
  links.sum(link => count_in_link(link, element, vocabulary))
}

// A pendant belongs to the center before it, or to the first one if there's none before it. Returns
// none if the label doesn't say how its atoms are joined, as with C2H6O.
pub fn links_of(parts: [Part], vocabulary: Vocabulary) -> List<Link>? {
  claim if result is some(links) {
    every element: Text {
      count_in_links(links, element, vocabulary) == count_in_parts(parts, element, vocabulary)
    }
  }

  first = parts.find_where(part => not vocabulary.is_pendant(part.name)) else {
    // Pendants can only stand alone, or join each other in a pair, as in HCl or H2.
    return match parts {
      [only] if only.count == 1 => [Link.bare(only)]
      [both] if both.count == 2 => [Link.bare(both), Link.bare(both)]
      [one, other] if one.count + other.count == 2 => [Link.bare(one), Link.bare(other)]
      else => none
    }
  }

  var links: List<Link> = [Link { center: parts[first], pendants: parts[..first] }]
  for at in first + 1..parts.size {
    invariant if every link in links { link.center.count == 1 } {
      every element: Text {
        count_in_links(links, element, vocabulary)
          == count_in_parts(parts[..at], element, vocabulary)
      }
    }

    part = parts[at]
    if vocabulary.is_pendant(part.name) {
      links[links.size - 1].pendants.push(part)
    } else {
      links.push(Link.bare(part))
    }
  }

  if links.any(link => link.center.count > 1) { return none }
  links
}

// Returns the name of the first pendant that may not be meant to hang from its center.
fn Chain.unclear_pendant(self) -> Text? {
  for link in @links {
    for pendant in link.pendants {
      if link.refuses(pendant, @vocabulary) or @could_be_center(pendant) { return pendant.name }
    }
  }

  none
}

// Whether a pendant could be a link of the chain instead, as the Hg in CH3HgCl could if it makes
// one bond or two. To rival a sound split, its neighbors and strokes would have to suit it exactly.
fn Chain.could_be_center(self, pendant: Part) -> Bool {
  neighbors = Int(pendant.start > 0) + Int(pendant.end < @contacts.size)
  bonds = neighbors + @contacts[pendant.start..pendant.end].sum(contact => contact.bonds)
  if pendant.count > 1 or bonds < 2 { return false }
  @vocabulary.valences.normal(pendant.name).any(valence => match @split {
    :found_sound => valence == bonds
    :longest_names => valence > 1
  })
}

// HNO2 and NaNO2 usually mean nitrites, whose H or metal isn't on the N.
fn Chain.may_be_nitrite(self) -> Bool {
  for at, link in @links {
    if link.center.name is not "H" | "Li" | "Na" | "K" { continue }

    beside = @links[..at].last_items(1) + @links[at + 1..].first_items(1)
    joined = link.pendants + beside.map(other => other.center)
    if joined.any(part => @vocabulary.abbreviation(part.name)?.is_standard_nitro == true) {
      return true
    }
  }

  false
}

// Whether no center would be filled in or overloaded. That can hold though the search found no
// sound split, since this knows a nitro group whichever letters of its link its strokes touch.
pub fn Chain.is_sound_as_typed(self) -> Bool {
  if @split == :found_sound { return true }
  for at, link in @links {
    strokes = @contacts[if at == 0 { 0 } else { link.center.start }..link.end()]
    bonds = Int(at > 0)
      + Int(at < @links.size - 1)
      + link.pendants.sum(pendant => pendant.count)
      + strokes.sum(contact => contact.bonds)
    is_nitro = link.center.name == "N"
      and bonds == nitro.bonds
      and strokes.sum(contact => contact.oxygens) == nitro.oxygens
    if not is_nitro and not @vocabulary.is_normal(link.center.name, bonds) { return false }
  }

  true
}
