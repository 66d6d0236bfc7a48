// Reads labels such as Cl, CH3, H3C and CH2OH.
//
// A label is a chain of one or more links. A link is an atom, with the pendants that are written
// beside it, which are atoms that make just one bond.
import ./hydrogens
import ./molecule { Atom, Molecule }
import ./source { Place, unreadable }
import ./valences { Valences }

// A name in a label, with its count. It covers the label's bytes up to `end`.
data Part { name: Text, count: Int, start: Size, end: Size }

data Link { center: Part, pendants: List<Part> }

// A chain leaves out its bonds, so CHO might be read as C-O as well as C=O. It's only trusted if
// each of its atoms ends up with no room for a hydrogen.
pub data Demand { label: Text, atom: Size }

// `atom_at` has the atom that each of the label's characters stands for.
pub data Label { atom_at: List<Size>, demands: List<Demand> }

fn longest_name(text: Str, valences: Valences) -> Str? {
  for size in reverse 1..text.size + 1 {
    if valences.has(text[..size]) { return text[..size] }
  }

  none
}

fn parts_of(label: Str, valences: Valences) -> List<Part>? {
  var parts = List<Part>(), start: Size = 0
  while start < label.size {
    name = try longest_name(label[start..], valences)
    var end = start + name.size, count = 1
    if label.get(end) is some(digit) and digit is '1'..='9' {
      count = Int(digit - '0')
      end += 1
    }

    parts.push(Part { name, count, start, end })
    start = end
  }

  parts
}

fn is_pendant(part: Part, valences: Valences) -> Bool { valences.normal(part.name).min() == 1 }

// A pendant belongs to the center before it, or to the first one if there's none before it. Returns
// none if the label doesn't say how its atoms are joined, as with C2H6O.
fn links_of(parts: [Part], valences: Valences) -> List<Link>? {
  first = parts.find_where(part => not is_pendant(part, valences)) else {
    // Pendants can only stand alone, or join each other in a pair, as in HCl or H2.
    if parts.sum(part => part.count) > 2 { return none }
    return parts.flat_map(part => List.filled(part.count, Link { center: part, pendants: [] }))
  }

  var links: List<Link> = [Link { center: parts[first], pendants: parts[..first] }]
  for part in parts[first + 1..] {
    if is_pendant(part, valences) {
      links[links.size - 1].pendants.push(part)
    } else {
      links.push(Link { center: part, pendants: [] })
    }
  }

  if links.any(link => link.center.count > 1) { return none }
  links
}

// Returns the link's center.
fn add_link(edit molecule: Molecule, link: Link, place: Place) -> Size {
  center = molecule.add_atom(Atom { element: link.center.name, place })
  for pendant in link.pendants {
    for _ in 0..pendant.count {
      atom = molecule.add_atom(Atom { element: pendant.name, place })
      molecule.add_bond(center, atom, :single)
    }
  }

  center
}

// Adds the atoms of a label that starts at `place`, and the bonds inside it.
pub fn add(edit molecule: Molecule, text: Str, place: Place, valences: Valences) -> Label {
  parts =
    parts_of(text, valences) else fail unreadable(place, "{text} isn't made of known elements")
  links = links_of(parts, valences)
    else fail unreadable(place, "{text} doesn't show how its atoms are joined")

  var label = Label { atom_at: [], demands: [] }, previous: Size? = none
  for link in links {
    center_place = Place { ..place, column: place.column + link.center.start }
    center = add_link(edit molecule, link, center_place)
    if previous is some(atom) { molecule.add_bond(atom, center, :single) }
    previous = center
    label.atom_at.grow_to(max(link.center.end, link.pendants.last()?.end else 0), center)
    if links.size > 1 { label.demands.push(Demand { label: text, atom: center }) }
  }

  label
}

// Returns what's wrong, once all strokes are added and the demand's atom has `load` bonds.
pub fn Demand.complaint(self, atom: Atom, load: Int, valences: Valences) -> Text? {
  if hydrogens.missing(valences.normal(atom.element), load) == 0 { return none }
  "{@label} leaves this {atom.element} short of a bond, so draw the group with strokes"
}
