// Works out whether an abbreviation's name spells its group, and from which end.
import ./molecule { Atom }
import ./spelling { Part }
import ./vocabulary { Group, Naming, Vocabulary }

// Hydrogens are left out, since a definition may leave them to be filled in.
fn heavy_elements(atoms: [Atom]) -> List<Text> {
  atoms.map(atom => atom.element).filter(element => element != "H")
}

fn spells(parts: [Part], group: Group, vocabulary: Vocabulary) -> Bool {
  var spelled = List<Text>()
  for part in parts.filter(part => part.name != "H") {
    for _ in 0..part.count {
      if vocabulary.abbreviation(part.name) is some(inner) {
        spelled.append(heavy_elements(inner.molecule.atoms))
      } else {
        spelled.push(part.name)
      }
    }
  }

  spelled.sorted() == heavy_elements(group.molecule.atoms).sorted()
}

// Whether the group could be joined by the first atom that's spelled. In CH3CO that's of the right
// element, but has no bond to spare.
fn starts_at_head(parts: [Part], group: Group, vocabulary: Vocabulary) -> Bool {
  (first, rest) = (parts[0], parts[1..])
  if first.name != group.molecule.atoms[group.head].element { return false }
  if first.count > 1 { return true }

  next_center = rest.find_where(part => not vocabulary.is_pendant(part.name)) else return true
  bonds = group.open_bonds + rest[..next_center].sum(part => part.count) + 1
  vocabulary.valences.normal(first.name).any(valence => valence >= bonds)
}

pub fn of(name: Str, group: Group, vocabulary: Vocabulary) -> Naming {
  // A name is spelled with elements and with arbitrary names, so MeO2C has Me and O, and no MeO.
  simple = Vocabulary {
    valences: vocabulary.valences,
    abbreviations: vocabulary.abbreviations.filter((other, inner) => {
      inner.naming == :arbitrary and other != name and name.contains(other)
    }),
  }

  parts = spelling.longest_parts(name, simple) else return :arbitrary
  if not spells(parts, group, simple) { return :arbitrary }
  if starts_at_head(parts, group, simple) { :forward } else { :backward }
}
