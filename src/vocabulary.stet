// The names that a label can use.
import ./molecule { Molecule }
import ./nitro
import ./valences { Valences }

// A name may spell its group's atoms from the head on, as COOH does, or from elsewhere, as HOOC and
// MeO do. Or it may be arbitrary, as Ph and TMS are.
pub type Naming = forward | backward | arbitrary

// What a name stands for. All its bonds to the rest of a molecule leave from the `head` atom.
pub data Group {
  molecule: Molecule,
  head: Size,
  open_bonds: Int,
  naming: Naming = :arbitrary,
  is_standard_nitro: Bool = false,
} where head < molecule.atoms.size

pub data Vocabulary { valences: Valences, abbreviations: Map<Text, Group> }

pub spec fn Vocabulary.knows(self, name: Text) -> Bool {
  @valences.has(name) or @abbreviations.has(name)
}

// An element comes first, so a user who adds actinium to the valences gets it in place of acetyl.
pub fn Vocabulary.abbreviation(self, name: Str) -> read Group? {
  if @valences.has(name) { none } else { @abbreviations.get(name) }
}

// Whether a name is an abbreviation that's spelled only in capitals and digits.
pub fn Vocabulary.is_in_capitals(self, name: Str) -> Bool {
  @abbreviation(name) is not none and name == name.upper_ascii()
}

// Whether an abbreviation looks like a run of other names, as CN and COCl do, so that whoever typed
// it may not have meant the group.
pub fn Vocabulary.is_compound(self, name: Str) -> Bool {
  capitals = name.bytes.count(byte => byte is 'A'..='Z')
  @is_in_capitals(name) or (@abbreviation(name) is not none and capitals > 1)
}

pub fn Vocabulary.without(self, abbreviation: Str) -> Vocabulary {
  Vocabulary { ..self, abbreviations: @abbreviations.filter((name, _) => name != abbreviation) }
}

// Returns every name that's written at a position in a label.
pub fn Vocabulary.written_at(self, label: Str, start: Size, allows_backward: Bool) -> List<Text> {
  claim every name in result { @knows(name) and appears_at(label, name, start) }

  rest = label[start..]
  var names = @valences.elements_starting(rest)
  for name, group in @abbreviations {
    if rest.starts_with(name) and (allows_backward or group.naming != :backward) {
      names.push_unique(name)
    }
  }

  names
}

// Returns the names that can be read at a position in a label, with the longest first. Only a
// compound one gives way to shorter ones.
//
// A backward spelling such as H3CO or OHC only counts at the start, since elsewhere it would steal
// from the atom before it, as in CH3CO.
pub fn Vocabulary.names_at(self, label: Str, start: Size) -> List<Text> {
  claim every name in result { @knows(name) and appears_at(label, name, start) }

  var names = @written_at(label, start, allows_backward: start == 0)
  names.sort_by(name => -name.size)
  longest = names.first() else return []
  if not @is_compound(longest) { return [longest] }

  // CHOH isn't CHO with an H for the atom before it, or the enol CH2CHOH would be an aldehyde.
  names.filter(name => not (@is_compound(name) and @is_pendant(name) and longest == "{name}H"))
}

// Whether the table lets an element make this many bonds, or an abbreviation is defined to.
pub spec fn Vocabulary.allows(self, name: Text, bonds: Int) -> Bool {
  if @valences.has(name) {
    return any valence in @valences.normal(name) { valence == bonds }
  }

  @abbreviations.get(name) is some(group) and group.open_bonds == bonds
}

// Whether the fewest bonds that a name makes is one.
pub spec fn Vocabulary.hangs(self, name: Text) -> Bool { @allows(name, 1) and not @allows(name, 0) }

// Whether a name normally makes just one bond, as H and Me do.
pub fn Vocabulary.is_pendant(self, name: Str) -> Bool {
  claim result == @hangs(name)

  if @abbreviation(name) is some(group) { return group.open_bonds == 1 }
  @valences.normal(name).min() == 1
}

// Whether an element normally makes this many bonds, or an abbreviation is defined to.
pub fn Vocabulary.is_normal(self, name: Str, bonds: Int) -> Bool {
  claim result == @allows(name, bonds)

  if @abbreviation(name) is some(group) { return group.open_bonds == bonds }
  @valences.normal(name).any(valence => valence == bonds)
}

// No name makes more bonds than this in a sound label.
pub fn Vocabulary.most_bonds(self) -> Int {
  var most = max(@valences.most(), nitro.bonds)
  for _, group in @abbreviations { most = max(most, group.open_bonds) }
  most
}
