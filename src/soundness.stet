// What it means for a reading of a label to be sound. This is only for claims.
import ./contacts { Contact }
import ./spelling { Part }
import ./vocabulary { Vocabulary }

// The bonds that strokes make at a part.
pub spec fn drawn_at(part: Part, contacts: [Contact]) -> Int {
  if not (part.start <= part.end <= contacts.size) { return 0 }
  contacts[part.start..part.end].sum(contact => contact.bonds)
}

// Whether a stroke touches both a part's first letter and the one before.
pub spec fn shares_stroke(part: Part, contacts: [Contact]) -> Bool {
  contacts.get(part.start) is some(contact) and contact.is_shared
}

pub spec fn all_hang(parts: [Part], vocabulary: Vocabulary) -> Bool {
  every part in parts { vocabulary.hangs(part.name) }
}

// The bonds that some parts give their center: one for each pendant, and those of their strokes.
pub spec fn bonds_from(parts: [Part], contacts: [Contact], vocabulary: Vocabulary) -> Int {
  parts.sum(
    part => drawn_at(part, contacts) + if vocabulary.hangs(part.name) { part.count } else { 0 }
  )
}

// The bonds of the center `parts[at]`, up to the part at `end`. The first center has the pendants
// before it, and any other has a bond to the center before it.
pub spec fn bonds_of_center(
  parts: [Part],
  at: Int,
  end: Int,
  contacts: [Contact],
  vocabulary: Vocabulary,
) -> Int {
  if not (0 <= at < end <= parts.size) { return 0 }
  if all_hang(parts[..at], vocabulary) { return bonds_from(parts[..end], contacts, vocabulary) }
  1 + bonds_from(parts[at..end], contacts, vocabulary)
}

// Whether `parts[at]` is a center, and only pendants follow it up to `end`.
pub spec fn is_center_until(parts: [Part], at: Int, end: Int, vocabulary: Vocabulary) -> Bool {
  0 <= at < end <= parts.size
    and not vocabulary.hangs(parts[at].name)
    and every later in at + 1..end { vocabulary.hangs(parts[later].name) }
}

// Whether a stroke is at a pendant that can't pass it on to its center.
pub spec fn has_stray_stroke(part: Part, contacts: [Contact], vocabulary: Vocabulary) -> Bool {
  vocabulary.hangs(part.name)
    and part.keeps_strokes(vocabulary)
    and (drawn_at(part, contacts) > 0 or shares_stroke(part, contacts))
}

// Whether a center is an N that has a double stroke to each of two oxygens.
pub spec fn has_nitro_oxygens(center: Part, contacts: [Contact]) -> Bool {
  center.name == "N" and contacts.get(center.start)?.oxygens == 2
}

// Whether a center may make this many bonds. A nitro group's N makes one more than its oxygens
// take.
pub spec fn may_make(
  center: Part,
  bonds: Int,
  contacts: [Contact],
  vocabulary: Vocabulary,
) -> Bool {
  vocabulary.allows(center.name, bonds) or (has_nitro_oxygens(center, contacts) and bonds == 5)
}

// Whether each center is a single one, and makes a normal number of bonds. Pendants make their one.
pub spec fn is_sound_chain(parts: [Part], contacts: [Contact], vocabulary: Vocabulary) -> Bool {
  if any part in parts { has_stray_stroke(part, contacts, vocabulary) } { return false }
  not all_hang(parts, vocabulary) and every at, center in parts {
    every end in at + 1..=parts.size {
      has_next = end < parts.size and not vocabulary.hangs(parts[end].name)
      if is_center_until(parts, at, end, vocabulary) and (has_next or end == parts.size) {
        center.count == 1
          and may_make(
            center,
            bonds_of_center(parts, at, end, contacts, vocabulary) + Int(has_next),
            contacts,
            vocabulary,
          )
          and not (has_next and shares_stroke(parts[end], contacts))
      }
    }
  }
}

// Whether a label is one pendant, or two that are joined, each with a normal number of bonds.
pub spec fn is_sound_pair(parts: [Part], contacts: [Contact], vocabulary: Vocabulary) -> Bool {
  size = parts.sum(part => part.count)
  size <= 2 and all_hang(parts, vocabulary) and every part in parts {
    vocabulary.allows(part.name, size - 1 + drawn_at(part, contacts))
      and not shares_stroke(part, contacts)
  }
}
