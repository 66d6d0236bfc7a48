// Why the reading that the search takes as sound is sound.
part of spelling

spec fn is_complete(progress: Progress, more: Int, vocabulary: Vocabulary) -> Bool {
  bonds = progress.bonds + more
  progress.center is some(center)
    and (vocabulary.allows(center, bonds) or (progress.may_be_nitro and bonds == 5))
}

// How one more part changes a reading's progress.
spec fn is_step(
  before: Progress,
  part: Part,
  after: Progress,
  contacts: [Contact],
  vocabulary: Vocabulary,
) -> Bool {
  drawn = drawn_at(part, contacts)
  if after.end != part.end or has_stray_stroke(part, contacts, vocabulary) { return false }
  if vocabulary.hangs(part.name) {
    return after.center == before.center
      and after.may_be_nitro == before.may_be_nitro
      and after.bonds == before.bonds + part.count + drawn
  }

  if after.may_be_nitro != has_nitro_oxygens(part, contacts) { return false }
  part.count == 1 and after.center == part.name and match before.center {
    none => after.bonds == before.bonds + drawn
    some(_) => after.bonds == 1 + drawn
      and is_complete(before, 1, vocabulary)
      and not shares_stroke(part, contacts)
  }
}

// Whether every center but the latest is sound, and `progress` describes that one.
spec fn has_reached(
  parts: [Part],
  progress: Progress,
  contacts: [Contact],
  vocabulary: Vocabulary,
) -> Bool {
  opaque

  (progress.center is none) == all_hang(parts, vocabulary)
    and (every part in parts { not has_stray_stroke(part, contacts, vocabulary) })
    and (progress.center is not none or progress.bonds == bonds_from(parts, contacts, vocabulary))
    and every at, center in parts {
      every end in at + 1..=parts.size {
        if is_center_until(parts, at, end, vocabulary) {
          bonds = bonds_of_center(parts, at, end, contacts, vocabulary)
          center.count == 1
            and if end == parts.size {
              progress.center == center.name
                and progress.bonds == bonds
                and progress.may_be_nitro == has_nitro_oxygens(center, contacts)
            } else {
              vocabulary.hangs(parts[end].name)
                or (may_make(center, bonds + 1, contacts, vocabulary)
                  and not shares_stroke(parts[end], contacts))
            }
        }
      }
    }
}

proof fn step_is_sound(
  parts: [Part],
  before: Progress,
  after: Progress,
  contacts: [Contact],
  vocabulary: Vocabulary,
) {
  require parts.size > 0
  require has_reached(parts[..parts.size - 1], before, contacts, vocabulary)
  require is_step(before, parts[parts.size - 1], after, contacts, vocabulary)

  claim has_reached(parts, after, contacts, vocabulary)
  claim if is_complete(after, 0, vocabulary) { is_sound_chain(parts, contacts, vocabulary) }

  last = parts.size - 1
  earlier = parts[..last]

  prove every at in 0..last {
    if is_center_until(parts, at, parts.size, vocabulary) {
      is_center_until(earlier, at, last, vocabulary)
        and bonds_of_center(parts, at, parts.size, contacts, vocabulary)
          == bonds_of_center(earlier, at, last, contacts, vocabulary)
            + parts[last].count
            + drawn_at(parts[last], contacts)
    }
  }
}
