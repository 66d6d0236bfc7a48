// Splits a label into its names. CNH can be CN and H, or C, N and H, so there may be a choice.
part proofs/spelling

import ./contacts { Contact }
import ./nitro
import ./soundness {
  all_hang, bonds_from, bonds_of_center, drawn_at, has_nitro_oxygens, has_stray_stroke,
  is_center_until, is_sound_chain, is_sound_pair, may_make, shares_stroke,
}
import ./vocabulary { Vocabulary }

// A count is one digit.
pub type Count = Int where 1 <= it <= 9

// A name in a label, with its count. It covers the label's bytes up to `end`.
pub data Part { name: Text, count: Count, start: Size, end: Size }

// Whether a label has a known name where a part says, and then the part's count, or no count for 1.
pub spec fn is_written(label: [u8], part: Part, vocabulary: Vocabulary) -> Bool {
  name_end = part.start + part.name.size
  vocabulary.knows(part.name)
    and appears_at(label, part.name, part.start)
    and part.end <= label.size
    and ((part.end == name_end and part.count == 1)
      or (part.end == name_end + 1 and label[name_end] == '0' + part.count))
}

// Whether some parts account for each of a label's bytes up to `end`, once and in order.
pub spec fn spell(parts: [Part], label: [u8], end: Int, vocabulary: Vocabulary) -> Bool {
  end == (if parts.is_empty() { 0 } else { parts[parts.size - 1].end })
    and every at, part in parts {
      is_written(label, part, vocabulary)
        and part.start == if at == 0 { 0 } else { parts[at - 1].end }
    }
}

pub fn Part.has_count(self) -> Bool { @end > @start + @name.size }

// The 2 in CN2 could count the whole group, or just its N.
pub fn Part.has_unclear_count(self, vocabulary: Vocabulary) -> Bool {
  @has_count() and vocabulary.is_compound(@name)
}

// A stroke at a pendant normally means its center, as in -NMe-. But a name such as CN looks like
// more of the chain, and OCN- isn't joined by its O.
pub fn Part.keeps_strokes(self, vocabulary: Vocabulary) -> Bool {
  @name.size > 1 and vocabulary.is_in_capitals(@name)
}

// The CN in PhCNO isn't meant to hang from the O, though the one in CNCH3 hangs from the C.
pub fn Part.can_lead_center(self, vocabulary: Vocabulary) -> Bool {
  @start == 0 or not vocabulary.is_compound(@name)
}

// Nobody who types CH3SOH or CH3SO2H means the hydrogen to be on the sulfur.
pub fn refuses_hydrogens(center: Str) -> Bool { center is "SO" | "SO2" }

// Returns none if a digit follows a name that ends in one.
fn part_at(label: Str, start: Size, name: Str) -> Part? {
  end = start + name.size
  if label.get(end) is some(digit) and digit is '1'..='9' {
    if label[end - 1].is_digit() { return none }
    return Part { name, count: Int(digit - '0'), start, end: end + 1 }
  }

  Part { name, count: 1, start, end }
}

// Takes the longest name at each step, whether or not that makes a sound molecule.
pub fn longest_parts(label: Str, vocabulary: Vocabulary) -> List<Part>? {
  claim if result is some(parts) { spell(parts, label, label.size, vocabulary) }

  var parts = List<Part>(), start: Size = 0
  while start < label.size {
    part = try part_at(label, start, try vocabulary.names_at(label, start).first())
    start = part.end
    parts.push(part)
  }

  parts
}

// Whether there's any way to split a word into known names and their counts.
pub fn is_made_of_names(word: Str, vocabulary: Vocabulary) -> Bool {
  var is_reached = List.filled(word.size + 1, false)
  is_reached[0] = true
  for start in 0..word.size {
    if not is_reached[start] { continue }
    for name in vocabulary.names_at(word, start) {
      if part_at(word, start, name) is some(part) { is_reached[part.end] = true }
    }
  }

  is_reached[word.size]
}

// How far a reading has come: its latest center, if it has reached one, and that center's bonds so
// far. Nothing else about the earlier parts matters to the later ones.
data Progress {
  end: Size,
  center: Text?,
  bonds: Int,
  has_hydrogen: Bool = false,
  may_be_nitro: Bool = false,
}

// A part that's yet to be tried, after the first `depth` parts of the current reading.
data Choice { part: Part, depth: Size, before: Progress }

// `contacts` has an item for each of the label's characters.
type Search { label: Str, contacts: [Contact], vocabulary: read Vocabulary }

fn Search.stroke_bonds(self, part: Part) -> Int {
  @contacts[part.start..part.end].sum(contact => contact.bonds)
}

// Whether a stroke would be uncertain if this part stood for another atom than the one before it.
fn Search.splits_stroke(self, part: Part) -> Bool { @contacts[part.start].is_shared }

// Whether a reading has a center, which is sound once it makes `more` bonds. The N of a nitro group
// that's drawn out is, or H3CN couldn't be read with its oxygens as H3CNO2 is.
fn Search.completes(self, progress: Progress, more: Int) -> Bool {
  claim result == is_complete(progress, more, @vocabulary)

  center = progress.center else return false
  bonds = progress.bonds + more
  @vocabulary.is_normal(center, bonds) or (progress.may_be_nitro and bonds == nitro.bonds)
}

// Returns the choices with the longest name last.
fn Search.choices(self, before: Progress, depth: Size) -> List<Choice> {
  claim every choice in result {
    choice.depth == depth
      and choice.before == before
      and choice.part.start == before.end
      and is_written(@label, choice.part, @vocabulary)
  }

  @vocabulary.names_at(@label, before.end).reversed().filter_map(name => {
    part = try part_at(@label, before.end, name)
    if part.has_unclear_count(@vocabulary) { none } else { some(Choice { part, depth, before }) }
  })
}

// Returns none if the part rules out a sound reading.
fn Search.advance(self, before: Progress, part: Part) -> Progress? {
  claim if result is some(after) { is_step(before, part, after, @contacts, @vocabulary) }

  strokes = @stroke_bonds(part)
  if @vocabulary.is_pendant(part.name) {
    if part.keeps_strokes(@vocabulary) and (strokes > 0 or @splits_stroke(part)) { return none }
    has_hydrogen = before.has_hydrogen or part.name == "H"
    bonds = before.bonds + part.count + strokes
    return Progress { ..before, end: part.end, bonds, has_hydrogen }
  }

  if part.count > 1 { return none }
  may_be_nitro = part.name == "N" and @contacts[part.start].oxygens == nitro.oxygens
  after = Progress { end: part.end, center: part.name, bonds: 1 + strokes, may_be_nitro }
  if before.center is none {
    return Progress { ..after, bonds: before.bonds + strokes, has_hydrogen: before.has_hydrogen }
  }

  if @splits_stroke(part) or not @completes(before, 1) { return none }
  after
}

// Whether a chemist could mean a part that has brought a reading to `after`.
fn Search.could_mean(self, part: Part, after: Progress) -> Bool {
  center = after.center else return part.can_lead_center(@vocabulary)
  not (after.has_hydrogen and refuses_hydrogens(center))
}

// Whether a whole label is one pendant or a pair of them, as in CN or HCl, and is sound.
fn Search.is_sound_without_center(self, parts: [Part]) -> Bool {
  claim if result { is_sound_pair(parts, @contacts, @vocabulary) }

  if parts.size > 2 { return false }
  partners = parts.sum(part => part.count) - 1
  partners <= 1 and parts.all(part => {
    @vocabulary.is_pendant(part.name)
      and not @splits_stroke(part)
      and @vocabulary.is_normal(part.name, partners + @stroke_bonds(part))
  })
}

// Returns a reading in which every name makes a normal number of bonds, counting the strokes. Of
// those that a chemist could mean, it's the one with the longest names, from the left.
pub fn sound_parts(label: Str, contacts: [Contact], vocabulary: Vocabulary) -> List<Part>? {
  require contacts.size == label.size

  claim if result is some(parts) { spell(parts, label, label.size, vocabulary) }
  claim if result is some(parts) {
    is_sound_chain(parts, contacts, vocabulary) or is_sound_pair(parts, contacts, vocabulary)
  }

  search = Search { label, contacts, vocabulary }
  most_bonds = vocabulary.most_bonds()

  // No Progress is followed twice, and each place has only a few, so the time is linear.
  var parts = List<Part>(), tried = Set<Progress>()
  var choices = search.choices(Progress { end: 0, center: none, bonds: 0 }, 0)
  while choices.pop() is some(choice) {
    invariant every later in 0..choices.size {
      every at in 0..later { choices[at].depth <= choices[later].depth }
    }

    invariant every next in choices {
      next.depth <= parts.size
        and spell(parts[..next.depth], label, next.part.start, vocabulary)
        and is_written(label, next.part, vocabulary)
    }

    invariant every next in choices {
      has_reached(parts[..next.depth], next.before, contacts, vocabulary)
    }

    parts.truncate(choice.depth)
    parts.push(choice.part)
    if choice.part.end == label.size and search.is_sound_without_center(parts) { return parts }

    progress = search.advance(choice.before, choice.part) else continue
    if not search.could_mean(choice.part, progress) { continue }
    proof step_is_sound(parts, choice.before, progress, contacts, vocabulary)
    if progress.end < label.size {
      if progress.bonds <= most_bonds and tried.add(progress) {
        choices.append(search.choices(progress, parts.size))
      }
    } else if search.completes(progress, 0) {
      return parts
    }
  }

  none
}

// Returns the ways to go on with the first part of a group, whose dash, if any, is in `before`.
fn Search.start_group(self, before: Progress, part: Part) -> List<Progress> {
  var ways = List<Progress>()
  is_pendant = @vocabulary.is_pendant(part.name)
  has_stray_dash = is_pendant and part.start > 0 and part.keeps_strokes(@vocabulary)
  if not has_stray_dash and @advance(before, part) is some(after) { ways.push(after) }

  // A pendant can also be a group by itself, as at either end of Cl-H2C-CHO.
  if is_pendant and part.count == 1 {
    ways.push(Progress {
      end: part.end,
      center: part.name,
      bonds: before.bonds + @stroke_bonds(part),
    })
  }

  ways
}

// Whether a label would be sound with dashes between its groups. After a dash, as at the start of a
// label, pendants can come before their center, and a name can be backward.
pub fn is_sound_with_dashes(label: Str, contacts: [Contact], vocabulary: Vocabulary) -> Bool {
  require contacts.size == label.size

  search = Search { label, contacts, vocabulary }
  most_bonds = vocabulary.most_bonds()

  // As in `sound_parts`, nothing is followed twice. The Bool says whether a group starts there.
  var steps: List<(Progress, Bool)> = [(Progress { end: 0, center: none, bonds: 0 }, true)]
  var tried = Set<(Progress, Bool)>()
  while steps.pop() is some((before, starts_group)) {
    if before.bonds > most_bonds or not tried.add((before, starts_group)) { continue }

    is_at_end = before.end == label.size
    if search.completes(before, Int(not is_at_end)) {
      if is_at_end { return true }
      if not contacts[before.end].is_shared {
        steps.push((Progress { end: before.end, center: none, bonds: 1 }, true))
      }
    }

    for name in vocabulary.written_at(label, before.end, allows_backward: starts_group) {
      part = part_at(label, before.end, name) else continue
      if part.has_unclear_count(vocabulary) { continue }
      if starts_group {
        for after in search.start_group(before, part) { steps.push((after, false)) }
      } else if search.advance(before, part) is some(after) {
        steps.push((after, false))
      }
    }
  }

  false
}
