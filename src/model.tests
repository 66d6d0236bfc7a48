// A slow model of how a label with the standard names is read. It tries every way to split it.
import ./spelling { Part }
import ./vocabulary { Vocabulary }

fn normal(name: Str, vocabulary: Vocabulary) -> List<Int> {
  if vocabulary.abbreviations.get(name) is some(group) { return [group.open_bonds] }
  vocabulary.valences.normal(name).map(valence => Int(valence))
}

fn is_capital_group(name: Str) -> Bool { name.size > 1 and name == name.upper_ascii() }

fn is_backward(name: Str) -> Bool {
  name != "H" and (name.starts_with("H") or name is "OHC" | "O2N")
}

// Those with longer names come first.
fn splits(label: Str, start: Size, vocabulary: Vocabulary) -> List<List<Part>> {
  if start == label.size { return [[]] }

  var found = List<List<Part>>()
  for end in reverse start + 1..=min(start + 4, label.size) {
    name = label[start..end]
    if normal(name, vocabulary).is_empty() { continue }
    if start > 0 and is_backward(name) { continue }
    if name == "CHO" and label.get(end) == 'H' { continue }

    count = label.get(end)?.to_digit(10)
    if count is not none and is_capital_group(name) { continue }
    part = Part { name, count: count else 1, start, end: end + Int(count is not none) }
    for rest in splits(label, part.end, vocabulary) { found.push([part] + rest) }
  }

  found
}

fn centers_of(parts: [Part], vocabulary: Vocabulary) -> List<Int> {
  List.filled_by(parts.size, at => at).filter(at => normal(parts[at].name, vocabulary) != [1])
}

fn is_sound(parts: [Part], strokes: [Int], vocabulary: Vocabulary) -> Bool {
  own = parts.map(part => strokes[part.start..part.end].sum())
  centers = centers_of(parts, vocabulary)
  if centers.is_empty() {
    size = parts.sum(part => part.count)
    return (size == 1 and own.sum() == 1) or (size == 2 and own.sum() == 0)
  }

  var bonds = List.filled(parts.size, 0)
  for at, part in parts {
    center = centers.last_where(center => center <= at) else centers[0]
    if center == at {
      if part.count > 1 { return false }
      bonds[at] += own[at] + Int(at != centers[0]) + Int(at != centers[centers.size - 1])
    } else {
      if own[at] > 0 and is_capital_group(part.name) { return false }
      bonds[center] += own[at] + part.count
    }
  }

  centers.all(at => normal(parts[at].name, vocabulary).has(bonds[at]))
}

// No chemist means a group in capitals to hang from the atom after it, unless it starts the label,
// or SO or SO2 to have one of the label's hydrogens.
fn is_meant(parts: [Part], vocabulary: Vocabulary) -> Bool {
  centers = centers_of(parts, vocabulary)
  for at, part in parts {
    center = centers.last_where(center => center <= at) else centers.first() else return true
    if 0 < at < center and is_capital_group(part.name) { return false }
    if part.name == "H" and parts[center].name is "SO" | "SO2" { return false }
  }

  true
}

// `strokes` has the bonds that are drawn at each character. The reading that wins comes first.
pub fn sound_readings(label: Str, strokes: [Int], vocabulary: Vocabulary) -> List<List<Part>> {
  splits(label, 0, vocabulary)
    .filter(parts => is_sound(parts, strokes, vocabulary) and is_meant(parts, vocabulary))
}

// Whether no sound reading is left, and the longest names give one that no chemist means.
pub fn is_unmeant(label: Str, strokes: [Int], vocabulary: Vocabulary) -> Bool {
  sound_readings(label, strokes, vocabulary).is_empty()
    and splits(label, 0, vocabulary).first() is some(longest)
    and not is_meant(longest, vocabulary)
}

// Whether no sound reading is left, and the longest names put a stroke at a one-bond abbreviation
// that has no count and isn't the whole label.
pub fn has_stroke_at_group(label: Str, strokes: [Int], vocabulary: Vocabulary) -> Bool {
  sound_readings(label, strokes, vocabulary).is_empty()
    and splits(label, 0, vocabulary).first() is some(longest)
    and longest.size > 1
    and longest.any(part => {
      vocabulary.abbreviations.get(part.name)?.open_bonds == 1
        and label[part.start..part.end] == part.name
        and strokes[part.start..part.end].sum() > 0
    })
}

// If the first of some readings starts with a backward name, returns the next that doesn't use it.
pub fn without_backward_name(readings: [List<Part>]) -> List<Part>? {
  name = readings[0][0].name
  if not is_backward(name) { return none }
  readings.first_where(parts => parts[0].name != name)
}

// Whether there's any way to put dashes in a label that leaves each piece with a sound reading.
pub fn is_sound_with_dashes(label: Str, strokes: [Int], vocabulary: Vocabulary) -> Bool {
  if not sound_readings(label, strokes, vocabulary).is_empty() { return true }
  for dash in 1..label.size {
    var before = copy strokes[..dash], after = copy strokes[dash..]
    before[dash - 1] += 1
    after[0] += 1
    if not sound_readings(label[..dash], before, vocabulary).is_empty()
        and is_sound_with_dashes(label[dash..], after, vocabulary) {
      return true
    }
  }

  false
}
