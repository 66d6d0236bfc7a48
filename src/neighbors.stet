// Says where to look after a mismatch, by comparing what each side's atoms are joined to.
import ./molecule { Molecule }
import ./source { Place }

// For each description, such as "O joined to C H", the place of every atom that it fits.
type Census = Map<Text, List<Place>>

fn census_of(molecule: Molecule) -> Census {
  var neighbors = List.filled(molecule.atoms.size, List<Text>())
  for bond in molecule.bonds {
    neighbors[bond.low].push(molecule.atoms[bond.high].element)
    neighbors[bond.high].push(molecule.atoms[bond.low].element)
  }

  var census: Census = Map()
  for at, atom in molecule.atoms {
    if atom.element == "H" { continue }

    others = if neighbors[at].is_empty() { "nothing" } else { neighbors[at].sorted().join(" ") }
    census.get_or_insert("{atom.element} joined to {others}", []).push(atom.place)
  }

  census
}

fn surplus_lines(side: Str, own: Census, other: Census) -> Text {
  var text = ""
  for description in own.keys().sorted() {
    if own[description].size <= (other.get(description)?.size else 0) { continue }

    // The atoms of an abbreviation share one place.
    var places = own[description].sorted_by(place => (place.line, place.column))
    places.dedup()
    text.add("more in the {side}: {description}, at {places.map(place => "{place}").join(" ")}\n")
  }

  text
}

// Has one line for each description that's commoner on one side.
pub fn where_to_look(drawing: Molecule, job: Molecule) -> Text {
  (drawn, given) = (census_of(drawing), census_of(job))
  surplus_lines("drawing", drawn, given) + surplus_lines("job", given, drawn)
}
