// What the command says about a molecule.
import ./formula
import ./hydrogens
import ./listing
import ./matching
import ./molecule { Molecule }
import ./valences { Valences }

pub table Outcome | exit_code: u8 {
  fine            | 0
  mismatch        | 1
  cannot_run      | 2
  unreadable      | 3
  overloaded      | 4
}

pub data Report { text: Text, outcome: Outcome }

fn overload_flags(molecule: Molecule, valences: Valences) -> List<Text> {
  loads = molecule.loads()
  hydrogens.overloaded(molecule, valences).map(at => {
    atom = molecule.atoms[at]
    most = valences.normal(atom.element).max() else panic("an overloaded element is in the table")
    "{atom.element} at {atom.place} makes {loads[at].with_noun("bond", "bonds")}, more than {most}"
  })
}

// A label such as CH2 that had to be given more hydrogens may have lost a stroke on its way.
fn short_label_notes(molecule: Molecule) -> List<Text> {
  var written = Set<Size>(), added = Map<Size, Int>()
  for bond in molecule.bonds {
    (host, other) = (molecule.atoms[bond.low], molecule.atoms[bond.high])
    if other.is_implied {
      added.increment(bond.low)
    } else if other.element == "H" and other.place == host.place {
      written.add(bond.low)
    }
  }

  added.filter((at, _) => written.has(at)).map((at, count) => {
    atom = molecule.atoms[at]
    "{atom.element} at {atom.place} got {count.with_noun("hydrogen", "hydrogens")} more than its label shows"
  })
}

// `molecule` already has its hydrogens.
pub fn on(molecule: Molecule, job: Molecule?, valences: Valences) -> Report {
  claim (result.outcome == :mismatch)
    == (job is some(expected) and matching.compare(molecule, expected) is :different(_))
  claim if result.outcome == :fine { hydrogens.overloaded(molecule, valences).is_empty() }

  var text = "formula {formula.of(molecule.atoms)}\nstructure\n{listing.write(molecule)}end\n"
  for note in short_label_notes(molecule) { text.add("note: {note}\n") }
  flags = overload_flags(molecule, valences)
  for flag in flags { text.add("overloaded: {flag}\n") }

  if job is some(expected) {
    text.add("job formula {formula.of(expected.atoms)}\n")
    for note in short_label_notes(expected) { text.add("note on the job: {note}\n") }
    for flag in overload_flags(expected, valences) { text.add("overloaded in the job: {flag}\n") }
    if matching.compare(molecule, expected) is :different(difference) {
      return Report { text: "{text}match: no, {difference.message}\n", outcome: :mismatch }
    }

    text.add("match: yes\n")
  }

  Report { text, outcome: if flags.is_empty() { :fine } else { :overloaded } }
}
