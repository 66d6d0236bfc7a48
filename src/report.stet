// What the command says about a molecule.
import ./formula
import ./hydrogens
import ./listing
import ./molecule { Molecule }
import ./valences { Valences }

pub table Outcome | exit_code: u8 {
  fine            | 0
  cannot_run      | 2
  unreadable      | 3
  overloaded      | 4
}

pub data Report { text: Text, outcome: Outcome }

fn overload_flags(molecule: Molecule, valences: Valences) -> List<Text> {
  loads = molecule.loads()
  hydrogens.overloaded(molecule, valences).map(at => {
    atom = molecule.atoms[at]
    most = valences.normal(atom.element).max() else panic("an overloaded element is in the table")
    "{atom.element} at {atom.place} makes {loads[at].with_noun("bond", "bonds")}, more than {most}"
  })
}

// A label such as CH2 that had to be given more hydrogens may have lost a stroke on its way.
fn short_label_notes(molecule: Molecule) -> List<Text> {
  var written = Set<Size>(), added = Map<Size, Int>()
  for bond in molecule.bonds {
    (host, other) = (molecule.atoms[bond.low], molecule.atoms[bond.high])
    if other.is_implied {
      added.increment(bond.low)
    } else if other.element == "H" and other.place == host.place {
      written.add(bond.low)
    }
  }

  added.filter((at, _) => written.has(at)).map((at, count) => {
    atom = molecule.atoms[at]
    "{atom.element} at {atom.place} got {count.with_noun("hydrogen", "hydrogens")} more than its label shows"
  })
}

// `molecule` already has its hydrogens.
pub fn on(molecule: Molecule, valences: Valences) -> Report {
  var text = "formula {formula.of(molecule.atoms)}\nstructure\n{listing.write(molecule)}end\n"
  for note in short_label_notes(molecule) { text.add("note: {note}\n") }
  flags = overload_flags(molecule, valences)
  for flag in flags { text.add("overloaded: {flag}\n") }
  Report { text, outcome: if flags.is_empty() { :fine } else { :overloaded } }
}
