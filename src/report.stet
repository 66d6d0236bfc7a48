// What the command says about a molecule.
import ./formula
import ./hydrogens
import ./listing
import ./molecule { Molecule }
import ./valences { Valences }

pub table Outcome | exit_code: u8 {
  fine            | 0
  cannot_run      | 2
  unreadable      | 3
  overloaded      | 4
}

pub data Report { text: Text, outcome: Outcome }

fn overload_flags(molecule: Molecule, valences: Valences) -> List<Text> {
  loads = molecule.loads()
  hydrogens.overloaded(molecule, valences).map(at => {
    atom = molecule.atoms[at]
    most = valences.normal(atom.element).max() else panic("an overloaded element is in the table")
    "{atom.element} at {atom.place} makes {loads[at].with_noun("bond", "bonds")}, more than {most}"
  })
}

// `molecule` already has its hydrogens.
pub fn on(molecule: Molecule, valences: Valences) -> Report {
  var text = "formula {formula.of(molecule.atoms)}\nstructure\n{listing.write(molecule)}end\n"
  flags = overload_flags(molecule, valences)
  for flag in flags { text.add("overloaded: {flag}\n") }
  Report { text, outcome: if flags.is_empty() { :fine } else { :overloaded } }
}
