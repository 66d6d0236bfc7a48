// What the command says about a molecule.
import ./formula
import ./hydrogens { is_overloaded }
import ./job { Job }
import ./listing
import ./matching { Verdict }
import ./molecule { Molecule, load_of }
import ./neighbors { where_to_look }
import ./source { place_text }
import ./valences { Valences }

pub table Outcome | exit_code: u8 {
  fine            | 0
  mismatch        | 1
  cannot_run      | 2
  unreadable      | 3
  overloaded      | 4
}

pub data Report { text: Text, outcome: Outcome }

spec fn flag_line(title: Str, molecule: Molecule, at: Int, valences: Valences) -> [u8] {
  atom = molecule.atoms.get(at) else return []
  load = load_of(molecule.bonds, at)
  made = decimal_with_commas(load) + if load == 1 { " bond" } else { " bonds" }
  most = signed_decimal(valences.normal(atom.element).max() else 0)
  title.bytes
    + ": "
    + atom.element
    + " at "
    + place_text(atom.place)
    + " makes "
    + made
    + ", more than "
    + most
    + "\n"
}

// One line for each overloaded atom, in order, and for no other.
spec fn flag_lines(title: Str, molecule: Molecule, valences: Valences) -> [u8] {
  range_list(0, molecule.atoms.size)
    .filter(at => is_overloaded(molecule, at, valences))
    .flat_map(at => flag_line(title, molecule, at, valences))
}

fn overload_flags(title: Str, molecule: Molecule, valences: Valences) -> Text {
  claim result == flag_lines(title, molecule, valences)
  claim result.is_empty()
    == every at, _ in molecule.atoms { not is_overloaded(molecule, at, valences) }

  loads = molecule.loads()
  overloaded = hydrogens.overloaded(molecule, valences)
  var text = ""
  for done, at in overloaded {
    invariant text.bytes
      == overloaded[..done].flat_map(other => flag_line(title, molecule, other, valences))
    invariant text.is_empty() == (done == 0)

    atom = molecule.atoms[at]
    most = valences.normal(atom.element).max() else panic("an overloaded element is in the table")
    made = loads[at].with_noun("bond", "bonds")
    text.add("{title}: {atom.element} at {atom.place} makes {made}, more than {most}\n")
  }

  text
}

// A label such as CH2 that had to be given more hydrogens may have lost a stroke on its way.
fn short_label_notes(title: Str, molecule: Molecule) -> Text {
  var written = Set<Size>(), added = Map<Size, Int>()
  for bond in molecule.bonds {
    (host, other) = (molecule.atoms[bond.low], molecule.atoms[bond.high])
    if other.is_implied {
      added.increment(bond.low)
    } else if other.element == "H" and other.place == host.place {
      written.add(bond.low)
    }
  }

  added
    .filter((at, _) => written.has(at))
    .map((at, count) => {
      atom = molecule.atoms[at]
      extra = count.with_noun("hydrogen", "hydrogens")
      "{title}: {atom.element} at {atom.place} got {extra} more than its label shows\n"
    })
    .join("")
}

spec fn verdict_line(verdict: Verdict) -> [u8] {
  match verdict {
    :same(_) => "match: yes\n"
    :different(difference) => "match: no, " + difference.message.bytes + "\n"
  }
}

const kinds_note = "note on the job: kinds of bond are taken from the valences\n"

// `molecule` already has its hydrogens.
pub fn on(molecule: Molecule, job: Job?, valences: Valences) -> Report {
  claim (result.outcome == :mismatch)
    == (job is some(expected) and not expected.is_matched_by(molecule, valences))
  claim if result.outcome != :mismatch {
    is_sound = every at, _ in molecule.atoms { not is_overloaded(molecule, at, valences) }
    result.outcome == if is_sound { :fine } else { :overloaded }
  }

  claim result.text.bytes
    == "formula "
      + formula.of(molecule.atoms).bytes
      + "\nstructure\n"
      + listing.write(molecule).bytes
      + "end\n"
      + short_label_notes("note", molecule).bytes
      + flag_lines("overloaded", molecule, valences)
      + if job is some(expected) {
        "job formula "
          + formula.of(expected.molecule.atoms).bytes
          + "\n"
          + (if expected.is_coordinates { kinds_note.bytes } else { [] })
          + short_label_notes("note on the job", expected.molecule).bytes
          + flag_lines("overloaded in the job", expected.molecule, valences)
          + (if expected.is_coordinates and result.outcome == :mismatch {
            where_to_look(molecule, expected.molecule).bytes
          } else {
            []
          })
          + verdict_line(expected.compare(molecule, valences))
      } else {
        []
      }

  var text = "formula {formula.of(molecule.atoms)}\nstructure\n{listing.write(molecule)}end\n"
  text.add(short_label_notes("note", molecule))
  flags = overload_flags("overloaded", molecule, valences)
  text.add(flags)

  if job is some(expected) {
    text.add("job formula {formula.of(expected.molecule.atoms)}\n")
    if expected.is_coordinates { text.add(kinds_note) }
    text.add(short_label_notes("note on the job", expected.molecule))
    text.add(overload_flags("overloaded in the job", expected.molecule, valences))
    if expected.compare(molecule, valences) is :different(difference) {
      if expected.is_coordinates { text.add(where_to_look(molecule, expected.molecule)) }
      return Report { text: "{text}match: no, {difference.message}\n", outcome: :mismatch }
    }

    text.add("match: yes\n")
  }

  Report { text, outcome: if flags.is_empty() { :fine } else { :overloaded } }
}
