// Fills in implied hydrogens, and finds the atoms that have too many bonds.
import ./molecule { Atom, Bond, Molecule, load_of }
import ./nitro
import ./valences { Valences }

// Whether an atom that was drawn with `drawn` bonds should end up with `filled`. It gets the least
// normal number that has room for what was drawn. If there's none, it stays as it was.
pub spec fn is_filled(normal: [u8], drawn: Int, filled: Int) -> Bool {
  if every valence in normal { valence < drawn } { return filled == drawn }
  filled >= drawn
    and (any valence in normal { valence == filled })
    and every valence in normal { valence < drawn or valence >= filled }
}

// Returns how many hydrogens an atom with `load` bonds needs.
pub fn missing(normal: [u8], load: Int) -> Int {
  claim result >= 0 and is_filled(normal, load, load + result)

  valence = normal.filter(valence => valence >= load).min() else return 0
  valence - load
}

// Whether `filled` is `drawn` and nothing more but hydrogens, each held by one single bond to an
// atom that was drawn.
pub spec fn only_adds_hydrogens(drawn: Molecule, filled: Molecule) -> Bool {
  drawn.atoms.is_prefix_of(filled.atoms)
    and drawn.bonds.is_prefix_of(filled.bonds)
    and (every at in drawn.atoms.size..filled.atoms.size {
      filled.atoms[at].element == "H" and load_of(filled.bonds, at) == 1
    })
    and every at in drawn.bonds.size..filled.bonds.size {
      filled.bonds[at].low < drawn.atoms.size <= filled.bonds[at].high
    }
}

fn add_hydrogen(edit molecule: Molecule, host: Size) {
  require host < molecule.atoms.size

  claim molecule.atoms.size == (old molecule).atoms.size + 1
  claim only_adds_hydrogens(old molecule, molecule)
  claim molecule.bonds
    == (old molecule).bonds + [Bond { low: host, high: (old molecule).atoms.size, kind: :single }]
  claim every at in 0..(old molecule).atoms.size {
    load_of(molecule.bonds, at) == load_of((old molecule).bonds, at) + Int(at == host)
  }

  place = molecule.atoms[host].place
  hydrogen = molecule.add_atom(Atom { element: "H", place, is_implied: true })
  molecule.add_bond(host, hydrogen, :single)
}

pub fn fill(drawn: Molecule, valences: Valences) -> Molecule {
  claim only_adds_hydrogens(drawn, result)
  claim every at, atom in drawn.atoms {
    is_filled(valences.normal(atom.element), load_of(drawn.bonds, at), load_of(result.bonds, at))
  }

  loads = drawn.loads()
  counts =
    List.filled_by(loads.size, at => missing(valences.normal(drawn.atoms[at].element), loads[at]))
  add_hydrogens(drawn, counts)
}

fn add_hydrogens(drawn: Molecule, counts: [Int]) -> Molecule {
  require counts.size == drawn.atoms.size, every count in counts { count >= 0 }

  claim only_adds_hydrogens(drawn, result)
  claim every at, count in counts {
    load_of(result.bonds, at) == load_of(drawn.bonds, at) + count
  }

  var filled = drawn
  for host, count in counts {
    invariant every at in 0..counts.size {
      load_of(filled.bonds, at) == load_of(drawn.bonds, at) + if at < host { counts[at] } else { 0 }
    }

    spec before = filled
    for added in 0..count {
      invariant every at in 0..counts.size {
        load_of(filled.bonds, at) == load_of(before.bonds, at) + if at == host { added } else { 0 }
      }

      add_hydrogen(edit filled, host)
    }
  }

  filled
}

// Whether an atom makes more bonds than its element ever normally does. Nothing is known of an
// element that isn't in the table, so it isn't flagged. Nor is the N of a nitro group.
pub spec fn is_overloaded(molecule: Molecule, at: Int, valences: Valences) -> Bool {
  0 <= at < molecule.atoms.size
    and not nitro.is_center(molecule, at)
    and not valences.normal(molecule.atoms[at].element).is_empty()
    and every valence in valences.normal(molecule.atoms[at].element) {
      load_of(molecule.bonds, at) > valence
    }
}

// Returns the positions of the overloaded atoms.
pub fn overloaded(molecule: Molecule, valences: Valences) -> List<Int> {
  claim result
    == range_list(0, molecule.atoms.size).filter(at => is_overloaded(molecule, at, valences))

  // The exception for nitro groups hides no other element's overload, and no other number of bonds.
  claim every at, atom in molecule.atoms {
    load = load_of(molecule.bonds, at)
    if valences.normal(atom.element).max() is some(most) and load > most {
      result.has(at) or (atom.element == "N" and load == 5)
    }
  }

  var found = List<Int>()
  (loads, is_nitro) = (molecule.loads(), nitro.centers(molecule))
  for at, atom in molecule.atoms {
    invariant found == range_list(0, at).filter(done => is_overloaded(molecule, done, valences))

    if is_nitro[at] { continue }
    if valences.normal(atom.element).max() is some(most) and loads[at] > most { found.push(at) }
  }

  found
}

// An atom is never flagged because of the hydrogens that were filled in, or let off by them.
pub proof fn filling_keeps_flags(drawn: Molecule, valences: Valences, at: Int) {
  require 0 <= at < drawn.atoms.size

  claim is_overloaded(fill(drawn, valences), at, valences) == is_overloaded(drawn, at, valences)

  filling_keeps_oxygens(drawn, fill(drawn, valences), at)
}

proof fn filling_keeps_oxygens(drawn: Molecule, filled: Molecule, at: Int) {
  require only_adds_hydrogens(drawn, filled), 0 <= at < drawn.atoms.size

  claim nitro.oxygens_at(filled, at) == nitro.oxygens_at(drawn, at)
}
