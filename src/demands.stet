// What has to be true of a label's atoms once all the strokes are added.
import ./chains { Chain, Link }
import ./hydrogens
import ./molecule { Molecule }
import ./nitro
import ./source { Problem }
import ./spelling
import ./vocabulary { Group, Vocabulary }

pub data Demand { atom: Size, rule: Rule }

pub type Rule =
  // A chain leaves out its bonds, so CHCH2 might be read with a single bond or a double one. It's
  // only trusted if its atoms end up with no room for a hydrogen. A label such as H3COC may be a
  // chain too.
  | saturated
  // To call this atom overloaded might be to flag a sound molecule that was misread.
  | not_overloaded(Misreading)
  // A second stroke on Ph mustn't quietly take the place of a hydrogen.
  | as_defined(abbreviation: Text, inner_bonds: Int, open_bonds: Int)

pub type Misreading =
  // In a chain such as H3CH2CO, the hydrogens after the first atom belong to the next.
  | backward
  // A label such as F3CH2COH would be sound with dashes.
  | missing_dashes

// `head` is the atom at which the abbreviation is joined to others.
pub fn on_group(name: Str, group: Group, head: Size) -> Demand {
  inner_bonds = group.molecule.loads()[group.head]
  Demand { atom: head, rule: :as_defined(name, inner_bonds, group.open_bonds) }
}

// Returns the demands on those centers that are elements. `centers` has each link's atom.
pub fn on_centers(chain: Chain, centers: [Size]) -> List<Demand> {
  var demands = List<Demand>()
  needs_dashes = is_only_sound_with_dashes(chain)
  must_be_saturated = needs_dashes or may_have_several_links(chain)
  may_be_backward = has_several_centers(chain)
  for at, link in chain.links {
    if not chain.vocabulary.valences.has(link.center.name) { continue }

    atom = centers[at]
    if must_be_saturated { demands.push(Demand { atom, rule: :saturated }) }
    if may_be_backward and has_hydrogens_on_both_sides(link) {
      demands.push(Demand { atom, rule: :not_overloaded(:backward) })
    } else if needs_dashes {
      demands.push(Demand { atom, rule: :not_overloaded(:missing_dashes) })
    }
  }

  demands
}

fn is_only_sound_with_dashes(chain: Chain) -> Bool {
  chain.split == :longest_names
    and chain.parts.size > 1
    and spelling.is_sound_with_dashes(chain.text, chain.contacts, chain.vocabulary)
}

// A name such as H3CO may have been typed as links of the chain.
fn may_have_several_links(chain: Chain) -> Bool {
  chain.links.size > 1 or chain.parts.any(part => chain.vocabulary.is_compound(part.name))
}

// Any abbreviation counts as a center here.
fn has_several_centers(chain: Chain) -> Bool {
  chain.links.size > 1
    or chain.parts.any(part => chain.vocabulary.abbreviation(part.name) is not none)
}

fn has_hydrogens_on_both_sides(link: Link) -> Bool {
  starts = link.pendants.filter(pendant => pendant.name == "H").map(pendant => pendant.start)
  starts.any(start => start < link.center.start) and starts.any(start => start > link.center.start)
}

// Returns a problem for each demand that a molecule doesn't meet, in reading order.
pub fn unmet(demands: [Demand], molecule: Molecule, vocabulary: Vocabulary) -> List<Problem> {
  (loads, is_nitro) = (molecule.loads(), nitro.centers(molecule))
  problems = demands.filter_map(demand => {
    at = demand.atom
    atom = molecule.atoms[at]
    message = try demand.rule.complaint(atom.element, loads[at], is_nitro[at], vocabulary)
    Problem { place: atom.place, message }
  })

  problems.sorted_by(problem => (problem.place.line, problem.place.column))
}

// Returns what's wrong with an atom of this element that makes `load` bonds in all.
fn Rule.complaint(self, element: Str, load: Int, is_nitro: Bool, vocabulary: Vocabulary) -> Text? {
  match self {
    :saturated => {
      if hydrogens.missing(vocabulary.valences.normal(element), load) == 0 { return none }
      "its label leaves this {element} short of a bond, so draw the group with strokes"
    }
    :not_overloaded(misreading) => {
      if is_nitro or vocabulary.valences.normal(element).any(valence => valence >= load) {
        return none
      }

      misreading.message(element)
    }
    :as_defined(name, inner_bonds, open_bonds) => {
      made = load - inner_bonds
      if made == open_bonds { return none }
      "{name} is defined to make {open_bonds.with_noun("bond", "bonds")}, but makes {made} here"
    }
  }
}

fn Misreading.message(self, element: Str) -> Text {
  match self {
    :backward =>
      "the hydrogens on both sides would overload this {element}, so draw the group with strokes"
    :missing_dashes =>
      "its label overloads this {element}, but would be sound with dashes between its groups"
  }
}
