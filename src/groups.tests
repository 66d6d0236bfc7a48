// Joins labels such as CH2OH and Ph into generated drawings, turns those every way, and checks
// what's read against structures that are written out here.
import random
import ./helpers { drawn }
import ./hydrogens
import ./matching
import ./molecule { Atom, BondKind, Molecule }
import ./pictures { Picture, Point, Sheet, headings, strands, text_of, turned }
import ./source { Place, Unreadable }
import ./valences { Valences }

// A structure is in SMILES, with a * for each stroke that the group takes. A spelling may have a
// mask, which says what atom of the structure a stroke at each letter means. By default that's the
// first. The groups from `two_on_methyl` on are overloaded.
table Group     | structure: Str    | spellings: Str {
  methyl        | "C*"              | "CH3 H3C Me C"
  ethyl         | "C(*)C"           | "Et C2H5 H5C2 CH2CH3:000... CH3CH2:...000 CH2Me MeCH2"
  isopropyl     | "C(*)(C)C"        | "iPr CHMe2 Me2CH Me2HC"
  butyl         | "C(*)(C)(C)C"     | "tBu CMe3 Me3C"
  phenyl        | "C1(*)=CC=CC=C1"  | "Ph C6H5 H5C6"
  benzyl        | "C(*)C1=CC=CC=C1" | "Bn CH2Ph PhCH2"
  chloro        | "L*"              | "Cl"
  hydroxy       | "O*"              | "OH HO O"
  amino         | "N*"              | "NH2 H2N N"
  carbinol      | "C(*)O"           | "CH2OH:000.. HOCH2:..000 OHCH2:..000"
  methoxy       | "O(*)C"           | "OCH3:0... CH3O:...0 H3CO OMe MeO"
  trifluoro     | "C(*)(F)(F)F"     | "CF3 F3C"
  fluoroether   | "O(*)C(F)(F)F"    | "OCF3:0... F3CO:...0 CF3O:...0"
  methylamino   | "N(*)C"           | "NHCH3:00... H3CNH:...00 CH3NH:...00 NHMe MeHN"
  acetyl        | "C(*)(=O)C"       | "Ac COCH3:00... CH3CO:...00 COMe MeCO"
  aldehyde      | "C(*)=O"          | "CHO OHC"
  acid          | "C(*)(=O)O"       | "COOH CO2H HOOC HO2C"
  acetic        | "C(*)C(=O)O"      | "CH2COOH:000.... HOOCCH2:....000"
  nitrile       | "C(*)#N"          | "CN"
  sulfonic      | "S(*)(=O)(=O)O"   | "SO3H HO3S SO2OH:000.."
  nitro         | "N(*)(=O)=O"      | "NO2 O2N"
  nitrate       | "O(*)N(=O)=O"     | "ONO2:0... O2NO:...0"
  oxo           | "O=*"             | "O"
  methylidene   | "C=*"             | "CH2 H2C C"
  oxime         | "N(=*)O"          | "NOH:0.. HON:..0"
  methylidyne   | "C#*"             | "CH HC"
  methylene     | "C(*)*"           | "CH2 H2C HCH C"
  amine         | "N(*)(*)C"        | "NMe MeN NCH3:0... H3CN:...0"
  carbonyl      | "C(*)(*)=O"       | "CO"
  sulfone       | "S(*)(*)(=O)=O"   | "SO2"
  alcohol       | "C(*)(*)O"        | "CHOH HOCH:..00"
  acetal        | "C(*)(*)OC"       | "CHOCH3:00.... CH3OCH:....00"
  ethylene      | "C(*)C*"          | "CH2CH2:000111 CH2CH2:111000"
  ether         | "C(*)O*"          | "CH2O:0001 OCH2:1000"
  ester         | "C(*)(=O)O*"      | "COO:002 OCO:200"
  amide         | "C(*)(=O)N*"      | "CONH:0022 NHCO:2200"
  methine       | "C(*)=*"          | "CH HC"
  enol          | "C(=*)O*"         | "CHO:001 OCH:100"
  alkyne        | "C(*)#*"          | "C"
  branch        | "C(*)(*)*"        | "CH HC"
  glyceryl      | "C(*)C(*)C*"      | "CH2CHCH2:00011222 CH2CHCH2:22211000"
  tertiary      | "C(*)(*)(*)O"     | "COH:0.. HOC:..0"
  orthoester    | "C(*)(*)(*)O*"    | "CO:01 OC:10"
  two_on_methyl | "C(*)(*)(H)(H)H"  | "CH3 H3C"
  three_on_ch2  | "C(*)(=*)(H)H"    | "CH2 H2C"
  two_on_ch2oh  | "C(*)(*)(H)(H)O"  | "CH2OH:000.. HOCH2:..000"
  one_end_heavy | "C(*)(*)(H)(H)C*" | "CH2CH2:000333 CH2CH2:333000"
  oxonium       | "O(*)(*)H"        | "OH HO"
  ammonium      | "N(*)(C)(C)C"     | "NMe3 Me3N"
  chloronium    | "L(*)*"           | "Cl"
  triple_oxygen | "O#*"             | "O"
}

// Chlorine is written L, so that each element has one letter.
table valence(symbol: Char) -> Int {
  'C'  => 4
  'N'  => 3
  'O'  => 2
  'S'  => 6
  else => 1
}

// A place where a group takes a stroke. `atom` counts from the group's first.
data Port { atom: Size, kind: BondKind }

data Structure { symbols: List<Char>, bonds: List<(Size, Size, BondKind)>, ports: List<Port> }

fn Group.parsed(self) -> Structure {
  var parsed = Structure { symbols: [], bonds: [], ports: [] }
  var atom: Size = 0, kind = BondKind.single, branches = List<Size>(), ring: Size? = none
  for char in @structure.chars {
    match char {
      '(' => branches.push(atom)
      ')' => atom = branches.pop() else panic("brackets are in pairs")
      '=' | '#' => {
        kind = if char == '=' { :double } else { :triple }
        continue
      }
      '*' => parsed.ports.push(Port { atom, kind })
      '1' => if ring is some(first) { parsed.bonds.push((first, atom, kind)) } else { ring = atom }
      else => {
        if parsed.symbols.size > 0 { parsed.bonds.push((atom, parsed.symbols.size, kind)) }
        atom = parsed.symbols.size
        parsed.symbols.push(char)
      }
    }

    kind = :single
  }

  parsed
}

// One end of a stick. `site` is a position in the plan's groups.
data End { site: Size, atom: Size }

data Stick { from: End, to: End, kind: BondKind, heading: Point }

// A tree of groups. Stick n leads from an earlier site to site n + 1.
data Plan { groups: List<Group>, sticks: List<Stick> }

// Returns the heading on which each of a site's strokes leaves it, and the atom that it leaves.
fn Plan.exits(self, site: Size) -> List<(Point, Size)> {
  @sticks.filter_map(stick => {
    if stick.from.site == site { return (stick.heading, stick.from.atom) }
    if stick.to.site == site { ((-stick.heading.0, -stick.heading.1), stick.to.atom) } else { none }
  })
}

fn random_plan(first: Group, edit rng: random.Rng) -> Plan {
  var plan = Plan { groups: [first], sticks: [] }
  var open = first.parsed().ports.map(port => (Size(0), port))
  size = rng.below(6)
  while open.pop() is some((site, port)) {
    fitting = Group.all.filter(group => {
      ports = group.parsed().ports
      ports.any(other => other.kind == port.kind) and (plan.groups.size < size or ports.size == 1)
    })

    group = fitting[rng.below(fitting.size)]
    var ports = group.parsed().ports
    rng.shuffle(edit ports)
    entry = ports.remove(ports.find_where(other => other.kind == port.kind) else panic("it fits"))
    free = headings.filter(heading => not plan.exits(site).any(exit => exit.0 == heading))
    plan.sticks.push(Stick {
      from: End { site, atom: port.atom },
      to: End { site: plan.groups.size, atom: entry.atom },
      kind: port.kind,
      heading: free[rng.below(free.size)],
    })

    open.append(ports.map(other => (plan.groups.size, other)))
    plan.groups.push(group)
  }

  plan
}

fn is_nitro(symbols: [Char], bonds: [(Size, Size, BondKind)], at: Size) -> Bool {
  own = bonds.filter(bond => bond.0 == at or bond.1 == at)
  to_oxygen = own.count(bond => bond.2 == :double and symbols[bond.0 + bond.1 - at] == 'O')
  symbols[at] == 'N' and own.size == 3 and to_oxygen == 2 and own.any(bond => bond.2 == :single)
}

// Returns the molecule with all its hydrogens, and the positions of its overloaded atoms.
fn Plan.expected(self) -> (Molecule, List<Int>) {
  var symbols = List<Char>(), bonds = List<(Size, Size, BondKind)>(), starts = List<Size>()
  for group in @groups {
    (start, parsed) = (symbols.size, group.parsed())
    starts.push(start)
    symbols.extend(parsed.symbols)
    bonds.append(parsed.bonds.map(((one, other, kind)) => (start + one, start + other, kind)))
  }

  for stick in @sticks {
    (from, to) = (stick.from, stick.to)
    bonds.push((starts[from.site] + from.atom, starts[to.site] + to.atom, stick.kind))
  }

  var overloaded = List<Int>()
  for at, symbol in copy symbols {
    load = bonds.filter(bond => bond.0 == at or bond.1 == at).sum(bond => Int(bond.2.order))
    if load > valence(symbol) and not is_nitro(symbols, bonds, at) { overloaded.push(at) }
    for _ in load..valence(symbol) {
      bonds.push((at, symbols.size, :single))
      symbols.push('H')
    }
  }

  var molecule = Molecule()
  for symbol in symbols {
    element = if symbol == 'L' { "Cl" } else { "{symbol}" }
    _ = molecule.add_atom(Atom { element, place: Place { line: 1, column: 1 } })
  }

  for (one, other, kind) in bonds { molecule.add_bond(one, other, kind) }
  (molecule, overloaded)
}

// A label, and the atom that a stroke means at each of its letters, if it may end there.
data Spelling { text: Text, atoms: List<Int?> }

fn Group.all_spellings(self) -> List<Spelling> {
  @spellings.words().map(word => {
    (text, mask) = word.cut(':')
    atoms = List.filled_by(text.size, x => if mask is some(it) { it[x].to_digit(10) } else { 0 })
    Spelling { text, atoms }
  })
}

// Chooses a letter at which a stroke can leave an atom, with no strand at any other atom.
fn Spelling.letter_for(
  self,
  atom: Size,
  kind: BondKind,
  heading: Point,
  edit rng: random.Rng,
) -> Int? {
  letters = List.filled_by(@text.size, x => x).filter(x => {
    (heading.1 != 0 or @atoms.get(x + heading.0) is none) and strands(kind, heading)
      .all(offset => { @atoms.get(x + offset) is none or @atoms[x + offset] == atom })
  })

  rng.choice(letters)
}

// Chooses spellings, letters and lengths at random. Returns none if they don't fit together.
fn Plan.try_picture(self, turn: Int, edit rng: random.Rng) -> Picture? {
  spellings = @groups.map(group => {
    choices = group.all_spellings()
    choices[rng.below(choices.size)]
  })

  var sheet = Sheet {}, starts: List<Point> = [(0, 0)]
  _ = sheet.put_label(spellings[0].text, starts[0])
  for stick in @sticks {
    (dx, dy) = turned(stick.heading, turn)
    (from, to) = (spellings[stick.from.site], spellings[stick.to.site])
    from_x = try from.letter_for(stick.from.atom, stick.kind, (dx, dy), edit rng)
    to_x = try to.letter_for(stick.to.atom, stick.kind, (-dx, -dy), edit rng)
    (x, y) = (starts[stick.from.site].0 + from_x, starts[stick.from.site].1)
    end = try sheet.put_stroke((x, y), (dx, dy), 2 + rng.below(6), stick.kind)
    starts.push((end.0 - to_x, end.1))
    if not sheet.put_label(to.text, starts[stick.to.site]) { return none }
  }

  sheet.picture
}

// Returns a drawing for each of the eight turns in which the plan can be laid out.
fn Plan.drawings(self, edit rng: random.Rng) -> List<Text> {
  var drawings = List<Text>()
  for turn in 0..8 {
    for _ in 0..20 {
      drawings.push(text_of(@try_picture(turn, edit rng) else continue))
      break
    }
  }

  drawings
}

// Returns what's wrong with how a drawing of the plan is read.
fn Plan.fault(self, text: Str) -> Text? {
  (expected, overloaded) = @expected()
  molecule = drawn(text) catch bad { return "{bad.problems[0].message}:\n{text}" }
  :same(partners) = matching.compare(molecule, expected) else return "misread:\n{text}"
  flagged = hydrogens.overloaded(molecule, Valences.standard()).map(at => Int(partners[at]))
  if flagged.sorted() == overloaded { none } else { "wrongly flagged:\n{text}" }
}

test "each spelling of a group is read and flagged the same, however its drawing is turned" {
  set_time_limit(120s)
  var rng = random.new(1)
  for group in Group.all {
    var labels = Set<Text>()
    for _ in 0..8 {
      plan = random_plan(group, edit rng)
      for text in plan.drawings(edit rng) {
        expect plan.fault(text) is none
        for label in text.split_in(between_labels) { labels.add(label) }
      }
    }

    for spelling in group.all_spellings() { expect labels.has(spelling.text) }
  }
}

const between_labels = ascii_set(" \n-=#|/\\")

test "any tree of groups is read and flagged the same, however it's turned" (
  first: Group,
  seed: u64,
) {
  var rng = random.new(seed)
  plan = random_plan(first, edit rng)
  for text in plan.drawings(edit rng) { expect plan.fault(text) is none }
}

// Returns a drawing with spaces in place of some of its bytes.
fn blanked(text: Str, start: Size, end: Size) -> Text {
  "{text[..start]}{" ".repeat(end - start)}{text[end..]}"
}

test "a drawing that has lost a label at one of its ends is reported" (first: Group, seed: u64) {
  var rng = random.new(seed)
  plan = random_plan(first, edit rng)

  // Without a label that takes two strokes, they'd meet in a corner, and that's a sound drawing.
  inner_groups = plan.groups.filter(group => group.parsed().ports.size > 1)
  inner_labels =
    Set.of(inner_groups.flat_map(group => group.all_spellings().map(each => each.text)))
  for text in plan.drawings(edit rng) {
    var start: Size = 0
    for label in text.split_in(between_labels) {
      if not label.is_empty() and not inner_labels.has(label) {
        expect drawn(blanked(text, start, start + label.size)) fails Unreadable { .. }
      }

      start += label.size + 1
    }
  }
}

test "a gap in a stroke between labels is reported, or changes nothing" (first: Group, seed: u64) {
  var rng = random.new(seed)
  plan = random_plan(first, edit rng)
  for text in plan.drawings(edit rng) {
    // A short double bond that loses a strand is a single bond, which nobody could tell.
    cells = List.filled_by(text.size, at => at).filter(at => {
      is_doubled = text.get(at - 1) == text[at] or text.get(at + 1) == text[at]
      text[at] is '-' | '=' | '#' or (text[at] is '|' | '/' | '\\' and not is_doubled)
    })

    at = rng.choice(cells) else continue
    damaged = blanked(text, at, at + 1)
    _ = drawn(damaged) catch _ { continue }
    expect plan.fault(damaged) is none
  }
}
