// The table of how many bonds each element normally makes.
import ./molecule { is_symbol }
import ./source { Line, unreadable }

const standard_table: [u8] = embed "../tables/valences.txt"

pub type Valences { by_element: Map<Text, List<u8>> }

pub fn Valences.standard() -> Valences {
  var valences = Valences { by_element: Map() }
  valences.read(source.lines(standard_table.utf8_lossy())) catch _ {
    panic("the standard valences can be read")
  }

  valences
}

// Adds lines such as "S 2 4 6". An element that's already in the table is replaced.
pub fn Valences.read(edit self, lines: [Line]) {
  var seen = Set<Text>()
  for line in lines {
    words = line.words()
    element = words.first() else continue
    normal = words[1..].filter_map(word => u8.of(try word.parse_digits(10)))
    if not is_symbol(element) or normal.is_empty() or normal.size < words.size - 1 {
      fail unreadable(line.start(), "expected an element and its numbers of bonds, as in S 2 4 6")
    }

    if element == "H" and normal != [1] {
      fail unreadable(line.start(), "H has to make one bond, since it fills the other atoms")
    }

    if not seen.add(element) { fail unreadable(line.start(), "{element} is listed twice") }
    @by_element[element] = normal
  }
}

// Returns the elements whose symbols a text starts with.
pub fn Valences.elements_starting(self, text: Str) -> List<Text> {
  claim every element in result { @has(element) and text.starts_with(element) }

  var found = List<Text>()
  for element, _ in @by_element {
    if text.starts_with(element) { found.push(element) }
  }

  found
}

pub fn Valences.has(self, element: Str) -> Bool { @by_element.has(element) }

// Returns the element's normal numbers of bonds, in no special order, or an empty list if it isn't
// in the table.
pub fn Valences.normal(self, element: Str) -> List<u8> { @by_element.get(element) else [] }

// Returns the most bonds that any element normally makes.
pub fn Valences.most(self) -> Int {
  var most = 0
  for _, normal in @by_element {
    for valence in normal { most = max(most, Int(valence)) }
  }

  most
}
