// The table of each element's radius, by which coordinates show which atoms are joined.
import ./lengths
import ./molecule { is_symbol }
import ./source { Line, unreadable }

const standard_table: [u8] = embed "../tables/radii.txt"

// In millionths of an ångström. The bound lets an i128 hold the square of any bond's length.
pub type Radius = Int where 0 < it < 1_000_000_000_000_000_000

pub type Radii { by_element: Map<Text, Radius> }

pub fn Radii.standard() -> Radii {
  var radii = Radii { by_element: Map() }
  radii.read(source.lines(standard_table.utf8_lossy())) catch _ {
    panic("the standard radii can be read")
  }

  radii
}

fn entry(words: [Str]) -> (Text, Radius)? {
  [element, number] = words else return none
  if not is_symbol(element) { return none }
  (element, try Radius.of(try lengths.read(number)))
}

// Adds lines such as "Hg 1.32". An element that's already in the table is replaced.
pub fn Radii.read(edit self, lines: [Line]) {
  var seen = Set<Text>()
  for line in lines {
    words = line.words()
    if words.is_empty() { continue }

    (element, radius) = entry(words)
      else fail unreadable(line.start(), "expected an element and its radius, as in Hg 1.32")
    if not seen.add(element) { fail unreadable(line.start(), "{element} is listed twice") }
    @by_element[element] = radius
  }
}

pub fn Radii.get(self, element: Str) -> Radius? { @by_element.get(element) }
