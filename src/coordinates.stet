// Finds the atoms in a job that gives coordinates, as XYZ, Gaussian and ORCA files do.
import unicode
import ./joins { Point, Site }
import ./lengths { Length, is_number }
import ./molecule { Atom }
import ./radii { Radii }
import ./source { Line, Problem, Unreadable, unreadable }

const digits = ascii_set("0123456789")
const signs_and_point = ascii_set("+-.")

// Returns the element for a symbol such as C, CL2 or cl.
fn element_of(word: Str) -> Text? {
  letters = word.trim_end_chars(digits)
  if not (1 <= letters.size <= 2 and letters.bytes.all(byte => byte.is_letter())) { return none }
  letters[..1].upper_ascii() + letters[1..].lower_ascii()
}

fn is_coordinate_line(line: Line) -> Bool {
  words = line.words()
  words.size == 4 and element_of(words[0]) is not none and words[1..].all(is_number)
}

// Whether a line has the coordinates of an element with a radius, as `np 4 4 4` doesn't.
pub fn is_known_atom(line: Line, radii: Radii) -> Bool {
  is_coordinate_line(line)
    and element_of(line.words()[0]) is some(element)
    and radii.get(element) is not none
}

// Whether some lines are meant as coordinates, and not as a list or a drawing.
pub fn are_in(lines: [Line]) -> Bool { lines.any(is_coordinate_line) }

// A Z-matrix starts at a line that's just a symbol, if the next places an atom by its distance from
// that one. Returns the problem with one that starts at `lines[at]`.
pub fn z_matrix_at(lines: [Line], at: Size) -> Unreadable? {
  [first] = lines[at].words() else return none
  some([second, origin, _]) = lines.get(at + 1)?.words() else return none
  if element_of(first) is none or element_of(second) is none { return none }
  if origin != "1" and not origin.equals_no_case_ascii(first) { return none }
  message = "this starts a Z-matrix, which isn't read, so give the job as coordinates"
  unreadable(lines[at].start(), message)
}

pub fn first_z_matrix(lines: [Line]) -> Unreadable? {
  for at in 0..lines.size {
    if z_matrix_at(lines, at) is some(refusal) { return refusal }
  }

  none
}

// Whether the first line is a count of atoms, so that the second is a title.
pub fn have_title(lines: [Line]) -> Bool {
  lines.size > 1 and lines[0].words() is [count] and count.bytes.all(byte => byte.is_digit())
}

fn starts_as_number(word: Str) -> Bool {
  word.trim_start_chars(signs_and_point).get(0) is some('0'..='9')
}

// Returns the element whose whole symbol starts a word, as in H,0,0,1 or cl2(Iso=37) but not H2O.
fn leading_element(word: Str) -> Text? {
  var symbol = ""
  for char in word.chars {
    if not char.is_digit() and not unicode.is_letter(char) { break }
    symbol.push_char(char)
  }

  element_of(symbol)
}

// Whether a line could be a damaged atom, which would be lost if it were passed over.
fn resembles_atom(line: Line, radii: Radii) -> Bool {
  words = line.words()
  first = words.first() else return false
  if leading_element(first) is some(element) and radii.get(element) is not none { return true }
  if words.size >= 3 and words.last_items(3).all(is_number) { return true }
  words.size >= 2
    and element_of(first) is not none
    and (is_number(words[1]) or (words.size == 4 and words[1..].all(starts_as_number)))
}

// Returns the one run of coordinate lines.
fn run_of(lines: [Line], radii: Radii) -> [Line] {
  body = if have_title(lines) { lines[2..] } else { lines }
  start = body.find_where(is_coordinate_line)
    else fail unreadable(lines[0].start(), "no atoms follow this count and its title")
  size = body[start..].find_where(line => not is_coordinate_line(line)) else body.size - start
  (before, after) = (body[..start], body[start + size..])

  var problems = List<Problem>()
  if have_title(lines) and lines[0].words()[0].parse_digits(10) != size {
    message = "this isn't the count of atoms, since the coordinates give {size}"
    problems.push(Problem { place: lines[0].start(), message })
  }

  beside = before.last_items(1) + after.first_items(1)
  for line in beside.filter(line => resembles_atom(line, radii)) {
    message = "this line is beside the coordinates, but isn't just a symbol and three numbers"
    problems.push(Problem { place: line.start(), message })
  }

  if after.first_where(is_coordinate_line) is some(line) {
    problems.push(Problem { place: line.start(), message: "this is a second run of coordinates" })
  }

  if not problems.is_empty() { fail Unreadable { problems } }
  body[start..start + size]
}

fn site_of(line: Line) -> Site {
  words = line.words()
  element = element_of(words[0]) else panic("a coordinate line starts with a symbol")
  [some(x), some(y), some(z)] = words[1..].map(lengths.read)
    else fail unreadable(line.start(), "a coordinate is too large. Is the job in ångströms?")
  Site { atom: Atom { element, place: line.start() }, center: Point { x, y, z } }
}

pub fn read(lines: [Line], radii: Radii) -> List<Site> {
  proved require are_in(lines)

  run_of(lines, radii).map(site_of)
}
