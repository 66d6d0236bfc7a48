// Helpers for tests that lay out or generate drawings.
import ./molecule { BondKind }

pub type Point = (Int, Int)
pub type Picture = Map<Point, Char>

pub const headings: List<Point> = [
  (1, 0),
  (1, 1),
  (0, 1),
  (-1, 1),
  (-1, 0),
  (-1, -1),
  (0, -1),
  (1, -1),
]

// The eight turns are the four rotations, each with and without a mirror.
pub fn turned(point: Point, turn: Int) -> Point {
  (x, y) = if turn >= 4 { (point.1, point.0) } else { point }
  (if turn % 2 == 1 { -x } else { x }, if turn % 4 >= 2 { -y } else { y })
}

// Flips a picture from left to right if `turn` is 1, and upside down if it's 2.
pub fn mirrored(picture: Picture, turn: Int = 1) -> Picture {
  Map.of_pairs(picture.map((point, char) => (turned(point, turn), mirrored_char(char))))
}

table mirrored_char(char: Char) -> Char {
  '/'  => '\\'
  '\\' => '/'
  else => char
}

pub fn stroke_char(kind: BondKind, heading: Point) -> Char {
  (dx, dy) = heading
  if dy == 0 { return ['-', '=', '#'][Int(kind)] }
  if dx == 0 { '|' } else if dx == dy { '\\' } else { '/' }
}

// A stroke's strands lie side by side, and these are their offsets from the one that's aimed.
pub fn strands(kind: BondKind, heading: Point) -> List<Int> {
  copy [0, 1, -1][..if heading.1 == 0 { 1 } else { Int(kind.order) }]
}

pub fn text_of(picture: Picture) -> Text {
  (xs, ys) = (picture.keys().map(point => point.0), picture.keys().map(point => point.1))
  var text = ""
  for y in (ys.min() else 0)..=(ys.max() else 0) {
    for x in (xs.min() else 0)..=(xs.max() else 0) { text.push_char(picture.get((x, y)) else ' ') }
    text.add("\n")
  }

  text
}

pub fn picture_of(text: Str) -> Picture {
  var picture = Picture()
  for y, line in text.lines() {
    for x, char in line.char_list() {
      if char != ' ' { picture[(x, y)] = char }
    }
  }

  picture
}

// Returns the drawings that stand side by side in a text, with a `;` between them.
pub fn side_by_side(text: Str) -> List<Text> {
  rows = text.lines().map(line => line.split(';').list())
  count = rows.map(row => row.size).max() else 0
  List.filled_by(count, at => rows.map(row => row.get(at) else "").join("\n"))
}

// Each mark is tied to some letters: a label's to its own, and a stroke's to the two it's aimed at.
pub data Sheet { picture: Picture = Picture(), ties: Map<Point, List<Point>> = Map() }

// Returns false if the mark would cover another, or touch one that has nothing to do with it.
fn Sheet.put(edit self, point: Point, char: Char, ties: [Point]) -> Bool {
  for heading in headings {
    near = @ties.get((point.0 + heading.0, point.1 + heading.1)) else continue
    if not near.any(tie => ties.has(tie)) { return false }
  }

  @ties[point] = copy ties
  @picture.put(point, char) is none
}

pub fn Sheet.put_label(edit self, text: Str, start: Point) -> Bool {
  points = List.filled_by(text.size, x => (start.0 + x, start.1))
  for x, point in points {
    if not @put(point, Char(text[x]), points) { return false }
  }

  true
}

// Returns the point that the stroke ends at, or none if there's no room for it.
pub fn Sheet.put_stroke(
  edit self,
  from: Point,
  heading: Point,
  length: Int,
  kind: BondKind,
) -> Point? {
  ((x, y), (dx, dy)) = (from, heading)
  end = (x + length * dx, y + length * dy)
  for offset in strands(kind, heading) {
    for along in 1..length {
      point = (x + along * dx + offset, y + along * dy)
      if not @put(point, stroke_char(kind, heading), [from, end]) { return none }
    }
  }

  end
}
