// Puts an O in every blank of many rings, and checks that it's called a circle just when it's one.
import random
import ./helpers { outcome }
import ./pictures { Picture, Point, mirrored, picture_of, side_by_side, text_of }

// Returns a drawing's problems that are about circles, in reading order.
fn circles_in(text: Str) -> List<Text> {
  outcome(text).lines().filter(line => line.contains("circle")).map(line => "{line.cut(' ').0}")
}

// Returns the places of some points, as the problems in the picture's text give them.
fn places_of(points: [Point], picture: Picture) -> List<Text> {
  left = picture.keys().map(point => point.0).min() else 0
  top = picture.keys().map(point => point.1).min() else 0
  points.sorted_by(((x, y)) => (y, x)).map(((x, y)) => "{y - top + 1}:{x - left + 1}:")
}

// Returns the pictures that stand side by side in a text, and their mirror images.
fn pictures_in(text: Str) -> List<Picture> {
  pictures = side_by_side(text).map(drawing => picture_of(drawing))
  pictures + pictures.map(picture => mirrored(picture))
}

// A dot is a blank inside a ring.
const marked_rings = [
  `
      __  ;  _  ;   ___   ;  /\  ;  / \  ;  ---  ;  __  ; ______ ;   /\
     /..\ ; /.\ ;  /...\  ; |..| ; |...| ; |...| ; |..| ; \..../ ;  /..\
     \__/ ; \_/ ; /.....\ ; |..| ; |...| ; |...| ; |__| ;  \../  ; /....\
          ;     ; \...../ ;  \/  ;  \ /  ;  ---  ;      ;   \/   ; \..../
          ;     ;  \___/  ;      ;       ;       ;      ;        ;  \../
          ;     ;         ;      ;       ;       ;      ;        ;   \/
    `,
  `
      __     ;  __      ; \__  ;  __  ;  __  ;  /N\  ;   C   ;  / \ / \  ;  //\__F
     /..\__F ; /..\__   ; /..\ ; /..\ ; /..O ; |...| ;  /.\  ; |...|...| ; |..||
     \__/    ; \__/..\  ; \__/ ; \N_/ ; \__/ ;  \ /  ; C...C ;  \ / \ /  ;  \\/
             ;    \__/  ;      ;      ;      ;       ; |...| ;           ;
             ;          ;      ;      ;      ;       ; C---O ;           ;
    `,
]

test "an O is a circle in any blank inside a ring, and nowhere outside one" {
  for marked in pictures_in(each(marked_rings)) {
    ring = marked.filter((_, char) => char != '.')
    expect not outcome(text_of(ring)).contains(":")
    for y in -1..=6 {
      for x in -12..=12 {
        if ring.has((x, y)) { continue }

        var picture = copy ring
        picture[(x, y)] = 'O'
        is_alone = [x - 1, x + 1].all(beside => ring.get((beside, y)) is not some('A'..='Z'))
        is_circle = is_alone and marked.has((x, y))
        expected = if is_circle { places_of([(x, y)], picture) } else { [] }
        if circles_in(text_of(picture)) != expected { panic("misread:\n{text_of(picture)}") }
      }
    }
  }
}

// Draws the hexagon whose top side starts at a point, and returns the blanks inside it.
fn add_hexagon(edit picture: Picture, start: Point, width: Int, slant: Int) -> List<Point> {
  (left, top) = start
  for x in left..left + width {
    for y in [top, top + 2 * slant] { picture[(x, y)] = '_' }
  }

  var blanks = List<Point>()
  for row in 1..=2 * slant {
    (out, y) = (min(row, 2 * slant + 1 - row), top + row)
    picture[(left - out, y)] = if row <= slant { '/' } else { '\\' }
    picture[(left + width - 1 + out, y)] = if row <= slant { '\\' } else { '/' }
    if row == 2 * slant { continue }
    for x in left - out + 1..left + width - 1 + out { blanks.push((x, y)) }
  }

  blanks
}

test "every circle in a sheet of fused rings is reported, and nothing else is" (seed: u64) {
  var rng = random.new(seed)
  (width, slant) = (2 + rng.below(4), 1 + rng.below(3))
  var picture = Picture(), starts: List<Point> = [(0, 0)], circles = List<Point>()
  for _ in 0..rng.below(12) {
    (x, y) = starts[rng.below(starts.size)]
    (dx, dy) = [(0, 2), (0, -2), (1, 1), (1, -1), (-1, 1), (-1, -1)][rng.below(6)]
    starts.push_unique((x + dx * (width + slant), y + dy * slant))
  }

  for start in starts {
    blanks = add_hexagon(edit picture, start, width, slant)
    if circles.is_empty() or rng.below(2) == 0 { circles.push(blanks[rng.below(blanks.size)]) }
  }

  for circle in circles { picture[circle] = 'O' }
  text = text_of(picture)
  expect circles_in(text) == places_of(circles, picture)
  expect outcome(text).lines().size == circles.size
}

test "an O on a ring's outline, or at a corner from outside, is an atom" {
  pictures = `
      __   ;  __  ;  /O\  ;  / \  ;   O   ;   O
     /  \O ; /  \ ; |   | ; |   | ;  / \  ;  /\
     \__/  ; \O_/ ;  \ /  ;  \O/  ; |   | ; |  |
           ;      ;       ;       ;  \ /  ;  \/
    `
  for picture in pictures_in(pictures) { expect outcome(text_of(picture)) == "C5H10O" }
}

// These are a substituent, a bridge, two dents in the outline, a chain, and a smaller ring.
test "an O inside a ring is an atom if a stroke is its own" {
  pictures = `
     C-----C ; C-----C ; C-C  C-C ; C-C C-C ; C-------C ; C---------C
     |     | ; |\   /| ; |  \/  | ; | |/  | ; |\      | ; |\        |
     | O---C ; | \ / | ; |  O   | ; | O   | ; | \__F  | ; | \_____  |
     |     | ; |  O  | ; |      | ; |     | ; | O     | ; |  \   /  |
     C-----C ; |     | ; C------C ; C-----C ; |       | ; |   \_/   |
             ; C-----C ;          ;         ; C-------C ; |   O     |
             ;         ;          ;         ;           ; C---------C
    `
  for picture in pictures_in(pictures) { expect outcome(text_of(picture)).ends_with("O") }
}

test "an O between two dents is a circle, since an outline only passes it once" {
  expect circles_in(" /\\/\\\n| O  |\n \\/\\/") == ["2:3:"]
}

test "no other label is a circle" {
  expect outcome("  __\n /N \\\n \\__/") == "C5H11N"
  expect outcome("  ___\n /OH \\\n \\___/") == "C5H11O"
}
