// A drawing as characters in rows and columns, as its sender saw it.
import ./source { Line, Place }

// x grows to the right, and y grows downward. The step between two cells is a Cell too.
pub data Cell { x: Int, y: Int }

pub fn Cell.plus(self, step: Cell) -> Cell { Cell { x: @x + step.x, y: @y + step.y } }
pub fn Cell.minus(self, step: Cell) -> Cell { Cell { x: @x - step.x, y: @y - step.y } }
pub fn Cell.opposite(self) -> Cell { Cell { x: -@x, y: -@y } }

// Returns this cell and the eight around it.
pub fn Cell.surroundings(self) -> List<Cell> {
  List.filled_by(9, at => @plus(Cell { x: at % 3 - 1, y: at / 3 - 1 }))
}

pub const right = Cell { x: 1, y: 0 }
pub const down = Cell { x: 0, y: 1 }

pub data Mark { char: Char, place: Place }

// The marks are in reading order, and blank cells have none.
pub type Grid { pub readonly marks: Map<Cell, Mark> }

const tab_width = 8

// Returns the marks that quote a line in a reply, with the space after them.
pub fn quoting(line: Str) -> Str {
  size = line[..line.size - line.trim_start_chars(quote_bytes).size].find_last('>') else return ""
  if line.get(size + 1) is some(next) and next != ' ' { return "" }
  line.first_bytes(size + 2)
}

const quote_bytes = ascii_set("> ")

// Returns the quoting of the lines that aren't blank, if they all have the same.
pub fn shared_quoting(lines: [Line]) -> Text? {
  filled = lines.filter(line => not line.text[quoting(line.text).size..].is_blank())
  quote = quoting(filled.first()?.text else "")
  if filled.all(line => quoting(line.text) == quote) { quote } else { none }
}

// Returns the character that a grid has for one that was typed.
pub fn char_for(typed: Char) -> Char {
  if typed == '≡' { '#' } else { typed }
}

pub fn Grid.new(lines: [Line]) -> Grid {
  var marks = Map<Cell, Mark>()

  // Lines that are quoted unevenly may not line up, so their marks are left in to be reported.
  can_unquote = shared_quoting(lines) is not none
  for y, line in lines {
    skipped = if can_unquote { quoting(line.text).size } else { 0 }
    var x = 0
    for at, typed in line.text[skipped..].char_list() {
      char = char_for(typed)
      if char != ' ' and char != '\t' {
        place = Place { line: line.number, column: skipped + at + 1 }
        marks[Cell { x, y }] = Mark { char, place }
      }

      x = if char == '\t' { (x + 1).round_up(tab_width) } else { x + 1 }
    }
  }

  Grid { marks }
}

pub fn Grid.at(self, cell: Cell) -> Char { @marks.get(cell)?.char else ' ' }
pub fn Grid.is_blank(self, cell: Cell) -> Bool { not @marks.has(cell) }
pub fn Grid.place(self, cell: Cell) -> Place { @marks[cell].place }
