// A drawing as characters in rows and columns, as its sender saw it.
import ./source { Line, Place }

// x grows to the right, and y grows downward. The step between two cells is a Cell too.
pub data Cell { x: Int, y: Int }

pub fn Cell.plus(self, step: Cell) -> Cell { Cell { x: @x + step.x, y: @y + step.y } }
pub fn Cell.minus(self, step: Cell) -> Cell { Cell { x: @x - step.x, y: @y - step.y } }
pub fn Cell.opposite(self) -> Cell { Cell { x: -@x, y: -@y } }

// Returns this cell and the eight around it.
pub fn Cell.surroundings(self) -> List<Cell> {
  List.filled_by(9, at => @plus(Cell { x: at % 3 - 1, y: at / 3 - 1 }))
}

pub const right = Cell { x: 1, y: 0 }
pub const down = Cell { x: 0, y: 1 }

pub data Mark { char: Char, place: Place }

// The marks are in reading order, and blank cells have none.
pub type Grid { pub readonly marks: Map<Cell, Mark> }

pub fn Grid.new(lines: [Line]) -> Grid {
  var marks = Map<Cell, Mark>()
  for y, line in lines {
    for x, char in line.text.char_list() {
      if char != ' ' {
        marks[Cell { x, y }] = Mark { char, place: Place { line: line.number, column: x + 1 } }
      }
    }
  }

  Grid { marks }
}

pub fn Grid.at(self, cell: Cell) -> Char { @marks.get(cell)?.char else ' ' }
pub fn Grid.is_blank(self, cell: Cell) -> Bool { not @marks.has(cell) }
pub fn Grid.place(self, cell: Cell) -> Place { @marks[cell].place }
