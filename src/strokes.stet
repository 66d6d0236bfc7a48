// Gathers a grid's bond characters into strokes, without deciding what they join.
import ./grid { Cell, Grid, down, right }
import ./molecule { BondKind }
import ./source { Problem }

// One end of a stroke. It has a cell and a tip for each strand, so `||` has two. A tip is the point
// where the ink stops. It's measured in half cells, so a cell's center is at twice its x and y.
pub data End { cells: List<Cell>, heading: Cell, tips: List<Cell> }

// Returns the cells that the end points at.
pub fn End.ahead(self) -> List<Cell> { @cells.map(cell => cell.plus(@heading)) }

pub data Stroke { kind: BondKind, cells: List<Cell>, ends: [End; 2] }

// The step from a character to the next one of the same stroke, in reading order.
pub table step_along(char: Char) -> Cell? {
  '-' or '_' or '=' or '#' => Cell { x: 1, y: 0 }
  '|'                      => Cell { x: 0, y: 1 }
  '/'                      => Cell { x: -1, y: 1 }
  '\\'                     => Cell { x: 1, y: 1 }
  else                     => none
}

pub fn is_stroke(char: Char) -> Bool { step_along(char) is not none }

table kind_of(char: Char, strands: Int) -> BondKind? {
  '=' | _ => :double
  '#' | _ => :triple
  _   | 1 => :single
  _   | 2 => :double
  _   | 3 => :triple
  _   | _ => none
}

// Returns the cells of the straight line that starts at a cell.
fn strand_from(grid: Grid, start: Cell, step: Cell) -> List<Cell> {
  var cells: List<Cell> = [start], last = start
  while continues(grid, last, step) {
    last = last.plus(step)
    cells.push(last)
  }

  cells
}

// A diagonal line stops where another stroke's tip lands on it, since the two make a corner there.
fn continues(grid: Grid, cell: Cell, step: Cell) -> Bool {
  if grid.at(cell.plus(step)) != grid.at(cell) { return false }
  if step.x == 0 or step.y == 0 { return true }

  crossing = if grid.at(cell) == '/' { '\\' } else { '/' }
  beside = grid.at(cell.plus(Cell { x: step.x, y: 0 }))
  beside != crossing and beside != '_' and grid.at(cell.plus(down)) != crossing
}

fn tip(grid: Grid, cell: Cell, heading: Cell) -> Cell {
  edge = cell.plus(cell).plus(heading)
  if grid.at(cell) != '_' { return edge }

  // In `/__\`, the underscores reach the feet of the slashes. With more underscores right above,
  // they may be half of a double bond instead, so they're left short and get reported.
  overhanging = if heading == right { '\\' } else { '/' }
  reaches_foot = grid.at(cell.plus(heading)) == overhanging and grid.at(cell.minus(down)) != '_'
  edge.plus(Cell { x: if reaches_foot { 2 * heading.x } else { 0 }, y: 1 })
}

fn end_at(grid: Grid, take cells: List<Cell>, heading: Cell) -> End {
  End { tips: cells.map(cell => tip(grid, cell, heading)), cells, heading }
}

// Returns the strand that starts at a cell, and those that lie right beside it, as in `//`.
fn strands_from(grid: Grid, start: Cell, step: Cell) -> List<List<Cell>> {
  var strands: List<List<Cell>> = [strand_from(grid, start, step)], next = start.plus(right)
  while step != right and grid.at(next) == grid.at(start) {
    strands.push(strand_from(grid, next, step))
    next = next.plus(right)
  }

  strands
}

// Whether some strands are all as long as each other, with no piece of another beside them.
fn are_even(grid: Grid, strands: [List<Cell>]) -> Bool {
  char = grid.at(strands[0][0])
  strands.all(strand => strand.size == strands[0].size)
    and strands[0].all(cell => grid.at(cell.minus(right)) != char)
    and strands[strands.size - 1].all(cell => grid.at(cell.plus(right)) != char)
}

// What doesn't make a stroke has a problem in its place.
pub data Found { strokes: List<Stroke>, problems: List<Problem> }

pub fn find(grid: Grid) -> Found {
  var strokes = List<Stroke>(), problems = List<Problem>(), used = Set<Cell>()
  for start, mark in grid.marks {
    step = step_along(mark.char) else continue
    if used.has(start) { continue }

    strands = strands_from(grid, start, step)
    cells = strands.flatten()
    used.extend(cells)
    if step != right and not are_even(grid, strands) {
      message = "strokes that lie side by side have to start and end together"
      problems.push(Problem { place: mark.place, message })
    } else if kind_of(mark.char, strands.size) is some(kind) {
      first = end_at(grid, strands.map(strand => strand[0]), step.opposite())
      last = end_at(grid, strands.map(strand => strand[strand.size - 1]), step)
      strokes.push(Stroke { kind, cells, ends: [first, last] })
    } else {
      problems.push(Problem { place: mark.place, message: "a bond has at most three strokes" })
    }
  }

  Found { strokes, problems }
}
