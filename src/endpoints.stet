// Decides where each stroke ends, or reports that it's uncertain.
//
// An end that points straight at a label is settled. The others are gathered into junctions of ends
// that meet, and all the ends in a junction share an endpoint.
import graph { UnionFind }
import ./contacts { Touch }
import ./ends { EndId, Ends }
import ./grid { Cell, Grid, right }
import ./labels { Letter }
import ./source { Problem, Unreadable }
import ./strokes { End, Stroke, is_stroke, step_along }

// A corner is an unlabeled carbon, and is known by the first end that's there.
pub type Endpoint = atom(Size) | corner(EndId)

table Uncertain | message: Str {
  loose         | "it ends at no atom"
  two_atoms     | "it could end at either of two atoms"
  at_group      | "it could end at the abbreviation or at the atom beside it, so draw the group out"
  near_miss     | "it stops near something without reaching it"
  no_turn       | "it meets another stroke, but they make no corner"
  hits_side     | "it runs into the side of another stroke"
}

pub fn label_cells(grid: Grid, cells: [Cell]) -> List<Cell> {
  cells.filter(cell => not grid.is_blank(cell) and not is_stroke(grid.at(cell)))
}

// Returns the cells of labels that an end touches without pointing at them, as in `/\OH`. People
// put spaces around a dash, as in `C - O`, so a level stroke also reaches over one blank.
fn in_reach(grid: Grid, end: End) -> List<Cell> {
  centers = end.tips
    .flat_map(tip => tip.surroundings())
    .filter(point => point.x % 2 == 0 and point.y % 2 == 0)
  touched = centers.map(center => Cell { x: center.x / 2, y: center.y / 2 })
  gaps = end.ahead().filter(cell => end.heading.y == 0 and grid.is_blank(cell))
  label_cells(grid, touched + gaps.map(cell => cell.plus(end.heading)))
}

// Whether two ends that point at the same blank cell have a clear way there. The slashes in `\ /`
// do, but those in `\_/` belong to different corners.
fn can_converge(grid: Grid, blank: Cell, one: End, other: End) -> Bool {
  if not (one.ahead() + other.ahead()).all(cell => grid.is_blank(cell)) { return false }
  sum = one.heading.plus(other.heading)
  sum.x % 2 != 0
    or sum.y % 2 != 0
    or grid.is_blank(blank.minus(Cell { x: sum.x / 2, y: sum.y / 2 }))
}

// Returns, for each end, those whose tips are within half a cell of its own, which include itself.
fn touching(ends: Ends) -> SideTable<EndId, List<EndId>> {
  var with_tip = Map<Cell, List<EndId>>()
  for id: EndId, end in ends.all {
    for tip in end.tips { with_tip.get_or_insert(tip, []).push(id) }
  }

  SideTable.filled_by(ends.all, end => {
    end.tips.flat_map(tip => tip.surroundings()).flat_map(point => with_tip.get(point) else [])
  })
}

// Returns, for each end, those that converge with it on a blank cell.
fn converging(grid: Grid, ends: Ends) -> SideTable<EndId, List<EndId>> {
  var pointing_at = Map<Cell, List<EndId>>()
  for id: EndId, end in ends.all {
    for cell in end.ahead() { pointing_at.get_or_insert(cell, []).push(id) }
  }

  SideTable.filled_by(ends.all, end => {
    end.ahead().filter(cell => grid.is_blank(cell)).flat_map(blank => {
      pointing_at[blank].filter(other => can_converge(grid, blank, end, ends.all[other]))
    })
  })
}

// The ends that one end meets, which include itself, and whether it stops short of a corner.
data Meeting { ends: List<EndId>, stops_short: Bool }

// Two ends meet if they touch, or if they converge. But an end that touches one which is headed
// elsewhere, as in `\/`, has its corner at its tip, and doesn't reach on into the cell ahead.
fn meetings(grid: Grid, ends: Ends) -> SideTable<EndId, Meeting> {
  (touched, converged) = (touching(ends), converging(grid, ends))
  turns_at_tip = ends.table_of(end => {
    touched[end].any(
      other => not ends.all[other].ahead().any(cell => ends.all[end].ahead().has(cell))
    )
  })

  ends.table_of(end => {
    across = converged[end].filter(other => not turns_at_tip[end] and not touched[end].has(other))
    Meeting {
      ends: touched[end] + across.filter(other => not turns_at_tip[other]),
      stops_short: across.any(other => turns_at_tip[other]),
    }
  })
}

// Where the strokes lie, which doesn't depend on how the labels are read.
pub type Layout {
  pub readonly grid: read Grid,
  pub readonly strokes: [Stroke],
  pub readonly ends: Ends,
  pointed_at: SideTable<EndId, List<Cell>>,
  meets: SideTable<EndId, Meeting>,
  first_in_junction: SideTable<EndId, EndId>,
  junctions: Map<EndId, List<EndId>>,
}

pub fn Layout.new(grid: Grid, strokes: [Stroke]) -> Layout {
  ends = Ends(strokes)
  pointed_at = ends.table_of(end => label_cells(grid, ends.all[end].ahead()))
  meets = meetings(grid, ends)
  var sets = UnionFind()
  for end in ends.ids() {
    for other in meets[end].ends {
      if pointed_at[end].is_empty() and pointed_at[other].is_empty() {
        _ = sets.union(Int(end), Int(other))
      }
    }
  }

  first_in_junction =
    SideTable<EndId, EndId>.filled_by(sets.labels(ends.all.size), first => EndId(first))
  var junctions = Map<EndId, List<EndId>>()
  for end in ends.ids() {
    junctions.get_or_insert(first_in_junction[end], []).push(end)
  }

  Layout { grid, strokes, ends, pointed_at, meets, first_in_junction, junctions }
}

fn Layout.stroke_of(self, end: EndId) -> read Stroke { @strokes[end.stroke()] }

fn Layout.junction_of(self, end: EndId) -> [EndId] { @junctions[@first_in_junction[end]] }

// Whether some cells hold nothing but the strokes of a junction.
fn Layout.hold_only(self, cells: [Cell], junction: [EndId]) -> Bool {
  cells.all(cell => {
    @grid.is_blank(cell) or junction.any(end => @stroke_of(end).cells.has(cell))
  })
}

// Returns the cells of labels that a junction is at. Those of its own ends, and of the settled ones
// that they meet, all have to stand for the same atom.
fn Layout.cells_at(self, junction: [EndId]) -> List<Cell> {
  if not @pointed_at[junction[0]].is_empty() { return @pointed_at[junction[0]] }
  junction.flat_map(end => {
    in_reach(@grid, @ends.all[end]) + @meets[end].ends.flat_map(other => @pointed_at[other])
  })
}

// Returns the cells of labels that an end points at, or else those that it touches.
pub fn Layout.reached_by(self, end: EndId) -> List<Cell> {
  if @pointed_at[end].is_empty() { in_reach(@grid, @ends.all[end]) } else { @pointed_at[end] }
}

// Returns the other ends that an end meets, unless both point at labels.
pub fn Layout.met_by(self, end: EndId) -> List<EndId> {
  @meets[end].ends.filter(other => {
    other != end and (@pointed_at[end].is_empty() or @pointed_at[other].is_empty())
  })
}

// Whether a cell has a label that's just O.
pub fn Layout.is_lone_oxygen(self, cell: Cell) -> Bool {
  @grid.at(cell) == 'O' and label_cells(@grid, [cell.minus(right), cell.plus(right)]).is_empty()
}

fn Layout.is_double_to_oxygen(self, end: EndId) -> Bool {
  @stroke_of(end).kind == :double
    and @cells_at(@junction_of(end.opposite())).any(cell => @is_lone_oxygen(cell))
}

// Has the characters that strokes touch, even where a stroke will turn out to be uncertain.
pub fn Layout.touches(self) -> Map<Cell, List<Touch>> {
  var touches = Map<Cell, List<Touch>>()
  for _, junction in @junctions {
    var cells = @cells_at(junction)
    if cells.is_empty() { continue }

    cells.sort_by(cell => (cell.y, cell.x))
    cells.dedup()
    bonds = junction.sum(end => Int(@stroke_of(end).kind.order))
    oxygens = junction.count(end => @is_double_to_oxygen(end))
    for at, cell in cells {
      touch = Touch { bonds, oxygens, is_first: at == 0, is_last: at == cells.size - 1 }
      touches.get_or_insert(cell, []).push(touch)
    }
  }

  touches
}

fn Layout.is_straight(self, junction: [EndId]) -> Bool {
  heading = @ends.all[junction[0]].heading
  junction.all(
    end => @ends.all[end].heading == heading or @ends.all[end].heading == heading.opposite()
  )
}

// Pairs cells of strokes with those of the labels and strokes that they point at, touch or make a
// corner with, even where an endpoint will turn out to be uncertain. --lines mustn't part a pair.
pub fn Layout.reaches(self) -> List<(Cell, Cell)> {
  // This goes by characters, to cover strands that are too uneven to make a stroke.
  var pairs = List<(Cell, Cell)>()
  for cell, mark in @grid.marks {
    step = step_along(mark.char) else continue
    for next in [cell.minus(step), cell.plus(step)] {
      if not @grid.is_blank(next) { pairs.push((cell, next)) }
    }
  }

  for first, junction in @junctions {
    if not @pointed_at[first].is_empty() { continue }
    has_corner = not @is_straight(junction)
    for end in junction {
      met = @meets[end].ends.filter(other => has_corner or not @pointed_at[other].is_empty())
      reached = in_reach(@grid, @ends.all[end]) + met.map(other => @ends.all[other].cells[0])
      pairs.append(reached.map(cell => (@ends.all[end].cells[0], cell)))
    }
  }

  pairs
}

fn Layout.check_way_is_clear(self, junction: [EndId]) {
  if not @hold_only(junction.flat_map(end => @ends.all[end].ahead()), junction) {
    fail Uncertain.hits_side
  }
}

fn Layout.check_corner(self, junction: [EndId]) {
  if @is_straight(junction) { fail Uncertain.no_turn }
  @check_way_is_clear(junction)
}

// In a skeleton such as `/\/`, a line's free end is a carbon. That's only certain if the line comes
// from a corner, and there's nothing nearby that it could have been meant to reach.
fn Layout.check_free_end(self, end: EndId) {
  origin = @junction_of(end.opposite())
  if not @hold_only(@ends.all[end].ahead().flat_map(cell => cell.surroundings()), origin) {
    fail Uncertain.near_miss
  }

  is_from_corner =
    origin.size > 1 and origin.all(other => in_reach(@grid, @ends.all[other]).is_empty())
  if not is_from_corner { fail Uncertain.loose }
}

fn Layout.endpoint(self, junction: [EndId], letter_at: Map<Cell, Letter>) -> Endpoint {
  if junction.any(end => @meets[end].stops_short) { fail Uncertain.near_miss }

  (first, cells) = (junction[0], @cells_at(junction))
  atoms = cells.map(cell => letter_at[cell].atom)
  if atoms.first() is some(atom) {
    crosses_seam =
      cells.any(cell => letter_at[cell].doubt is some(:at_seam) and cells.has(cell.minus(right)))
    if crosses_seam or atoms.any(other => other != atom) { fail Uncertain.two_atoms }
    if @pointed_at[first].is_empty() {
      if junction.any(end => in_reach(@grid, @ends.all[end]).is_empty()) {
        fail Uncertain.near_miss
      }

      @check_way_is_clear(junction)
    }

    if cells.any(cell => letter_at[cell].doubt is some(:at_group)) { fail Uncertain.at_group }
    return :atom(atom)
  }

  if junction.size == 1 { @check_free_end(first) } else { @check_corner(junction) }
  :corner(first)
}

// Returns each end's endpoint, or fails with all those that are uncertain.
pub fn Layout.resolve(self, letter_at: Map<Cell, Letter>) -> SideTable<EndId, Endpoint> {
  var endpoints = Map<EndId, Endpoint>(), problems = List<Problem>()
  for first, junction in @junctions {
    endpoints[first] = @endpoint(junction, letter_at) catch why {
      problems.push(uncertain(@grid, @ends.all[first], why))
      continue
    }
  }

  if not problems.is_empty() { fail Unreadable { problems } }
  @ends.table_of(end => endpoints[@first_in_junction[end]])
}

table side_name(x: Int, y: Int) -> Str {
  _  | -1 => "upper"
  _  | 1  => "lower"
  -1 | _  => "left"
  _  | _  => "right"
}

fn uncertain(grid: Grid, end: End, why: Uncertain) -> Problem {
  side = side_name(end.heading.x, end.heading.y)
  Problem {
    place: grid.place(end.cells[0]),
    message: "this stroke's {side} endpoint is uncertain: {why.message}",
  }
}
