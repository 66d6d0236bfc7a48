// Finds the rings that a drawing's strokes make, and what lies inside them.
import ./ends { EndId, Ends }
import ./grid { Cell }

// A closed path of strokes. It has the end at which it enters each one.
pub data Ring { entries: List<EndId> }

// Returns, for each end, the next one in the order that their strokes leave their shared vertex.
fn next_around(ends: Ends, vertex_of: SideTable<EndId, Size>) -> SideTable<EndId, EndId> {
  var at_vertex = Map<Size, List<EndId>>(), next = ends.table_of(end => end)
  for end in ends.ids() { at_vertex.get_or_insert(vertex_of[end], []).push(end) }
  for _, gathered in at_vertex {
    middles = gathered.map(end => middle(ends.all[end].tips))
    center_x = middles.sum(point => point.0) / F64(gathered.size)
    center_y = middles.sum(point => point.1) / F64(gathered.size)

    // At a corner such as `\/` the tips all lie on the center, where they have no angle. A step
    // back against its heading gives a point on each stroke, which shows the way that it leaves.
    around = gathered.sorted_by(end => {
      ((x, y), heading) = (middle(ends.all[end].tips), ends.all[end].heading)
      (y - F64(heading.y) - center_y).atan2(x - F64(heading.x) - center_x)
    })

    for at, end in around { next[end] = around[(at + 1) % around.size] }
  }

  next
}

fn middle(points: [Cell]) -> (F64, F64) {
  size = F64(points.size)
  (F64(points.sum(point => point.x)) / size, F64(points.sum(point => point.y)) / size)
}

// Walks along both sides of every stroke, always taking the next turn at a vertex. A walk has
// closed a ring whenever it comes back to a vertex. `vertex_of` has a number for each end, which is
// the same for those that are joined.
pub fn find(ends: Ends, vertex_of: SideTable<EndId, Size>) -> List<Ring> {
  next = next_around(ends, vertex_of)
  var rings = List<Ring>(), is_walked = ends.table_of(_ => false)
  for start in ends.ids() {
    var path = List<EndId>(), position = Map<Size, Size>(), end = start
    while not is_walked[end] {
      is_walked[end] = true
      position[vertex_of[end]] = path.size
      path.push(end)
      end = next[end.opposite()]
      entries = path.split_off(position.get(vertex_of[end]) else continue)
      for entry in entries { position.swap_remove(vertex_of[entry]) }

      // To go along a stroke and back makes no ring.
      if entries is not [one, other] or one != other.opposite() { rings.push(Ring { entries }) }
    }
  }

  rings
}

// Returns the cells that are inside a ring, of those in `rows`, which has each row's in order.
pub fn Ring.inside(self, ends: Ends, rows: Map<Int, List<Cell>>) -> List<Cell> {
  // These are in half cells, as tips are.
  outline =
    @entries.flat_map(end => [ends.all[end].tips[0], ends.all[end.opposite()].tips[0]].list())
  var crossings = Map<Int, List<Int>>()
  for at, from in outline {
    to = outline[(at + 1) % outline.size]
    for row in min(from.y, to.y).ceil_div(2)..max(from.y, to.y).ceil_div(2) {
      x = from.x + (to.x - from.x) * (2 * row - from.y) / (to.y - from.y)
      crossings.get_or_insert(row, []).push(x)
    }
  }

  var inside = List<Cell>()
  for row, xs in crossings {
    cells = rows.get(row) else continue
    bounds = xs.sorted().map(x => cells.partition_point(cell => 2 * cell.x < x))
    for pair in bounds.chunks(2) { inside.extend(cells[pair[0]..pair[1]]) }
  }

  inside
}
