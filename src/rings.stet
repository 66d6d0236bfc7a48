// Finds the rings that a drawing's strokes make, and what lies inside them.
import ./grid { Cell }
import ./strokes { End }

// A closed path of strokes. It has the end at which it enters each one, where stroke n has ends 2n
// and 2n + 1.
pub data Ring { entries: List<Size> }

// Returns, for each end, the next one in the order that their strokes leave their shared vertex.
fn next_around(ends: [End], vertex_of: [Size]) -> List<Size> {
  var at_vertex = Map<Size, List<Size>>(), next = List<Size>.filled(ends.size, 0)
  for end, vertex in vertex_of { at_vertex.get_or_insert(vertex, []).push(end) }
  for _, gathered in at_vertex {
    middles = gathered.map(end => middle(ends[end].tips))
    center_x = middles.sum(point => point.0) / F64(gathered.size)
    center_y = middles.sum(point => point.1) / F64(gathered.size)
    around = gathered.sorted_by(end => {
      ((x, y), heading) = (middle(ends[end].tips), ends[end].heading)
      (y - F64(heading.y) - center_y).atan2(x - F64(heading.x) - center_x)
    })

    for at, end in around { next[end] = around[(at + 1) % around.size] }
  }

  next
}

fn middle(points: [Cell]) -> (F64, F64) {
  size = F64(points.size)
  (F64(points.sum(point => point.x)) / size, F64(points.sum(point => point.y)) / size)
}

// Walks along both sides of every stroke, always taking the next turn at a vertex. A walk has
// closed a ring whenever it comes back to a vertex. `vertex_of` has a number for each end, which is
// the same for those that are joined.
pub fn find(ends: [End], vertex_of: [Size]) -> List<Ring> {
  next = next_around(ends, vertex_of)
  var rings = List<Ring>(), is_walked = List.filled(ends.size, false)
  for start in 0..ends.size {
    var path = List<Size>(), position = Map<Size, Size>(), end = start
    while not is_walked[end] {
      is_walked[end] = true
      position[vertex_of[end]] = path.size
      path.push(end)
      end = next[end ^ 1]
      entries = path.split_off(position.get(vertex_of[end]) else continue)
      for entry in entries { position.swap_remove(vertex_of[entry]) }

      // To go along a stroke and back makes no ring.
      if entries is not [one, other] or one != other ^ 1 { rings.push(Ring { entries }) }
    }
  }

  rings
}

// Returns the cells that are inside a ring, of those in `rows`, which has each row's in order.
pub fn Ring.inside(self, ends: [End], rows: Map<Int, List<Cell>>) -> List<Cell> {
  // These are in half cells, as tips are.
  outline = @entries.flat_map(end => [ends[end].tips[0], ends[end ^ 1].tips[0]].list())
  var crossings = Map<Int, List<Int>>()
  for at, from in outline {
    to = outline[(at + 1) % outline.size]
    for row in min(from.y, to.y).ceil_div(2)..max(from.y, to.y).ceil_div(2) {
      x = from.x + (to.x - from.x) * (2 * row - from.y) / (to.y - from.y)
      crossings.get_or_insert(row, []).push(x)
    }
  }

  var inside = List<Cell>()
  for row, xs in crossings {
    cells = rows.get(row) else continue
    bounds = xs.sorted().map(x => cells.partition_point(cell => 2 * cell.x < x))
    for pair in bounds.chunks(2) { inside.extend(cells[pair[0]..pair[1]]) }
  }

  inside
}
