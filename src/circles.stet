// Finds each O that stands for the circle in an aromatic ring. A ring's sides may touch it, and
// would otherwise be joined to it.
import graph { UnionFind }
import ./endpoints { Layout, label_cells }
import ./ends { EndId }
import ./grid { Cell, right }
import ./rings

// Returns each label that's just O and that no stroke needs for an endpoint, with the ends that
// reach it all the same.
fn spare_oxygens(layout: Layout) -> Map<Cell, List<EndId>> {
  oxygens = layout.grid.marks.keys().filter(cell => layout.is_lone_oxygen(cell))
  var spare = Map.of(oxygens, cell => (cell, List<EndId>()))
  for end in layout.ends.ids() {
    if spare.is_empty() { break }

    reached = layout.reached_by(end)
    if reached is [only] and layout.met_by(end).is_empty() {
      spare.swap_remove(only)
    } else {
      for cell in reached {
        if edit spare.get(cell) is some(ends) { ends.push(end) }
      }
    }
  }

  spare
}

// Returns a number for each end, which is the same for those at one corner or one label. The spare
// oxygens are left out, so a ring has to close without them.
fn vertices(layout: Layout, spare: Map<Cell, List<EndId>>) -> SideTable<EndId, Size> {
  var sets = UnionFind(), label_at = Map<Cell, Size>()
  for cell in label_cells(layout.grid, layout.grid.marks.keys()) {
    label_at[cell] = label_at.get(cell.minus(right)) else layout.ends.all.size + label_at.size
  }

  for end in layout.ends.ids() {
    for other in layout.met_by(end) { _ = sets.union(Int(end), Int(other)) }
    for cell in layout.reached_by(end) {
      if not spare.has(cell) { _ = sets.union(Int(end), label_at[cell]) }
    }
  }

  SideTable { items: sets.labels(layout.ends.all.size) }
}

// Where just two strokes reach an O and one runs straight to it, it's at a dent in the outline.
fn is_at_dent(oxygen: Cell, reaching: [EndId], layout: Layout) -> Bool {
  reaching.size == 2 and reaching.any(end => layout.ends.all[end].ahead() == [oxygen])
}

// An O is a circle if it's inside a ring, and strokes only reach it at that ring's corners.
pub fn find(layout: Layout) -> List<Cell> {
  spare = spare_oxygens(layout)
  if spare.is_empty() { return [] }

  vertex_of = vertices(layout, spare)
  oxygens = spare.filter((cell, reaching) => not is_at_dent(cell, reaching, layout)).keys()
  rows = oxygens.sorted_by(cell => cell.x).group_by(cell => cell.y)
  var circles = Set<Cell>()
  for ring in rings.find(layout.ends, vertex_of) {
    corners = Set.of(ring.entries.map(end => vertex_of[end]))
    for cell in ring.inside(layout.ends, rows) {
      if spare[cell].all(end => corners.has(vertex_of[end])) { circles.add(cell) }
    }
  }

  circles.keys().sorted_by(cell => (cell.y, cell.x))
}
