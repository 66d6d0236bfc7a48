// Numbers the ends of a drawing's strokes, so that other lists can have an item for each.
import ./strokes { End, Stroke }

// Stroke n has ends 2n and 2n + 1, which no other module needs to know.
pub type Ends { pub readonly all: List<End> }

pub type EndId = index of Ends.all

pub fn Ends.new(strokes: [Stroke]) -> Ends {
  Ends { all: strokes.flat_map(stroke => stroke.ends.list()) }
}

pub fn Ends.ids(self) -> List<EndId> { List.filled_by(@all.size, at => EndId(at)) }

// Returns a table with what `item_for` gives for each end.
pub fn Ends.table_of<T>(self, item_for: fn(EndId) -> T) -> SideTable<EndId, T> {
  SideTable { items: List.filled_by(@all.size, at => item_for(EndId(at))) }
}

// `stroke` is a position in the list that the ends were made from.
pub fn ends_of(stroke: Size) -> (EndId, EndId) { (EndId(2 * stroke), EndId(2 * stroke + 1)) }

pub fn EndId.stroke(self) -> Size { Int(self) / 2 }

// Returns the other end of the same stroke.
pub fn EndId.opposite(self) -> EndId { EndId(Int(self) ^ 1) }
