// Decides where each stroke ends, or reports that it's uncertain.
import ./grid { Cell, Grid }
import ./source { Problem, Unreadable }
import ./strokes { End, Stroke }

pub data Endpoint { atom: Size }

table Doubt | message: Str {
  loose     | "it ends at no atom"
  two_atoms | "it could end at either of two atoms"
}

// A drawing's grid, and the atom that each character of a label stands for.
pub data Scene { grid: Grid, atom_at: Map<Cell, Size> }

fn Scene.atoms_in(self, cells: [Cell]) -> List<Size> {
  var atoms = cells.filter_map(cell => @atom_at.get(cell)).sorted()
  atoms.dedup()
  atoms
}

// People put spaces around a dash, as in `C - O`, so a level stroke reaches over one blank.
fn Scene.atoms_over_gap(self, end: End) -> List<Size> {
  gaps = end.ahead().filter(cell => end.heading.y == 0 and @grid.is_blank(cell))
  @atoms_in(gaps.map(cell => cell.plus(end.heading)))
}

fn Scene.endpoint(self, end: End) -> Endpoint {
  match @atoms_in(end.ahead()) + @atoms_over_gap(end) {
    [] => fail Doubt.loose
    [atom] => Endpoint { atom }
    else => fail Doubt.two_atoms
  }
}

// Returns two endpoints for each stroke, in order.
pub fn resolve(scene: Scene, strokes: [Stroke]) -> List<Endpoint> {
  var endpoints = List<Endpoint>(), problems = List<Problem>()
  for stroke in strokes {
    for end in stroke.ends {
      endpoints.push(scene.endpoint(end)) catch doubt {
        problems.push(uncertain(scene.grid, end, doubt))
      }
    }
  }

  if not problems.is_empty() { fail Unreadable { problems } }
  endpoints
}

table side_name(x: Int, y: Int) -> Str {
  _  | -1 => "upper"
  _  | 1  => "lower"
  -1 | _  => "left"
  _  | _  => "right"
}

fn uncertain(grid: Grid, end: End, doubt: Doubt) -> Problem {
  side = side_name(end.heading.x, end.heading.y)
  Problem {
    place: grid.place(end.cells[0]),
    message: "this stroke's {side} endpoint is uncertain: {doubt.message}",
  }
}
