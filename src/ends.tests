import ./grid { Grid }
import ./source

test "each end knows its stroke, and the end at the other side" {
  found = strokes.find(Grid(source.lines("/\\_"))).strokes
  numbered = Ends(found)
  expect numbered.ids().size == 6
  for at, stroke in found {
    (first, last) = ends_of(at)
    expect [numbered.all[first], numbered.all[last]] == stroke.ends
    expect first.stroke() == at and last.stroke() == at
    expect first.opposite() == last and last.opposite() == first
  }
}
