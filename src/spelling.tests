import random
import ./abbreviations
import ./model

test "the search finds the reading that a trial of every split prefers" {
  set_time_limit(120s)
  vocabulary = abbreviations.standard()
  starts = ["", "", "H", "H3", "Cl2", "Me3", "O", "HO", "OH", "O2N"]
  pieces = "C O N S H H H2 H3 Cl Na 2 CH CH2 CH3 OH CO SO CN CHO NO2".words().list()
  var rng = random.new(1), sound = 0, not_longest = 0
  for _ in 0..8000 {
    label = starts[rng.below(starts.size)]
      + List.filled_by(1 + rng.below(4), _ => pieces[rng.below(pieces.size)]).join("")
    var strokes = List.filled(label.size, 0)
    for _ in 0..rng.below(3) { strokes[rng.below(label.size)] += 1 }

    found = sound_parts(label, strokes.map(bonds => Contact { bonds }), vocabulary)
    if found != model.sound_readings(label, strokes, vocabulary).first() {
      panic("misread: {label} with {strokes}")
    }

    sound += Int(found is not none)
    not_longest += Int(found is not none and found != longest_parts(label, vocabulary))
  }

  expect sound > 400 and not_longest > 50
}
