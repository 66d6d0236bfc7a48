import ./helpers { outcome }

test "strokes join the labels that they point at" {
  expect outcome("C") == "CH4"
  expect outcome(each("C-C-O", "C - C --- O", "O\n|\nC\n|\n|\nC", "  C\n / \\\nC   O")) == "C2H6O"
  expect outcome(each("C=O", "C == O", "C\n||\nO", " C\n||\n O", "C\n\\\\\n  O")) == "CH2O"
  expect outcome(each("C#N", " C\n|||\n N", "  N\n///\nC")) == "CHN"
  expect outcome("C-C\n| |\nC-C") == "C4H8"
}

test "a stroke may point at either letter of a symbol" {
  expect outcome(each("Cl\n|\nC", "Cl\n |\n C")) == "CH3Cl"
  expect outcome("Si\n||\nC") == "CH4Si"
}

test "a stroke that ends at nothing is reported" {
  expect outcome("C-O-") == "1:4: this stroke's right endpoint is uncertain: it ends at no atom"
  expect outcome("C-  O") == "1:2: this stroke's right endpoint is uncertain: it ends at no atom"
  expect outcome("C\n |\n O")
    == "2:2: this stroke's upper endpoint is uncertain: it stops near something without reaching it"
}

test "a stroke between two atoms is reported" {
  expect outcome(" O\n|||\nC-C")
    == "2:1: this stroke's lower endpoint is uncertain: it could end at either of two atoms"
}

test "what isn't one molecule is reported" {
  expect outcome(" \n") == "1:1: there's no drawing"
  expect outcome("C-C  O") == "1:6: no stroke joins this to the piece at 1:1"
  expect outcome("Q-N+")
    == "1:4: '+' is neither a stroke nor part of a label\n1:1: Q isn't made of known elements and abbreviations"
}
