import ./helpers { outcome }
import ./pictures { side_by_side }

// Expects each of the pictures that stand side by side to have the formula.
fn expect_all(formula: Str, pictures: Str) {
  for at, picture in side_by_side(pictures) { expect (at, outcome(picture)) == (at, "{formula}") }
}

fn is_uncertain(picture: Str, reason: Str) -> Bool {
  outcome(picture).contains("uncertain: {reason}")
}

test "an unlabeled corner is a carbon" {
  expect_all(
    "C6H12",
    `
        /\  ;  / \  ;  __  ;  _  ;   ___   ;  --
       |  | ; |   | ; /  \ ; / \ ;  /   \  ; /  \
        \/  ;  \ /  ; \__/ ; \_/ ; /     \ ; \  /
            ;       ;      ;     ; \     / ;  --
            ;       ;      ;     ;  \___/  ;
      `,
  )
  expect_all(
    "C4H8",
    `
       /\ ;  --  ;  __  ;  / \
       \/ ; |  | ; |__| ;
          ;  --  ;      ;  \ /
      `,
  )
  expect_all(
    "C3H6",
    `
        /\  ; ____ ;  / \
       /__\ ; \  / ;  ---
            ;  \/  ;
      `,
  )
}

test "double bonds make corners too" {
  expect_all(
    "C6H6",
    `
        //\  ;  / \\ ;  ===  ;   ___
       |  || ; ||  | ; /   \ ; //   \\
        \\/  ;  \ // ; \\ // ; \     /
             ;       ;   -   ;  =====
      `,
  )
  expect_all(
    "C10H8",
    `
        // \ / \\
       |   ||   |
        \\ / \ //
      `,
  )
}

test "a line that runs from a corner into the clear ends in a carbon" {
  expect outcome(each(`/\/`, `\_/`, `\-\`, " /\n/\\", " |\n/ \\", `\|/`)) == "C4H10"
  expect outcome(each(`\=/`, `/\\/`)) == "C4H8"
  expect outcome("\\/\n/\\") == "C5H12"
  expect_all(
    "C3H6O",
    `
        O  ;  O  ; \
        || ;  || ;  ==O
       /\  ; / \ ; /
      `,
  )
}

test "a stroke joins a label that its tip touches" {
  expect outcome(each(`/\O`, `O/\`, `C/\O`, `\_O`, `\- O`)) == "C2H6O"
  expect outcome(`/\O/\`) == "C4H10O"
}

test "a free end isn't guessed to be a carbon unless it comes from a corner" {
  expect is_uncertain(each("-", "/", `\O`, "C=", "|\nC"), "it ends at no atom")
}

test "a ring that doesn't quite close is reported, and isn't read as a chain" {
  expect is_uncertain(each(" /\\\n|   |\n \\ /", "/_\\", "  __\n /__\\\n \\__/"), "it stops near")
}

test "corners that face each other across a blank stay apart" {
  expect_all(
    "C10H20",
    `
        /\/\  ;  _  ;  __
       |    | ; / \ ; /  \
        \/\/  ; \ / ; \  /
              ; / \ ; /  \
              ; \_/ ; \__/
      `,
  )
}

test "a line that stops a cell short of a corner is reported" {
  heptane = " /\\/\\\n|\n \\/"
  hexene = "  __\n/\\__/\\"
  expect is_uncertain(each(heptane, hexene), "it stops near")
}

test "a stroke that lands on the side of another is reported" {
  expect is_uncertain("C-----C\n   |\n   O", "it stops near")
  expect is_uncertain("C=N\n  \\\n   O", "it runs into the side")
  expect is_uncertain("C------C\n   /\\", "it runs into the side")
}

test "strokes that meet in a straight line are reported" {
  expect is_uncertain(each("C- -C", "C-=C", "C-_C"), "it meets another stroke")
}

test "a corner that's half on a label is reported" {
  expect is_uncertain("\\O\n|\nC", "it stops near")
  expect is_uncertain(" O\n |\nC-C", "it could end at either")
}

test "strokes that make a loop or repeat a bond are reported" {
  expect is_uncertain("/\\\nSi", "those atoms are already joined")
  expect is_uncertain("Si\n/", "it ends at no atom")
  expect is_uncertain("_\nO", "both are at the same atom")
}
