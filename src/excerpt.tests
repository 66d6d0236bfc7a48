import ./abbreviations
import ./helpers { problem_lines }

// Returns the problems with a choice of lines, one to a line.
fn problems(mail: Str, first: Int, last: Int) -> Text {
  lines = source.lines(mail)
  _ = of(lines, LineRange { first, last }, abbreviations.standard()) catch unreadable {
    return problem_lines(unreadable)
  }

  ""
}

test "each line that's cut off is named once, with a stroke that joins it" {
  expect problems(">  /\\\n> |  |\n>  \\/", 2, 2) == """
    1:4: --lines leaves out line 1, but this stroke joins what's at 2:3
    3:4: --lines leaves out line 3, but this stroke joins what's at 2:3
    """
}

test "a corner is cut even if a line lies between its strokes" {
  between = each("", ">", "my reply", "> or else")
  expect problems(">  / \\\n{between}\n>  \\ /", 1, 1) != ""
}

test "strokes that are near each other, but wouldn't be joined, aren't cut" {
  expect problems(each("CH3-OH\nCH3-NH2", "/\\/\\\n\n/\\/\\", "/\\\n\n   \\/"), 1, 1) == ""
}

test "a stroke or a label still counts if it has prose beside it" {
  above = each("note __ here", "Xy: OH, I think", "Xyz--", "    (C)", "    CNa")
  expect problems("{above}\n    /  \\\n    \\__/", 2, 3) != ""
}

test "a word of prose counts if it's made of known names" {
  expect problems("{each("I meant this", " OK then")}\n/\\OH", 2, 2) != ""
}

test "strands that are too uneven to make a stroke still count" {
  expect problems(each("||\n|\nC", "\n||||\n C"), 3, 3) != ""
}

test "tabs and lookalikes in a line that's left out are read as in the drawing" {
  expect problems("word\tOH\n        |\n       / \\", 2, 3) != ""
  expect problems("naïve ≡N\n     /\n     \\", 2, 3) != ""
}
