// Lines and places in the files that the user gives, and the problems that are found there.

pub data Line { number: Int, text: Text }

// Both numbers start at 1, and a column counts characters.
pub data Place { line: Int, column: Int }

pub Place is Shown {
  fn text(self) -> Text { "{@line}:{@column}" }
}

pub data Problem { place: Place, message: Text }

// Every reader fails with this.
pub data Unreadable { problems: List<Problem> }

pub fn unreadable(place: Place, message: Str) -> Unreadable {
  Unreadable { problems: [Problem { place, message }] }
}

pub fn lines(text: Str) -> List<Line> {
  var lines = List<Line>()
  for at, line in text.trim_prefix("\u{feff}").lines() {
    lines.push(Line { number: at + 1, text: line })
  }

  lines
}

pub fn Line.start(self) -> Place { Place { line: @number, column: 1 } }

// Returns the words that come before any `#`, which starts a comment. This doesn't suit a line of a
// drawing, where `#` is a triple bond.
pub fn Line.words(self) -> List<Str> { @text.cut('#').0.words().list() }
