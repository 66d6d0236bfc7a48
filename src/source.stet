// Lines and places in the files that the user gives, and the problems that are found there.

pub data Line { number: Int, text: Text }

// Both numbers start at 1, and a column counts characters.
pub data Place { line: Int, column: Int }

pub Place is Shown {
  fn text(self) -> Text { "{@line}:{@column}" }
}

pub spec fn place_text(place: Place) -> [u8] {
  signed_decimal(place.line) + ":" + signed_decimal(place.column)
}

pub data Problem { place: Place, message: Text }

// Every reader fails with this.
pub data Unreadable { problems: List<Problem>, may_be_prose: Bool = false }

pub fn unreadable(place: Place, message: Str) -> Unreadable {
  Unreadable { problems: [Problem { place, message }] }
}

// Undoes what mail programs and word processors do to typed characters.
table plain(char: Char) -> Char {
  '\u{a0}'          => ' '
  '–' or '—' or '−' => '-'
  '₀'..='₉'         => Char(u8(Int(char) - Int('₀') + Int('0')))
  else              => char
}

pub fn lines(text: Str) -> List<Line> {
  var lines = List<Line>()
  for at, line in text.trim_prefix("\u{feff}").lines() {
    var plain_line = ""
    for char in line.chars { plain_line.push_char(plain(char)) }
    lines.push(Line { number: at + 1, text: plain_line })
  }

  lines
}

pub fn Line.start(self) -> Place { Place { line: @number, column: 1 } }

// Returns the words that come before any `#`, which starts a comment. This doesn't suit a line of a
// drawing, where `#` is a triple bond.
pub fn Line.words(self) -> List<Str> { @text.cut('#').0.words().list() }

// Some of a file's lines, written as in 5-9. Both ends are included.
pub data LineRange { first: Int, last: Int } where 1 <= first <= last

pub LineRange is Shown, FromText {
  misfit = "must be the first and last line, as in 5-9"

  fn text(self) -> Text { "{@first}-{@last}" }

  fn read(text: Str) -> LineRange? {
    (before, after) = text.cut('-')
    (first, last) = (try before.to_int(), try (after else before).to_int())
    if 1 <= first <= last { LineRange { first, last } } else { none }
  }
}

pub fn LineRange.has(self, line: Int) -> Bool { @first <= line <= @last }

pub fn LineRange.select(self, lines: [Line]) -> [Line] {
  if @last > lines.size {
    fail unreadable(Place { line: @last, column: 1 }, "the file ends before this line")
  }

  lines[@first - 1..@last]
}
