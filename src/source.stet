// Places in the files that the user gives.

// Both numbers start at 1, and a column counts characters.
pub data Place { line: Int, column: Int }

pub Place is Shown {
  fn text(self) -> Text { "{@line}:{@column}" }
}
