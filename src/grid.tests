import ./helpers { outcome }

test "quoting is left out, and problems keep their places in the mail" {
  quote = each("> ", ">> ", "> > ", " > ")
  expect outcome("{quote}  O\n{quote}  ||\n{quote}C-C\n{quote.trim_end()}\n") == "C2H4O"
  expect outcome("{quote}C-").starts_with("1:{quote.size + 2}: this stroke")
}

test "a quote mark may be followed by a no-break space" {
  expect outcome(">\u{a0} O\n>\u{a0} |\n> HC=O\n>\u{a0}") == "CH2O2"
  expect outcome(">\u{a0}C-").starts_with("1:4: this stroke")
}

test "a > that may not be quoting is reported" {
  expect outcome(each(">C=O", "> C\n> |\n  O", "> C\n>> |\n> O")).starts_with("1:1: '>' is neither")
}

test "tabs stop every eight columns, as they did before any quoting" {
  quote = each("", "> ")
  expect outcome("{quote}\tC\n{quote}        |\n{quote}  \tO") == "CH4O"
  expect outcome("\tC-").starts_with("1:3: this stroke")
}

test "what mail programs put in place of plain characters is understood" {
  expect outcome("\u{feff}CH₃\u{a0}–\u{a0}C≡N\r\n") == "C2H3N"
  expect outcome(each("C—C", "C−C")) == "C2H6"
}
