// Picks a drawing's lines out of a mail, and refuses a choice that cuts through the drawing.
import unicode
import ./endpoints { Layout }
import ./grid { Grid, quoting, shared_quoting }
import ./source { Line, LineRange, Problem, Unreadable }
import ./spelling
import ./strokes
import ./vocabulary { Vocabulary }

// Strokes make a corner across one blank at most, so nothing further off can join the drawing.
const lines_in_reach = 2

type Kind = blank | stroke | word | punctuation

// With apostrophes and accents in its word, the I of I'm and the S of Süd aren't elements.
fn kind_of(char: Char) -> Kind {
  if char is ' ' | '\t' { return :blank }
  if strokes.is_stroke(grid.char_for(char)) { return :stroke }
  if char.is_digit() or unicode.is_letter(char) or char is '\'' | '’' {
    :word
  } else {
    :punctuation
  }
}

// Neighboring characters of one kind.
data Run { text: Text, kind: Kind }

// Whether the first of some runs that isn't punctuation is a word that couldn't be a label.
fn starts_with_prose(runs: [Run], vocabulary: Vocabulary) -> Bool {
  runs.first_where(run => run.kind != :punctuation) is some(run)
    and run.kind == :word
    and not spelling.is_made_of_names(run.text, vocabulary)
}

// Whether some strokes only link two words of prose, as in "well-known", "and/or" or "yes - no".
fn links_prose(runs: [Run], at: Size, vocabulary: Vocabulary) -> Bool {
  is_dash = runs[at].text.bytes.all(byte => byte == '-')
  [runs[..at].last_items(2).reversed(), copy runs[at + 1..].first_items(2)].all(side => {
    gap = Int(is_dash and side.first()?.text == " ")
    starts_with_prose(side[gap..], vocabulary)
  })
}

// Returns a line that wasn't chosen, with blanks for all that couldn't be part of the drawing.
fn without_prose(line: Line, quote: Str, vocabulary: Vocabulary) -> Line {
  if quoting(line.text) != quote { return Line { ..line, text: "" } }

  chars = line.text[quote.size..].char_list()
  runs = chars.chunks_by(kind_of).map(run => {
    Run { text: run.map(char => "{char}").join(""), kind: kind_of(run[0]) }
  })

  var text = "{quote}"
  for at, run in runs {
    is_kept = match run.kind {
      :blank => true
      :stroke => not links_prose(runs, at, vocabulary)
      :word => spelling.is_made_of_names(run.text, vocabulary)
      :punctuation => false
    }

    text.add(if is_kept { run.text } else { " ".repeat(run.text.char_count()) })
  }

  Line { ..line, text }
}

// Has one problem for each line that's left out though a stroke joins it to a chosen one.
fn cuts(grid: Grid, range: LineRange) -> List<Problem> {
  var by_line = Map<Int, Problem>()
  for (stroke, reached) in Layout(grid, strokes.find(grid).strokes).reaches() {
    (from, to) = (grid.place(stroke), grid.place(reached))
    if range.has(from.line) == range.has(to.line) { continue }

    left_out = if range.has(from.line) { to.line } else { from.line }
    message = "--lines leaves out line {left_out}, but this stroke joins what's at {to}"
    _ = by_line.get_or_insert(left_out, Problem { place: from, message })
  }

  by_line.values()
}

pub fn of(lines: [Line], range: LineRange, vocabulary: Vocabulary) -> [Line] {
  chosen = range.select(lines)

  // Lines that are quoted unevenly are reported when they're read.
  quote = shared_quoting(chosen) else return chosen
  nearby = lines
    .filter(line => range.first - lines_in_reach <= line.number <= range.last + lines_in_reach)
    .map(line => if range.has(line.number) { line } else { without_prose(line, quote, vocabulary) })
  problems = cuts(Grid(nearby), range)
  if not problems.is_empty() { fail Unreadable { problems } }
  chosen
}
