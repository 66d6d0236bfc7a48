// The command. It reads the files that it's given, and is the only module that uses ports.
import cli
import io
import printf
import ./abbreviations
import ./drawing
import ./excerpt
import ./hydrogens
import ./job { Job }
import ./molecule { Molecule }
import ./radii { Radii }
import ./report { Outcome, Report }
import ./source { Line, LineRange, Problem, Unreadable }

// Reads a molecule that's drawn with letters and strokes, from DRAWING or standard input. Writes
// its formula and its atoms and bonds.
data Options {
  drawing: cli.File?,
  job: cli.File?,            // compare the drawing with the structure in this file
  lines: LineRange?,         // read only these lines of DRAWING, as in 5-9
  abbreviations: cli.File?,  // add to the abbreviations that labels can use
  valences: cli.File?,       // add to the table of how many bonds each element makes
  radii: cli.File?,          // add to the table of radii, which join a job's coordinates
}

Options is cli.Cli {
  drawing as "DRAWING",
  job as "--job FILE",
  lines as "--lines FIRST-LAST",
  abbreviations as "--abbreviations FILE",
  valences as "--valences FILE",
  radii as "--radii FILE"
}

data BadFile { name: Text, problems: List<Problem>, advice: Text }

// Passes `parse` the lines of a file, or of standard input if there's none. Mail comes in many
// encodings, so bytes that aren't UTF-8 are only refused where they're in the way.
fn read_file<T: Owned>(
  file: cli.File?,
  if_prose: Str = "",
  parse: fn([Line]) -> T fails Unreadable,
) -> T {
  bytes = io.reader_or_stdin(file?.path()).read_all()
  parse(source.lines(bytes.utf8_lossy())) catch unreadable {
    advice = if unreadable.may_be_prose { if_prose } else { "" }
    fail BadFile { name: file?.text() else "stdin", problems: unreadable.problems, advice }
  }
}

fn run(options: Options) -> Report {
  // There's no report from a guess: a problem in any drawing or job is passed on.
  claim if succeeds { drawing.read never failed and job.read never failed }
  claim if succeeds { excerpt.of never failed }
  claim before report.on(molecule, _, valences) {
    any read_file<Molecule>(file, _, _) returned drawn {
      identical(file, options.drawing) and identical(molecule, hydrogens.fill(drawn, valences))
    }
  }

  claim before report.on(_, expected, _) {
    expected is none or any read_file<Job>(file, _, _) returned listed {
      identical(file, options.job) and identical(expected, some(listed))
    }
  }

  claim if succeeds {
    any report.on(_, expected, _) returned made {
      made == result and (expected is none) == (options.job is none)
    }
  }

  var vocabulary = abbreviations.standard()
  if options.valences is some(file) { read_file(file, lines => vocabulary.valences.read(lines)) }
  if options.abbreviations is some(file) {
    read_file(file, lines => abbreviations.define(edit vocabulary, lines))
  }

  var known_radii = Radii.standard()
  if options.radii is some(file) { read_file(file, lines => known_radii.read(lines)) }

  drawn = read_file(options.drawing, if_prose: "choose the drawing's lines with --lines", lines => {
    chosen = if options.lines is some(range) { excerpt.of(lines, range, vocabulary) } else { lines }
    drawing.read(chosen, vocabulary)
  })

  expected = options.job.map(file => {
    if_prose = "put the drawing between a `structure` line and an `end` line"
    read_file(file, if_prose, lines => job.read(lines, vocabulary, known_radii))
  })

  report.on(hydrogens.fill(drawn, vocabulary.valences), expected, vocabulary.valences)
}

fn print_problems(bad: BadFile) -> u8 {
  for problem in bad.problems.sorted_by(problem => (problem.place.line, problem.place.column)) {
    io.print_error(printf.replace_control_chars("{bad.name}:{problem.place}: {problem.message}"))
  }

  if not bad.advice.is_empty() {
    io.print_error("If some of that is other text, {bad.advice}.")
  }

  Outcome.unreadable.exit_code
}

fn main() -> u8 {
  // Apart from the help, all that's printed is the report, and the exit code is the report's.
  claim never uses Stdout except [cli.read, cli.report, io.write_stdout]
  claim io.write_stdout.calls.size <= 1
  claim before io.write_stdout(bytes) {
    any run(_) returned made { bytes == made.text.bytes }
  }

  claim after run(_) returned _ { io.write_stdout called }
  claim every run(_) returned made {
    result == if io.write_stdout returned _ { made.outcome.exit_code } else { 2 }
  }

  claim run called or cli.read<Options> failed _
  claim if run failed _ { result == 2 or result == 3 }

  options = cli.read<Options>("molecule") catch e { return cli.report(e) }
  result = run(options) catch e {
    return match e {
      BadFile(bad) => print_problems(bad)
      io.Error(reason) => io.report(Outcome.cannot_run.exit_code, "molecule: {reason}")
    }
  }

  io.write_stdout(result.text) catch e {
    return io.report(Outcome.cannot_run.exit_code, "molecule: the output is incomplete: {e}")
  }

  result.outcome.exit_code
}
