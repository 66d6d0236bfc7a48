// Tests how the command picks a drawing out of a mail with --lines.
import random
import server/scenarios { CommandResult, run_command, write_file }
import /src/helpers { drawn }
import /src/main { formaldehyde_report, report_of, with_tool }
import /src/pictures { text_of }
import /src/rotation { random_lattice_text, random_scribble }
import /src/skeletons { random_skeleton_text }

// Whether a drawing was refused because --lines leaves out part of it.
fn is_cut(result: CommandResult) -> Bool {
  result.exit_code == 3 and result.stdout == "" and result.stderr.contains(": --lines ")
}

// Returns the lines of a drawing that can be read, so its strokes join all of it into one piece.
fn random_drawing(edit rng: random.Rng) -> List<Text> {
  kind = rng.below(4)
  loop {
    text = match kind {
      0 => random_skeleton_text(edit rng)
      1 => random_lattice_text(edit rng) else continue
      else => text_of(random_scribble(edit rng))
    }

    lines = text.lines().map(line => "{line}")
    if lines.size > 8 or lines.count(line => not line.is_blank()) < 2 { continue }
    _ = drawn(text) catch _ { continue }
    return lines
  }
}

fn quoted(lines: [Text], quote: Str) -> Text { lines.map(line => "{quote}{line}\n").join("") }

test "--lines picks the drawing out of a mail" with scenarios {
  with_tool(() => {
    write_file("mail", concat(["Hi\n\n> C=O\n>\nRen", [0xe9]]))
    expect run_command("mail --lines {each("3", "2-4")}").stdout
      == formaldehyde_report.replace("1:3", "3:5").replace("1:1", "3:3")
    expect run_command("mail").stderr.ends_with("choose the drawing's lines with --lines.\n")
    expect run_command("mail --lines 3-6")
      == CommandResult { exit_code: 3, stderr: "mail:6:1: the file ends before this line\n" }
    expect run_command("mail --lines {each("0-2", "4-3", "3-", "x")}").exit_code == 2
  })
}

test "--lines is refused if it cuts through a drawing" with scenarios {
  with_tool(() => {
    write_file("ring", "Is this the ring in my job?\n  __\n /  \\\n \\__/\nThanks for looking\n")
    write_file("alcohol", ">   OH\n>   |\n>  / \\\n")
    expect is_cut(run_command(each("ring --lines 3-4", "alcohol --lines 2-3")))
  })
}

test "every choice of lines that leaves out part of a drawing is refused" with scenarios {
  set_time_limit(120s)
  with_tool(() => {
    var rng = random.new(1), refused = 0
    for _ in 0..200 {
      lines = random_drawing(edit rng)
      mail = quoted(["Is this right?"] + lines + ["Thanks"], ["", "> ", ">> "][rng.below(3)])
      filled = lines.count(line => not line.is_blank())
      for first in 0..lines.size {
        for last in first..lines.size {
          if not (0 < lines[first..=last].count(line => not line.is_blank()) < filled) { continue }
          command = "--lines {first + 2}-{last + 2}"
          if not is_cut(run_command(command, input: mail)) { panic("{command} of\n{mail}") }
          refused += 1
        }
      }
    }

    expect refused > 500
  })
}

test "prose right above and below a drawing isn't part of it" with scenarios {
  with_tool(() => {
    write_file("mail", "Here is what I meant\n/\\OH\nThanks for looking\n")
    stdout =
      report_of("C2H6O", "2:3 O H, 2:1 C C, implied H H H H H", "1-2 1-3 3-4 3-5 3-6 4-7 4-8 4-9")
    expect run_command("mail --lines 2-2") == CommandResult { stdout }
  })
}

test "prose, or a drawing that's quoted differently, changes nothing beside a drawing"
    with scenarios {
  set_time_limit(120s)
  prose =
    "Here|is|the|well-known|and/or|my_job|it - or|Süd|I'm|No,|2-butanol|3|http://a|(thanks)".split(
      '|'
    ).list()
  with_tool(() => {
    var rng = random.new(1)
    for _ in 0..200 {
      lines = random_drawing(edit rng)
      (quote, other_quote) = [("", "> "), ("> ", ""), ("> ", "> > ")][rng.below(3)]
      beside = List.filled_by(2, _ => {
        if rng.below(3) == 0 { return quoted(lines, other_quote) }
        quoted(lines.map(_ => [0; 4].map(_ => prose[rng.below(prose.size)]).join(" ")), quote)
      })

      command = "--lines {lines.size + 1}-{2 * lines.size}"
      mail = beside[0] + quoted(lines, quote) + beside[1]
      alone = run_command(command, input: "\n".repeat(lines.size) + quoted(lines, quote))
      expect alone.stdout.starts_with("formula ")
      if run_command(command, input: mail) != alone { panic("{command} of\n{mail}") }
    }
  })
}
