// These tests run the real main on a simulated machine. Those on one topic, such as labels or
// coordinates, are in command/, and share the helpers here.
import random
import server/scenarios { CommandResult, run_command, write_file }

pub fn with_tool(scene: fn()) { scenarios.run(main, autostart: false, files: [], scene) }

pub const formaldehyde_report = """
  formula CH2O
  structure
    atom 1 C   # at 1:1
    atom 2 O   # at 1:3
    atom 3 H   # implied
    atom 4 H   # implied
    bond 1 2 double
    bond 1 3 single
    bond 1 4 single
  end

  """

pub const kinds_note = "note on the job: kinds of bond are taken from the valences"

// Spells out a report as far as its `end` line. The one above is
// `report_of("CH2O", "1:1 C, 1:3 O, implied H H", "1=2 1-3 1-4")`. Atoms are in order, after the
// place that they share, and a bond has the numbers of its atoms around a `-`, `=` or `#`.
pub fn report_of(formula: Str, atoms: Str, bonds: Str) -> Text {
  var text = "formula {formula}\nstructure\n", number = 0
  for group in atoms.split(',') {
    words = group.words().list()
    origin = if words[0] == "implied" { "implied" } else { "at {words[0]}" }
    for element in words[1..] {
      number += 1
      text.add("  atom {number} {element.pad_end(2)}  # {origin}\n")
    }
  }

  for bond in bonds.words() {
    for (sign, kind) in [("-", "single"), ("=", "double"), ("#", "triple")] {
      if bond.cut_text(sign) is (low, some(high)) { text.add("  bond {low} {high} {kind}\n") }
    }
  }

  text + "end\n"
}

// Expects a line to be reported, both as the drawing and as the job.
pub fn expect_reported(text: Str) {
  result = run_command("", input: text)
  expect result.exit_code == 3 and result.stdout == "" and result.stderr.starts_with("stdin:1:")
  write_file("job", text)
  compared = run_command("--job job", input: "C")
  expect compared.exit_code == 3 and compared.stdout == ""
  expect compared.stderr.starts_with("job:1:")
}

// Swaps about half of a text's spaces, dashes and digits for what a mail program might send.
fn as_mailed(text: Str, edit rng: random.Rng) -> Text {
  var mailed = ""
  for char in text.chars {
    lookalike = match char {
      ' ' => '\u{a0}'
      '-' => ['–', '—', '−'][rng.below(3)]
      '0'..='9' => "₀₁₂₃₄₅₆₇₈₉".char_list()[Int(char) - Int('0')]
      else => char
    }

    mailed.push_char(if rng.below(2) == 0 { lookalike } else { char })
  }

  mailed
}

test "it writes the formula and the list, from a file or standard input" with scenarios {
  with_tool(() => {
    write_file("mail", "C=O\n")
    expect run_command("mail") == CommandResult { stdout: formaldehyde_report }
    expect run_command("", input: "C=O") == CommandResult { stdout: formaldehyde_report }
  })
}

test "overloaded atoms are flagged after the list" with scenarios {
  with_tool(() => {
    result = run_command("", input: "F=C#O")
    expect result.exit_code == 4 and result.stdout.starts_with("formula CFO\n")
    expect result.stdout.ends_with("""
      end
      overloaded: F at 1:1 makes 2 bonds, more than 1
      overloaded: C at 1:3 makes 5 bonds, more than 4
      overloaded: O at 1:5 makes 3 bonds, more than 2

      """)
  })
}

test "a missing file or an unknown option exits with 2" with scenarios {
  with_tool(() => {
    expect run_command("x")
      == CommandResult { exit_code: 2, stderr: "molecule: \"x\": no such file or folder\n" }
    expect run_command("--what").exit_code == 2
  })
}

test "what mail puts in place of plain characters changes nothing, in any file" (seed: u64)
    with scenarios {
  files = [
    ("mail", ">   O\n>   ||\n> H-C-R1\n> \n"),
    ("job", "queue 1\n structure \n  atom 1 C # one\n  atom 2 O\n  bond 1 2 triple\n end \n"),
    ("elements", "Te 2 4\n"),
    ("groups", "R1 , R2: *-Te-CH3\n"),
  ]
  command = "mail --job job --valences elements --abbreviations groups"
  with_tool(() => {
    for (name, text) in files { write_file(name, text) }
    plain = run_command(command)
    expect plain.stdout.starts_with("formula C2H4OTe\n")

    var rng = random.new(seed)
    for (name, text) in files { write_file(name, as_mailed(text, edit rng)) }
    expect run_command(command) == plain
  })
}
