// Tests where the command takes strokes to end, and which ones it reports.
import server/scenarios { CommandResult, run_command, write_file }
import /src/main { expect_reported, report_of, with_tool }

test "an uncertain stroke is reported, and no formula is written" with scenarios {
  with_tool(() => {
    stderr = "stdin:1:4: this stroke's right endpoint is uncertain: it ends at no atom\n"
    expect run_command("", input: "C-O-") == CommandResult { exit_code: 3, stderr }
  })
}

test "an uncertain stroke in the job file gives no verdict" with scenarios {
  with_tool(() => {
    write_file("job", "hours 2\nstructure\nC=\nend")
    stderr = "job:3:2: this stroke's right endpoint is uncertain: it ends at no atom\n"
    expect run_command("--job job", input: "C=C") == CommandResult { exit_code: 3, stderr }
  })
}

test "a stroke at Ph goes to its center if the label is sound as typed" with scenarios {
  stdout = report_of(
    "C8H11N",
    "1:1 C H H H, 1:5 N C C C C C C, 1:9 C H H H, implied H H H H H",
    "1-2 1-3 1-4 1-5 5-6 5-12 6-7 6=8 7=9 7-16 8-10 8-17 9-11 9-18 "
      + "10=11 10-19 11-20 12-13 12-14 12-15",
  )
  with_tool(() => {
    expect run_command("", input: "CH3-NPh-CH3\n") == CommandResult { stdout }
    expect run_command("", input: "CH3-CHPh-CH3\n").stdout.starts_with("formula C9H12\n")
    expect run_command("", input: "NMe3-CH3\n").exit_code == 4
  })
}

test "a stroke at the Ph or Et of a label that isn't sound is reported" with scenarios {
  (input, problem) = each(
    ("Cl-PhS-CH3\n", "1:3: this stroke's right"),
    ("O2N-PhOH\n", "1:4: this stroke's right"),
    ("Cl-EtOH\n", "1:3: this stroke's right"),
    ("CH3-SPh-Cl\n", "1:8: this stroke's left"),
    ("CH3-CPh-CH3\n", "1:8: this stroke's left"),
  )
  reason = "it could end at the abbreviation or at the atom beside it, so draw the group out"
  with_tool(() => {
    expect_reported(input)
    expect run_command("", input: input).stderr
      == "stdin:{problem} endpoint is uncertain: {reason}\n"
  })
}

test "a double stroke that's over just one group is read" with scenarios {
  with_tool(() => {
    write_file("job", "HOCH2COCH3\n")
    expect run_command("--job job", input: "     O\n     ||\nOHCH2C-CH3\n").exit_code == 0
  })
}

test "a double or triple stroke over two groups of a label is reported" with scenarios {
  (input, column) = each(
    ("    O\n    ||\nOHCH2C-CH3\n", 5),
    ("    O\n    ||\nOHCH2N=O\n", 5),
    ("    O\n    ||\nOHCH2C-OH\n", 5),
    ("    N\n   |||\nOHCH2C\n", 4),
    ("     N\n    |||\nOHCH2C\n", 5),
  )
  problem = "this stroke's lower endpoint is uncertain: it could end at either of two atoms"
  with_tool(() => {
    write_file("job", "HOCH2COCH3\n")
    expect run_command("--job job", input: input.replace("OHC", each("OHC", "HOC")))
      == CommandResult { exit_code: 3, stderr: "stdin:2:{column}: {problem}\n" }

    write_file("job", input)
    expect run_command("--job job", input: "HOCH2COCH3\n")
      == CommandResult { exit_code: 3, stderr: "job:2:{column}: {problem}\n" }

    write_file("groups", "X:\n    O\n    ||\nOHCH2C-*\n")
    expect run_command("--abbreviations groups", input: "X-H\n")
      == CommandResult { exit_code: 3, stderr: "groups:3:5: {problem}\n" }
  })
}

test "benzene with a circle is reported, in a drawing, a job or a definition" with scenarios {
  benzene = "  __\n /O \\\n \\__/\n"
  message = "this O is a circle inside a ring, and circles aren't read, so draw the double bonds"
  with_tool(() => {
    write_file("job", "Ph-H\n")
    expect run_command("--job job", input: benzene)
      == CommandResult { exit_code: 3, stderr: "stdin:2:3: {message}\n" }

    write_file("job", benzene)
    expect run_command("--job job", input: "Ph-H\n")
      == CommandResult { exit_code: 3, stderr: "job:2:3: {message}\n" }

    write_file("groups", "Ar:\n  __\n /O \\__*\n \\__/\n")
    expect run_command("--abbreviations groups", input: "Ar-H\n")
      == CommandResult { exit_code: 3, stderr: "groups:3:3: {message}\n" }
  })
}

test "an O inside a ring is an atom if it has its own strokes" with scenarios {
  stdout = report_of(
    "C6H10O",
    "1:3 C, 3:1 C, 3:5 C, 4:3 O, 5:1 C, 5:5 C, 7:3 C, implied H H H H H H H H H H",
    "1-2 1-3 1-4 1-8 2-5 2-9 2-10 3-6 3-11 3-12 4-7 5-7 5-13 5-14 6-7 6-15 6-16 7-17",
  )
  input = "  C\n /|\\\nC | C\n| O |\nC | C\n \\|/\n  C\n"
  with_tool(() => {
    expect run_command("", input: input) == CommandResult { stdout }
  })
}
