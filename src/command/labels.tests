// Tests how the command reads labels, and which ones it reports.
import server/scenarios { CommandResult, run_command, write_file }
import /src/main { expect_reported, report_of, with_tool }

test "a label that's short of hydrogens is filled, with a note" with scenarios {
  with_tool(() => {
    result = run_command("", input: "CH3-CH-C-H")
    expect result.exit_code == 0 and result.stdout.starts_with("formula C3H8\n")
    expect result.stdout.ends_with("end\nnote: C at 1:5 got 1 hydrogen more than its label shows\n")
  })
}

test "a chain whose capitals spell an abbreviation matches the same chain with dashes"
    with scenarios {
  with_tool(() => {
    report = report_of(
      "C2H7N",
      "1:3 C H H H, 1:4 N H, 1:6 C H H H",
      "1-2 1-3 1-4 1-5 5-6 5-7 7-8 7-9 7-10",
    )
    stdout = report + "job formula C2H7N\nmatch: yes\n"
    write_file("job", each("CH3-NH-CH3\n", "H3CNHCH3\n"))
    expect run_command("--job job", input: "H3CNHCH3\n") == CommandResult { stdout }
  })
}

test "capitals that are read as elements have those elements' places" with scenarios {
  with_tool(() => {
    stdout =
      report_of("C2H4Cl2O", "1:4 C Cl Cl H, 1:6 O, 1:7 C H H H", "1-2 1-3 1-4 1-5 5-6 6-7 6-8 6-9")
    expect run_command("", input: "Cl2CHOCH3\n") == CommandResult { stdout }
  })
}

test "a stroke counts toward the reading of its label" with scenarios {
  with_tool(() => {
    stdout =
      report_of("C2H3F3O", "1:3 C F F F, 1:4 O, 1:6 C H H H", "1-2 1-3 1-4 1-5 5-6 6-7 6-8 6-9")
    expect run_command("", input: "F3CO-CH3\n") == CommandResult { stdout }
  })
}

test "one label can have the same capitals as elements and as a group" with scenarios {
  with_tool(() => {
    stdout = report_of(
      "C6H12N2",
      "1:4 C C H H H C H H H C H H H, 1:5 N H, 1:7 C H H C N",
      "1-2 1-6 1-10 1-14 2-3 2-4 2-5 6-7 6-8 6-9 10-11 10-12 10-13 "
        + "14-15 14-16 16-17 16-18 16-19 19#20",
    )
    expect run_command("", input: "Me3CNHCH2CN\n") == CommandResult { stdout }
  })
}

test "isopropyl acetate is the ester, in a drawing or a job" with scenarios {
  with_tool(() => {
    report = report_of(
      "C5H10O2",
      "1:4 C C H H H C H H H H, 1:6 O, 1:7 O C, 1:9 C H H H",
      "1-2 1-6 1-10 1-11 2-3 2-4 2-5 6-7 6-8 6-9 11-13 12=13 13-14 14-15 14-16 14-17",
    )
    stdout = report + "job formula C5H10O2\nmatch: yes\n"
    write_file("job", each("CH3-CO-O-iPr\n", "Me2CHOCOCH3\n"))
    expect run_command("--job job", input: "Me2CHOCOCH3\n") == CommandResult { stdout }
  })
}

test "the hydrogen of CH3SOH is on its oxygen" with scenarios {
  with_tool(() => {
    stdout = report_of("CH4OS", "1:1 C H H H, 1:4 S, 1:5 O H", "1-2 1-3 1-4 1-5 5-6 6-7")
    expect run_command("", input: "CH3SOH\n") == CommandResult { stdout }
  })
}

test "a label with no sound reading is flagged as its longest names read" with scenarios {
  with_tool(() => {
    report = report_of(
      "C4H9O",
      "1:1 C H H H, 1:4 C H H H, 1:7 O C, 1:9 C H H H",
      "1-2 1-3 1-4 1-5 5-6 5-7 5-8 5-10 9=10 10-11 11-12 11-13 11-14",
    )
    stdout = report + "overloaded: C at 1:4 makes 5 bonds, more than 4\n"
    expect run_command("", input: "CH3CH3COCH3\n") == CommandResult { exit_code: 4, stdout }
  })
}

test "a label that only has readings which no chemist means is reported" with scenarios {
  with_tool(() => expect_reported(each("PhCNO\n", "CH3SO2H\n")))
}

test "a backward acetyl, ester or chain is reported, in a drawing or a job" with scenarios {
  with_tool(() => expect_reported(each("H3COC-CH3\n", "H3CO2C-CH3\n", "H3CH2CO-CH3\n")))
}

test "glycolic acid typed as OHCH2COOH is reported, in a drawing or a job" with scenarios {
  with_tool(() => expect_reported("OHCH2COOH\n"))
}

test "a chain that's only sound with dashes is reported, in a drawing or a job" with scenarios {
  with_tool(() => expect_reported(each("F3CH2CO-CH3\n", "CH3H2COH\n")))
}

test "an element that makes one bond or more isn't guessed to hang from its neighbor"
    with scenarios {
  with_tool(() => {
    write_file("elements", "Hg 1 2\nCl 1 3 5 7\n")
    result = run_command("--valences elements", input: each("MeSHgCl", "CH3HgCl", "HOCl=O"))
    expect result.exit_code == 3 and result.stdout == ""
    expect result.stderr.contains(" joins, so draw the group with strokes\n")
    sound = each("CH3-Hg-Cl", "CH3-HgCl", "CH2Cl-CH2Cl", "CH3CHClCH3", "CH3-CCl")
    expect run_command("--valences elements", input: sound).exit_code == 0
  })
}
