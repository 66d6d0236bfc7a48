// Tests how the command reads nitro groups, and tells them from nitrites.
import server/scenarios { CommandResult, run_command, write_file }
import /src/main { expect_reported, kinds_note, report_of, with_tool }

test "NO2 is a standard abbreviation" with scenarios {
  stdout = report_of("CH3NO2", "1:1 C H H H, 1:5 O N O", "1-2 1-3 1-4 1-6 5=6 6=7")
  with_tool(() => {
    expect run_command("", input: "CH3-NO2\n") == CommandResult { stdout }
  })
}

test "O2N at the start of a label matches NO2 at the end of one" with scenarios {
  report =
    report_of("C2H5NO2", "1:4 C O N O H H, 1:7 C H H H", "1-3 1-5 1-6 1-7 2=3 3=4 7-8 7-9 7-10")
  stdout = report + "job formula C2H5NO2\nmatch: yes\n"
  with_tool(() => {
    write_file("job", "CH3CH2NO2\n")
    expect run_command("--job job", input: "O2NCH2CH3\n") == CommandResult { stdout }
  })
}

test "NO2 on an oxygen makes a nitrate" with scenarios {
  stdout = report_of("CH3NO3", "1:1 C H H H, 1:4 O O N O", "1-2 1-3 1-4 1-5 5-7 6=7 7=8")
  with_tool(() => {
    expect run_command("", input: "CH3ONO2\n") == CommandResult { stdout }
  })
}

test "a nitro group that's drawn out is sound, and matches its coordinates" with scenarios {
  job = """
    7
    nitromethane
    C   0.000   0.000  -1.327
    N   0.000   0.000   0.162
    O   1.086   0.000   0.727
    O  -1.086   0.000   0.727
    H   0.000   1.030  -1.660
    H   0.890  -0.515  -1.660
    H  -0.890  -0.515  -1.660

    """
  report = report_of("CH3NO2", "1:5 O, 3:3 C H H H, 3:5 N, 3:7 O", "1=6 2-3 2-4 2-5 2-6 6=7")
  stdout = report + "job formula CH3NO2\n{kinds_note}\nmatch: yes\n"
  with_tool(() => {
    write_file("job", job)
    expect run_command("--job job", input: "    O\n    ||\nH3C-N=O\n") == CommandResult { stdout }
  })
}

test "a nitro group in a list is sound, and isn't a nitrite" with scenarios {
  job = """
    structure
    atom c C
    atom n N
    atom o1 O
    atom o2 O
    atom h1 H
    atom h2 H
    atom h3 H
    bond c n single
    bond n o1 double
    bond n o2 double
    bond c h1 single
    bond c h2 single
    bond c h3 single
    end

    """
  report = report_of("CH3NO2", "1:1 C H H H, 1:5 O, 1:7 N, 1:9 O", "1-2 1-3 1-4 1-5 5-6 6=7")
  stdout = report + "job formula CH3NO2\nmatch: no, the same atoms are joined differently\n"
  with_tool(() => {
    write_file("job", job)
    expect run_command("--job job", input: "CH3-O-N=O\n") == CommandResult { exit_code: 1, stdout }
  })
}

test "a nitro group has to make one single bond" with scenarios {
  with_tool(() => {
    stderr = "stdin:1:5: NO2 is defined to make 1 bond, but makes 2 here\n"
    expect run_command("", input: "CH2=NO2\n") == CommandResult { exit_code: 3, stderr }
  })
}

test "a lone NO2 or a nitrite is reported, in a drawing or a job" with scenarios {
  with_tool(() => expect_reported(each("NO2\n", "O2N\n", "HNO2\n", "NaNO2\n")))
}

test "supplying the same nitro group, and five bonds for N, changes nothing" with scenarios {
  with_tool(() => {
    write_file("valences", "N 3 5\n")
    write_file("groups", "NO2, O2N:\n      O\n      ||\n    *-N=O\n")
    input = each("CH3-NO2", "O2NCH2CH2ONO2", "H-NO2")
    result = run_command("", input: input)
    expect result.exit_code == 0
    expect run_command("--valences valences --abbreviations groups", input: input) == result
  })
}
