// Tests how the command compares a drawing with a job's list or drawing, and which jobs it refuses.
import server/scenarios { CommandResult, run_command, write_file }
import /src/main { formaldehyde_report, with_tool }

test "the drawing is compared with the job file" with scenarios {
  with_tool(() => {
    write_file("listed", formaldehyde_report)
    write_file("drawn", "H2C\n||\nO")
    stdout = formaldehyde_report + "job formula CH2O\nmatch: yes\n"
    expect run_command("--job listed", input: "C=O") == CommandResult { stdout }
    expect run_command("--job drawn", input: "C=O") == CommandResult { stdout }
  })
}

test "a job that has lost a hydrogen doesn't match" with scenarios {
  with_tool(() => {
    write_file("job", "atom 1 C\natom 2 O\natom 3 H\nbond 1 2 double\nbond 1 3 single")
    stdout = formaldehyde_report + "job formula CHO\nmatch: no, only the hydrogens differ\n"
    expect run_command("--job job", input: "C=O") == CommandResult { exit_code: 1, stdout }
  })
}

test "a match doesn't excuse an overloaded atom" with scenarios {
  with_tool(() => {
    write_file("job", "O#C")
    result = run_command("--job job", input: "C#O")
    expect result.exit_code == 4
    expect result.stdout.ends_with("""
      overloaded: O at 1:3 makes 3 bonds, more than 2
      job formula CHO
      overloaded in the job: O at 1:1 makes 3 bonds, more than 2
      match: yes

      """)
  })
}

test "a Z-matrix is reported, even with a constraint that looks like coordinates" with scenarios {
  job =
    "#p HF/6-31G opt=modredundant\n\nwater\n\n0 1\nO\nH 1 0.96\nH 1 0.96 2 104.5\n\nB 1 2 1.10\n"
  stderr = "job:6:1: this starts a Z-matrix, which isn't read, so give the job as coordinates\n"
  with_tool(() => {
    write_file("job", job)
    expect run_command("--job job", input: "H2O\n") == CommandResult { exit_code: 3, stderr }
  })
}

test "a block doesn't hide the job's coordinates, even if it's the command's own report"
    with scenarios {
  sulfane = "S 0 0 0\nH 1.34 0 0\nH -0.05 1.34 0\n"
  problem = "this atom is outside the structure block, so keep just the block or the coordinates"
  with_tool(() => {
    write_file("job", "structure\nH2O\nend\n{sulfane}")
    expect run_command("--job job", input: "H2O\n")
      == CommandResult { exit_code: 3, stderr: "job:4:1: {problem}\n" }

    write_file("job", sulfane)
    write_file("job", sulfane + run_command("--job job", input: "H2O\n").stdout)
    expect run_command("--job job", input: "H2O\n")
      == CommandResult { exit_code: 3, stderr: "job:1:1: {problem}\n" }
  })
}
