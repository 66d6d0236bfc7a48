// Tests the valences, abbreviations and radii that a user supplies.
import server/scenarios { CommandResult, run_command, write_file }
import /src/main { kinds_note, report_of, with_tool }

test "the user's valences are used, and a problem in them names their file" with scenarios {
  with_tool(() => {
    write_file("good", "Te 2\n")
    write_file("bad", "Te 2\nTe 4\n")
    expect run_command("--valences good", input: "Te").stdout.starts_with("formula H2Te\n")
    expect run_command("--valences bad", input: "Te")
      == CommandResult { exit_code: 3, stderr: "bad:2:1: Te is listed twice\n" }
  })
}

test "the user's abbreviations can use the user's elements, which come first" with scenarios {
  with_tool(() => {
    write_file("elements", "Te 2\nAc 3\n")
    write_file("groups", "X: *-Te\n")
    result = run_command("--abbreviations groups --valences elements", input: "X-AcCl2")
    expect result.stdout.starts_with("formula AcCl2HTe\n")
  })
}

test "the user's radii are used, and a problem in them names their file" with scenarios {
  with_tool(() => {
    write_file("job", "Cl -2.54 0 0\nHg 0.1 0 0  # the center\nCl 2.35 0 0\n")
    write_file("valences", "Hg 2\n")
    write_file("radii", "Hg 1.32\n")
    write_file("bad", "Hg 1.32\nHg 1.4\n")
    (command, input) = ("--job job --valences valences", "Cl-Hg-Cl\n")
    report = report_of("Cl2Hg", "1:1 Cl, 1:4 Hg, 1:7 Cl", "1-2 2-3")
    stdout = report + "job formula Cl2Hg\n{kinds_note}\nmatch: yes\n"
    expect run_command("{command} --radii radii", input: input) == CommandResult { stdout }
    expect run_command("{command} --radii bad", input: input)
      == CommandResult { exit_code: 3, stderr: "bad:2:1: Hg is listed twice\n" }
    stderr = "job:2:1: Hg has no radius, so give it one with --radii\n"
    expect run_command(command, input: input) == CommandResult { exit_code: 3, stderr }
  })
}
