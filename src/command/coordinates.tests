// Tests how the command compares a drawing with a job's coordinates.
import server/scenarios { CommandResult, run_command, write_file }
import /src/main { kinds_note, with_tool }

const ethanol = """
  C   1.1879  -0.3829   0.0000
  C   0.0000   0.5526   0.0000
  O  -1.1867  -0.2472   0.0000
  H  -1.9237   0.3850   0.0000
  H   2.0985   0.2306   0.0000
  H   1.1184  -1.0093   0.8869
  H   1.1184  -1.0093  -0.8869
  H  -0.0227   1.1812   0.8852
  H  -0.0227   1.1812  -0.8852

  """

// Without its last atom, this would match water.
const hydronium_job = """
  #p HF/6-31G opt

  hydronium

  1 1
  O  0     0     0
  H  0.96  0     0
  H -0.48  0.83  0
  H  x1   -0.83  0

  x1=-0.48

  """

fn gaussian_job(atoms: Str) -> Text {
  "%chk=ethanol.chk\n#p B3LYP/6-31G(d) opt\n\nbond lengths of ethanol\n\n0 1\n{atoms}\n"
}

// Expects the drawing's own report, and then the job's formula, the note and the lines in `ending`.
fn expect_compared(drawing: Str, job: Str, exit_code: u8, job_formula: Str, ending: [Str]) {
  write_file("job", job)
  stdout = run_command("", input: drawing).stdout
    + "job formula {job_formula}\n"
    + "{kinds_note}\n"
    + ending.join("\n")
    + "\n"
  expect run_command("--job job", input: drawing) == CommandResult { exit_code, stdout }
}

test "a drawing matches the coordinates in a Gaussian, XYZ or ORCA job" with scenarios {
  job = each(gaussian_job(ethanol), "9\n\n{ethanol}", "! Opt\n* xyz 0 1\n{ethanol}*\n")
  with_tool(() => expect_compared("CH3CH2OH\n", job, 0, "C2H6O", ["match: yes"]))
}

test "both ways to place a ring's double bonds match its coordinates" with scenarios {
  job = """
    12
    E -1151.4 0 1
    C1     1.3950   0.0000  0.0e+00
    C2     0.6975   1.2081  0.0e+00
    C3    -0.6975   1.2081  0.0e+00
    C4    -1.3950   0.0000  0.0e+00
    C5    -0.6975  -1.2081  0.0e+00
    C6     0.6975  -1.2081  0.0e+00
    CL1    3.1300   0.0000  0.0e+00
    cl2    1.5650   2.7107  0.0e+00
    H     -1.2400   2.1477  0.0e+00
    H     -2.4800   0.0000  0.0e+00
    H     -1.2400  -2.1477  0.0e+00
    H      1.2400  -2.1477  0.0e+00

    """
  ring = each(
    "    Cl\n    |\n   / \\\\__Cl\n  ||  |\n   \\ //\n",
    "C-C=C-Cl\n||  |\nC-C=C-Cl",
    "C=C-C-Cl\n|   ||\nC=C-C-Cl",
  )
  with_tool(() => expect_compared(ring, job, 0, "C6H4Cl2", ["match: yes"]))
}

test "an overloaded drawing doesn't match coordinates with the same joins" with scenarios {
  job = """
    queue short
    structure
    C 0 0 0.765
    C 0 0 -0.765
    H 1.019 0 1.158
    H -0.5095 0.8825 1.158
    H -0.5095 -0.8825 1.158
    H -1.019 0 -1.158
    H 0.5095 0.8825 -1.158
    H 0.5095 -0.8825 -1.158
    end

    """
  with_tool(() => {
    expect_compared("H3C=CH3\n", job, 1, "C2H6", [
      "match: no, the skeleton is the same, but the kinds of bond differ",
    ])
  })
}

test "a hydrogen that the coordinates have lost is pointed out" with scenarios {
  atoms = ethanol.replace("H   2.0985   0.2306   0.0000\n", "")
  with_tool(() => {
    expect_compared("CH3-CH2-OH\n", "! B3LYP def2-SVP Opt\n* xyz 0 1\n{atoms}*\n", 1, "C2H5O", [
      "more in the drawing: C joined to C H H H, at 1:1",
      "more in the job: C joined to C H H, at 3:1",
      "match: no, only the hydrogens differ",
    ])
  })
}

test "the atoms that are joined differently in an isomer are pointed out" with scenarios {
  with_tool(() => {
    expect_compared("CH3-O-CH3\n", "9\n\n{ethanol}", 1, "C2H6O", [
      "more in the drawing: C joined to H H H O, at 1:1 1:7",
      "more in the drawing: O joined to C C, at 1:5",
      "more in the job: C joined to C H H H, at 3:1",
      "more in the job: C joined to C H H O, at 4:1",
      "more in the job: O joined to C H, at 5:1",
      "match: no, the same atoms are joined differently",
    ])
  })
}

test "where to look comes after the job's overloaded atoms" with scenarios {
  with_tool(() => {
    expect_compared("HF", "F 0 0 0\nH 1.1 0 0\nF 2.2 0 0", 1, "F2H", [
      "overloaded in the job: H at 2:1 makes 2 bonds, more than 1",
      "more in the job: F joined to H, at 1:1 3:1",
      "match: no, the atoms differ",
    ])
  })
}

test "a lone atom in the job is joined to nothing" with scenarios {
  with_tool(() => {
    expect_compared("H2O", "O 0 0 0", 1, "O", [
      "more in the drawing: O joined to H H, at 1:3",
      "more in the job: O joined to nothing, at 1:1",
      "match: no, only the hydrogens differ",
    ])
  })
}

test "each join counts as one bond toward an overload in the job" with scenarios {
  with_tool(() => {
    expect_compared("H3O", "H 1 0 0\nO 0 0 0\nH 0 1 0\nH 0 0 1", 1, "H3O", [
      "overloaded in the job: O at 2:1 makes 3 bonds, more than 2",
      "match: no, the skeleton is the same, but the kinds of bond differ",
    ])
  })
}

test "coordinates that are in doubt give no formula or verdict" with scenarios {
  (drawing, job, problem) = each(
    (
      "H2O\n",
      "O 0 0 0\nH 0.96 0 0\nH 0 1.35 0\n",
      "3:1: this H is 1.350 Å from the O on line 1, so it's uncertain whether they're joined",
    ),
    (
      "H2O\n",
      "O 0 0 0\nH 1.81 0 0\nH 0 1.81 0\n",
      "2:1: nothing joins this to the piece at 1:1. Is the job in ångströms?",
    ),
    (
      "CH3CH2OH\n",
      gaussian_job(ethanol.replace("1.1812  -", "1,1812  -")),
      "15:1: this line is beside the coordinates, but isn't just a symbol and three numbers",
    ),
    (
      "H2O\n",
      hydronium_job,
      "9:1: this line is beside the coordinates, but isn't just a symbol and three numbers",
    ),
  )
  with_tool(() => {
    write_file("job", job)
    expect run_command("--job job", input: drawing)
      == CommandResult { exit_code: 3, stderr: "job:{problem}\n" }
  })
}
