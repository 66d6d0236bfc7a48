// These tests run the real main on a simulated machine.
import random
import server/scenarios { CommandResult, run_command, write_file }

pub fn with_tool(scene: fn()) { scenarios.run(main, autostart: false, files: [], scene) }

pub const formaldehyde_report = """
  formula CH2O
  structure
    atom 1 C   # at 1:1
    atom 2 O   # at 1:3
    atom 3 H   # implied
    atom 4 H   # implied
    bond 1 2 double
    bond 1 3 single
    bond 1 4 single
  end

  """

pub const kinds_note = "note on the job: kinds of bond are taken from the valences"

// Spells out a report as far as its `end` line. The one above is
// `report_of("CH2O", "1:1 C, 1:3 O, implied H H", "1=2 1-3 1-4")`. Atoms are in order, after the
// place that they share, and a bond has the numbers of its atoms around a `-`, `=` or `#`.
pub fn report_of(formula: Str, atoms: Str, bonds: Str) -> Text {
  var text = "formula {formula}\nstructure\n", number = 0
  for group in atoms.split(',') {
    words = group.words().list()
    origin = if words[0] == "implied" { "implied" } else { "at {words[0]}" }
    for element in words[1..] {
      number += 1
      text.add("  atom {number} {element.pad_end(2)}  # {origin}\n")
    }
  }

  for bond in bonds.words() {
    for (sign, kind) in [("-", "single"), ("=", "double"), ("#", "triple")] {
      if bond.cut_text(sign) is (low, some(high)) { text.add("  bond {low} {high} {kind}\n") }
    }
  }

  text + "end\n"
}

test "it writes the formula and the list, from a file or standard input" with scenarios {
  with_tool(() => {
    write_file("mail", "C=O\n")
    expect run_command("mail") == CommandResult { stdout: formaldehyde_report }
    expect run_command("", input: "C=O") == CommandResult { stdout: formaldehyde_report }
  })
}

test "the drawing is compared with the job file" with scenarios {
  with_tool(() => {
    write_file("listed", formaldehyde_report)
    write_file("drawn", "H2C\n||\nO")
    stdout = formaldehyde_report + "job formula CH2O\nmatch: yes\n"
    expect run_command("--job listed", input: "C=O") == CommandResult { stdout }
    expect run_command("--job drawn", input: "C=O") == CommandResult { stdout }
  })
}

test "a job that has lost a hydrogen doesn't match" with scenarios {
  with_tool(() => {
    write_file("job", "atom 1 C\natom 2 O\natom 3 H\nbond 1 2 double\nbond 1 3 single")
    stdout = formaldehyde_report + "job formula CHO\nmatch: no, only the hydrogens differ\n"
    expect run_command("--job job", input: "C=O") == CommandResult { exit_code: 1, stdout }
  })
}

test "a match doesn't excuse an overloaded atom" with scenarios {
  with_tool(() => {
    write_file("job", "O#C")
    result = run_command("--job job", input: "C#O")
    expect result.exit_code == 4
    expect result.stdout.ends_with("""
      overloaded: O at 1:3 makes 3 bonds, more than 2
      job formula CHO
      overloaded in the job: O at 1:1 makes 3 bonds, more than 2
      match: yes

      """)
  })
}

test "overloaded atoms are flagged after the list" with scenarios {
  with_tool(() => {
    result = run_command("", input: "F=C#O")
    expect result.exit_code == 4 and result.stdout.starts_with("formula CFO\n")
    expect result.stdout.ends_with("""
      end
      overloaded: F at 1:1 makes 2 bonds, more than 1
      overloaded: C at 1:3 makes 5 bonds, more than 4
      overloaded: O at 1:5 makes 3 bonds, more than 2

      """)
  })
}

test "the user's valences are used, and a problem in them names their file" with scenarios {
  with_tool(() => {
    write_file("good", "Te 2\n")
    write_file("bad", "Te 2\nTe 4\n")
    expect run_command("--valences good", input: "Te").stdout.starts_with("formula H2Te\n")
    expect run_command("--valences bad", input: "Te")
      == CommandResult { exit_code: 3, stderr: "bad:2:1: Te is listed twice\n" }
  })
}

test "the user's abbreviations can use the user's elements, which come first" with scenarios {
  with_tool(() => {
    write_file("elements", "Te 2\nAc 3\n")
    write_file("groups", "X: *-Te\n")
    result = run_command("--abbreviations groups --valences elements", input: "X-AcCl2")
    expect result.stdout.starts_with("formula AcCl2HTe\n")
  })
}

// Swaps about half of a text's spaces, dashes and digits for what a mail program might send.
fn as_mailed(text: Str, edit rng: random.Rng) -> Text {
  var mailed = ""
  for char in text.chars {
    lookalike = match char {
      ' ' => '\u{a0}'
      '-' => ['–', '—', '−'][rng.below(3)]
      '0'..='9' => "₀₁₂₃₄₅₆₇₈₉".char_list()[Int(char) - Int('0')]
      else => char
    }

    mailed.push_char(if rng.below(2) == 0 { lookalike } else { char })
  }

  mailed
}

test "what mail puts in place of plain characters changes nothing, in any file" (seed: u64)
    with scenarios {
  files = [
    ("mail", ">   O\n>   ||\n> H-C-R1\n> \n"),
    ("job", "queue 1\n structure \n  atom 1 C # one\n  atom 2 O\n  bond 1 2 triple\n end \n"),
    ("elements", "Te 2 4\n"),
    ("groups", "R1 , R2: *-Te-CH3\n"),
  ]
  command = "mail --job job --valences elements --abbreviations groups"
  with_tool(() => {
    for (name, text) in files { write_file(name, text) }
    plain = run_command(command)
    expect plain.stdout.starts_with("formula C2H4OTe\n")

    var rng = random.new(seed)
    for (name, text) in files { write_file(name, as_mailed(text, edit rng)) }
    expect run_command(command) == plain
  })
}

test "a missing file or an unknown option exits with 2" with scenarios {
  with_tool(() => {
    expect run_command("x")
      == CommandResult { exit_code: 2, stderr: "molecule: \"x\": no such file or folder\n" }
    expect run_command("--what").exit_code == 2
  })
}

// Expects a line to be reported, both as the drawing and as the job.
pub fn expect_reported(text: Str) {
  result = run_command("", input: text)
  expect result.exit_code == 3 and result.stdout == "" and result.stderr.starts_with("stdin:1:")
  write_file("job", text)
  compared = run_command("--job job", input: "C")
  expect compared.exit_code == 3 and compared.stdout == ""
  expect compared.stderr.starts_with("job:1:")
}

const ethanol = """
  C   1.1879  -0.3829   0.0000
  C   0.0000   0.5526   0.0000
  O  -1.1867  -0.2472   0.0000
  H  -1.9237   0.3850   0.0000
  H   2.0985   0.2306   0.0000
  H   1.1184  -1.0093   0.8869
  H   1.1184  -1.0093  -0.8869
  H  -0.0227   1.1812   0.8852
  H  -0.0227   1.1812  -0.8852

  """

fn gaussian_job(atoms: Str) -> Text {
  "%chk=ethanol.chk\n#p B3LYP/6-31G(d) opt\n\nbond lengths of ethanol\n\n0 1\n{atoms}\n"
}

// Expects the drawing's own report, and then the job's formula, the note and the lines in `ending`.
fn expect_compared(drawing: Str, job: Str, exit_code: u8, job_formula: Str, ending: [Str]) {
  write_file("job", job)
  stdout = run_command("", input: drawing).stdout
    + "job formula {job_formula}\n"
    + "{kinds_note}\n"
    + ending.join("\n")
    + "\n"
  expect run_command("--job job", input: drawing) == CommandResult { exit_code, stdout }
}

test "a drawing matches the coordinates in a Gaussian, XYZ or ORCA job" with scenarios {
  job = each(gaussian_job(ethanol), "9\n\n{ethanol}", "! Opt\n* xyz 0 1\n{ethanol}*\n")
  with_tool(() => expect_compared("CH3CH2OH\n", job, 0, "C2H6O", ["match: yes"]))
}

test "both ways to place a ring's double bonds match its coordinates" with scenarios {
  job = """
    12
    E -1151.4 0 1
    C1     1.3950   0.0000  0.0e+00
    C2     0.6975   1.2081  0.0e+00
    C3    -0.6975   1.2081  0.0e+00
    C4    -1.3950   0.0000  0.0e+00
    C5    -0.6975  -1.2081  0.0e+00
    C6     0.6975  -1.2081  0.0e+00
    CL1    3.1300   0.0000  0.0e+00
    cl2    1.5650   2.7107  0.0e+00
    H     -1.2400   2.1477  0.0e+00
    H     -2.4800   0.0000  0.0e+00
    H     -1.2400  -2.1477  0.0e+00
    H      1.2400  -2.1477  0.0e+00

    """
  ring = each(
    "    Cl\n    |\n   / \\\\__Cl\n  ||  |\n   \\ //\n",
    "C-C=C-Cl\n||  |\nC-C=C-Cl",
    "C=C-C-Cl\n|   ||\nC=C-C-Cl",
  )
  with_tool(() => expect_compared(ring, job, 0, "C6H4Cl2", ["match: yes"]))
}

test "an overloaded drawing doesn't match coordinates with the same joins" with scenarios {
  job = """
    queue short
    structure
    C 0 0 0.765
    C 0 0 -0.765
    H 1.019 0 1.158
    H -0.5095 0.8825 1.158
    H -0.5095 -0.8825 1.158
    H -1.019 0 -1.158
    H 0.5095 0.8825 -1.158
    H 0.5095 -0.8825 -1.158
    end

    """
  with_tool(() => {
    expect_compared("H3C=CH3\n", job, 1, "C2H6", [
      "match: no, the skeleton is the same, but the kinds of bond differ",
    ])
  })
}

test "a hydrogen that the coordinates have lost is pointed out" with scenarios {
  atoms = ethanol.replace("H   2.0985   0.2306   0.0000\n", "")
  with_tool(() => {
    expect_compared("CH3-CH2-OH\n", "! B3LYP def2-SVP Opt\n* xyz 0 1\n{atoms}*\n", 1, "C2H5O", [
      "more in the drawing: C joined to C H H H, at 1:1",
      "more in the job: C joined to C H H, at 3:1",
      "match: no, only the hydrogens differ",
    ])
  })
}

test "the atoms that are joined differently in an isomer are pointed out" with scenarios {
  with_tool(() => {
    expect_compared("CH3-O-CH3\n", "9\n\n{ethanol}", 1, "C2H6O", [
      "more in the drawing: C joined to H H H O, at 1:1 1:7",
      "more in the drawing: O joined to C C, at 1:5",
      "more in the job: C joined to C H H H, at 3:1",
      "more in the job: C joined to C H H O, at 4:1",
      "more in the job: O joined to C H, at 5:1",
      "match: no, the same atoms are joined differently",
    ])
  })
}

test "where to look comes after the job's overloaded atoms" with scenarios {
  with_tool(() => {
    expect_compared("HF", "F 0 0 0\nH 1.1 0 0\nF 2.2 0 0", 1, "F2H", [
      "overloaded in the job: H at 2:1 makes 2 bonds, more than 1",
      "more in the job: F joined to H, at 1:1 3:1",
      "match: no, the atoms differ",
    ])
  })
}

test "a lone atom in the job is joined to nothing" with scenarios {
  with_tool(() => {
    expect_compared("H2O", "O 0 0 0", 1, "O", [
      "more in the drawing: O joined to H H, at 1:3",
      "more in the job: O joined to nothing, at 1:1",
      "match: no, only the hydrogens differ",
    ])
  })
}

test "each join counts as one bond toward an overload in the job" with scenarios {
  with_tool(() => {
    expect_compared("H3O", "H 1 0 0\nO 0 0 0\nH 0 1 0\nH 0 0 1", 1, "H3O", [
      "overloaded in the job: O at 2:1 makes 3 bonds, more than 2",
      "match: no, the skeleton is the same, but the kinds of bond differ",
    ])
  })
}

test "the user's radii are used, and a problem in them names their file" with scenarios {
  with_tool(() => {
    write_file("job", "Cl -2.54 0 0\nHg 0.1 0 0  # the center\nCl 2.35 0 0\n")
    write_file("valences", "Hg 2\n")
    write_file("radii", "Hg 1.32\n")
    write_file("bad", "Hg 1.32\nHg 1.4\n")
    (command, input) = ("--job job --valences valences", "Cl-Hg-Cl\n")
    report = report_of("Cl2Hg", "1:1 Cl, 1:4 Hg, 1:7 Cl", "1-2 2-3")
    stdout = report + "job formula Cl2Hg\n{kinds_note}\nmatch: yes\n"
    expect run_command("{command} --radii radii", input: input) == CommandResult { stdout }
    expect run_command("{command} --radii bad", input: input)
      == CommandResult { exit_code: 3, stderr: "bad:2:1: Hg is listed twice\n" }
    stderr = "job:2:1: Hg has no radius, so give it one with --radii\n"
    expect run_command(command, input: input) == CommandResult { exit_code: 3, stderr }
  })
}

// Without its last atom, this would match water.
const hydronium_job = """
  #p HF/6-31G opt

  hydronium

  1 1
  O  0     0     0
  H  0.96  0     0
  H -0.48  0.83  0
  H  x1   -0.83  0

  x1=-0.48

  """

test "coordinates that are in doubt give no formula or verdict" with scenarios {
  (drawing, job, problem) = each(
    (
      "H2O\n",
      "O 0 0 0\nH 0.96 0 0\nH 0 1.35 0\n",
      "3:1: this H is 1.350 Å from the O on line 1, so it's uncertain whether they're joined",
    ),
    (
      "H2O\n",
      "O 0 0 0\nH 1.81 0 0\nH 0 1.81 0\n",
      "2:1: nothing joins this to the piece at 1:1. Is the job in ångströms?",
    ),
    (
      "CH3CH2OH\n",
      gaussian_job(ethanol.replace("1.1812  -", "1,1812  -")),
      "15:1: this line is beside the coordinates, but isn't just a symbol and three numbers",
    ),
    (
      "H2O\n",
      hydronium_job,
      "9:1: this line is beside the coordinates, but isn't just a symbol and three numbers",
    ),
  )
  with_tool(() => {
    write_file("job", job)
    expect run_command("--job job", input: drawing)
      == CommandResult { exit_code: 3, stderr: "job:{problem}\n" }
  })
}

test "a nitro group that's drawn out is sound, and matches its coordinates" with scenarios {
  job = """
    7
    nitromethane
    C   0.000   0.000  -1.327
    N   0.000   0.000   0.162
    O   1.086   0.000   0.727
    O  -1.086   0.000   0.727
    H   0.000   1.030  -1.660
    H   0.890  -0.515  -1.660
    H  -0.890  -0.515  -1.660

    """
  report = report_of("CH3NO2", "1:5 O, 3:3 C H H H, 3:5 N, 3:7 O", "1=6 2-3 2-4 2-5 2-6 6=7")
  stdout = report + "job formula CH3NO2\n{kinds_note}\nmatch: yes\n"
  with_tool(() => {
    write_file("job", job)
    expect run_command("--job job", input: "    O\n    ||\nH3C-N=O\n") == CommandResult { stdout }
  })
}

test "a nitro group in a list is sound, and isn't a nitrite" with scenarios {
  job = """
    structure
    atom c C
    atom n N
    atom o1 O
    atom o2 O
    atom h1 H
    atom h2 H
    atom h3 H
    bond c n single
    bond n o1 double
    bond n o2 double
    bond c h1 single
    bond c h2 single
    bond c h3 single
    end

    """
  report = report_of("CH3NO2", "1:1 C H H H, 1:5 O, 1:7 N, 1:9 O", "1-2 1-3 1-4 1-5 5-6 6=7")
  stdout = report + "job formula CH3NO2\nmatch: no, the same atoms are joined differently\n"
  with_tool(() => {
    write_file("job", job)
    expect run_command("--job job", input: "CH3-O-N=O\n") == CommandResult { exit_code: 1, stdout }
  })
}

test "NO2 needs no files" with scenarios {
  stdout = report_of("CH3NO2", "1:1 C H H H, 1:5 O N O", "1-2 1-3 1-4 1-6 5=6 6=7")
  with_tool(() => {
    expect run_command("", input: "CH3-NO2\n") == CommandResult { stdout }
  })
}

test "O2N at the start of a label matches NO2 at the end of one" with scenarios {
  report =
    report_of("C2H5NO2", "1:4 C O N O H H, 1:7 C H H H", "1-3 1-5 1-6 1-7 2=3 3=4 7-8 7-9 7-10")
  stdout = report + "job formula C2H5NO2\nmatch: yes\n"
  with_tool(() => {
    write_file("job", "CH3CH2NO2\n")
    expect run_command("--job job", input: "O2NCH2CH3\n") == CommandResult { stdout }
  })
}

test "NO2 on an oxygen makes a nitrate" with scenarios {
  stdout = report_of("CH3NO3", "1:1 C H H H, 1:4 O O N O", "1-2 1-3 1-4 1-5 5-7 6=7 7=8")
  with_tool(() => {
    expect run_command("", input: "CH3ONO2\n") == CommandResult { stdout }
  })
}

test "a nitro group has to make one single bond" with scenarios {
  with_tool(() => {
    stderr = "stdin:1:5: NO2 is defined to make 1 bond, but makes 2 here\n"
    expect run_command("", input: "CH2=NO2\n") == CommandResult { exit_code: 3, stderr }
  })
}

test "a lone NO2 or a nitrite is reported, in a drawing or a job" with scenarios {
  with_tool(() => expect_reported(each("NO2\n", "O2N\n", "HNO2\n", "NaNO2\n")))
}

test "the files that nitro used to need still work, and change nothing" with scenarios {
  with_tool(() => {
    write_file("valences", "N 3 5\n")
    write_file("groups", "NO2, O2N:\n      O\n      ||\n    *-N=O\n")
    input = each("CH3-NO2", "O2NCH2CH2ONO2", "H-NO2")
    result = run_command("", input: input)
    expect result.exit_code == 0
    expect run_command("--valences valences --abbreviations groups", input: input) == result
  })
}

test "a Z-matrix with a constraint is reported, and isn't read as boron" with scenarios {
  job =
    "#p HF/6-31G opt=modredundant\n\nwater\n\n0 1\nO\nH 1 0.96\nH 1 0.96 2 104.5\n\nB 1 2 1.10\n"
  stderr = "job:6:1: this starts a Z-matrix, which isn't read, so give the job as coordinates\n"
  with_tool(() => {
    write_file("job", job)
    expect run_command("--job job", input: "H2O\n") == CommandResult { exit_code: 3, stderr }
  })
}

test "a block doesn't hide the job's coordinates, even if it's the command's own report"
    with scenarios {
  sulfane = "S 0 0 0\nH 1.34 0 0\nH -0.05 1.34 0\n"
  problem = "this atom is outside the structure block, so keep just the block or the coordinates"
  with_tool(() => {
    write_file("job", "structure\nH2O\nend\n{sulfane}")
    expect run_command("--job job", input: "H2O\n")
      == CommandResult { exit_code: 3, stderr: "job:4:1: {problem}\n" }

    write_file("job", sulfane)
    write_file("job", sulfane + run_command("--job job", input: "H2O\n").stdout)
    expect run_command("--job job", input: "H2O\n")
      == CommandResult { exit_code: 3, stderr: "job:1:1: {problem}\n" }
  })
}
