# molecule

This command is for support staff at a computing center, who get mail in which a user has drawn a
molecule with letters and strokes. It tells you whether the user's job file has that same molecule.

It reads the drawing, fills in the hydrogens that were left out, and flags any atom that has too
many bonds. Then it writes the formula and a list of the atoms and bonds. If it's uncertain where a
stroke ends, it shows you the place and gives no answer.

## Checking a mailed drawing against a job
Build the command from the top of this project. The examples all run in the folder tmp.

```sh
stet build
cd tmp
cp main molecule
```

Save the mail and the job as files. This mail has acetic acid on lines 3 to 7.

```sh
cat > mail <<'END'
Is this what my job has?

>      O
>     //
> H3C-C
>      \
>       OH
END
cat > job <<'END'
queue short
structure
  HOOC-Me
end
END
```

Give the drawing's lines with `--lines`, and the job with `--job`. The mail's quoting can stay.

```console
$ ./molecule mail --lines 3-7 --job job
formula C2H4O2
structure
  atom 1 O   # at 3:8
  atom 2 C   # at 5:5
  atom 3 H   # at 5:5
  atom 4 H   # at 5:5
  atom 5 H   # at 5:5
  atom 6 C   # at 5:7
  atom 7 O   # at 7:9
  atom 8 H   # at 7:9
  bond 1 6 double
  bond 2 3 single
  bond 2 4 single
  bond 2 5 single
  bond 2 6 single
  bond 6 7 single
  bond 7 8 single
end
job formula C2H4O2
match: yes
```

The last line is the answer, and after a `no` it says what differs. A match means that both have the
same atoms, joined by the same kinds of bond. It says nothing about shape, so cis and trans forms
match. Each atom that was drawn is listed with its line and column in the mail, so you can see how
it was read. That's worth a look, since [some mistakes aren't reported](#limits).

Without a file, the command reads the drawing from standard input, and without `--job` it only
describes it. A problem is reported by its line and column.

```console
$ echo 'CH3-O-' | ./molecule
stdin:1:6: this stroke's right endpoint is uncertain: it ends at no atom
```

These are the options and the exit codes.

    molecule [DRAWING] [--job FILE] [--lines FIRST-LAST] [--abbreviations FILE] [--valences FILE]
             [--radii FILE]

| Exit code | Meaning |
|-|-|
| 0 | The drawing was read, and matches the job if there is one. |
| 1 | The drawing doesn't match the job. |
| 2 | An option is wrong, or a file couldn't be opened or the output written. |
| 3 | Something in a file is uncertain or wrong. It's reported by line and column, with no formula. |
| 4 | As for 0, but an atom is overloaded. |

## Job files
A job can give its structure as a drawing, as an atom-and-bond list like the one above, or as
coordinates. The structure is the part between a `structure` line and an `end` line, or the whole
file if it has no such block. So the command's output is a job file too. Lists and coordinates get
no implied hydrogens, so a job that has lost a hydrogen doesn't match.

An XYZ, Gaussian or ORCA job is read by its coordinate lines. **Charge, spin, Z-matrices and units
other than ångströms aren't read.** After a mismatch, the `more in` lines show where to look.

```console
$ printf '! B3LYP def2-SVP Opt\n* xyz 0 1\nO 0 0 0\nH 0.96 0 0\n*\n' > job
$ echo H2O | ./molecule --job job | tail -5
job formula HO
note on the job: kinds of bond are taken from the valences
more in the drawing: O joined to H H, at 1:3
more in the job: O joined to H, at 3:1
match: no, only the hydrogens differ
```

## Drawings
A drawing is made of labels and the strokes that join them. A label is an element, an
[abbreviation](tables/abbreviations.txt), or a group such as `CH3`, `H2N`, `NMe2` or `CH2CH2OH`.

| Bond | Strokes, of any length |
|-|-|
| single | `-` `_` `\|` `/` `\` |
| double | `=` `\|\|` `//` `\\` |
| triple | `#` `≡` `\|\|\|` `///` `\\\` |

- A stroke joins the label that it points at or touches. A level one may leave a space: `C - O`.
- An unlabeled corner is a carbon. So is the free end of a line that comes from a corner, if
  nothing is near it. These are ethanol, cyclohexane and phenol:

  ```text
            __       //\__OH
  /\OH     /  \     |  ||
           \__/      \\/
  ```
- Free ends that point at one blank make a corner there, as in `\ /`. **That can close a ring**,
  with no warning. The first here is cyclopentane, and not a bent hexane. The second is two rings:

  ```text
   / \      / \ / \
  |        |       |
   \ /      \ / \ /
  ```
- Parentheses, charges and a circle inside a ring aren't read, and are reported. An `O` is a circle
  if it lies inside a ring and has no stroke of its own, even if the ring's sides touch it.

## Your own abbreviations, valences and radii
You can add to the standard tables in [tables/](tables/) with files of your own, whose entries
replace those of the same name. A valences file gives the numbers of bonds that an element normally
makes. In an abbreviation's drawing, each `*` marks a bond to the rest of the molecule. A radii file
has lines such as `Hg 1.32`, in ångströms.

```sh
echo 'Te 2 4 6' > valences
cat > groups <<'END'
Vi, Vinyl: *-CH=CH2
Tfa:
      O
      ||
    *-C-CF3
END
```

```console
$ echo 'Vi-Te-Tfa' | ./molecule --valences valences --abbreviations groups | grep formula
formula C4H3F3OTe
```

## Limits
These mistakes aren't reported, so the answer may not be about the molecule that was meant.

**In labels**
- A label that leaves out a double or triple bond can be read as an isomer. `CH2CHOCH3` is read as
  propanal, `OCNCH3` as methyl cyanate, and `Ph2POCl` as a chain of P, O and Cl. Draw those bonds.
- A name is one group wherever it stands. `CN-Ph` is the nitrile, and not the isocyanide. The `Ph`
  of `ClPhOH` is a phenyl with one bond, and not a ring between the Cl and the OH, so the O is
  flagged.
- `Ph-C1` and `Ph-CI`, which are typos for `Ph-Cl`, are read with a carbon.
- An ester that's typed backward can be read as an isomer, as `MeOOCOMe` is.

**With `--lines`**
- `--lines` can cut off any unknown label unnoticed, such as `OTs` or a misspelled one. The stroke
  that led to it may then end in a carbon.
- `--lines` can hide a stroke that misses its label by a column.

**In jobs**
- A damaged atom's line is passed over if a blank or a comment parts it from the coordinates. So is
  one such as `Zn x1 0 0`, whose element has no radius. The job can then match.
- A list or a drawing outside a `structure` block is passed over. So a job that's just a wrong
  drawing matches once the command's report is appended.

Very large molecules are slow to compare. For two chains, the time grows with the square of their
length, and is under two seconds for 2,000 carbons and about ten for 5,000. Chains, rings and sheets
of 3,000 atoms in coordinates take about a second at most.

## What's proved and what's tested
What's proved holds for every input, and what's only tested holds for the inputs that were tried.
In short, the hydrogens, the flags and the formula are proved right, no match is missed, and each
match is checked before it's printed. The proofs start from what was read, which is the atoms, bonds
and coordinates, and the tables.

**That the files are read rightly is only tested,** apart from what's under Labels below. So a
misread drawing, or an atom's line that's passed over in a job, can still give a wrong formula or a
wrong match. That a run finishes, and doesn't panic, is only tested too.

**Hydrogens and overloaded atoms**
- Each atom gets the fewest hydrogens that bring it to a normal number of bonds, or none if it's
  already past them all. Nothing else is added, and nothing that was drawn is changed. That a job's
  drawing is filled in too is only tested.
- An atom is flagged just when it makes more bonds than the table allows its element, unless it's
  the N of a nitro group. An element that isn't in the table is never flagged. Filling in hydrogens
  never changes whether a drawn atom is flagged.

**Matches**
- A drawing matches a list or another drawing just when their atoms pair off one to one, with the
  same elements and the same kinds of bond. The order of the atoms makes no difference, and both get
  the same formula.
- A drawing matches coordinates just when their atoms pair off one to one, with the same elements
  and joins, and the drawing has no overloaded atom.
- For both rules, it's proved that no match is missed. That a match is real is checked on every
  call: the command would panic rather than print a false `match: yes`.
- The reason that's given for a mismatch is only tested. So is what the `more in` lines say.

**Coordinates**
- The job has just the atoms that were read, and two are joined just when their distance says so,
  even right at a limit.
- The job is refused if an atom has no radius, or if a distance is uncertain or too short. Once its
  atoms are read, nothing else can refuse it but the check for several pieces.
- The order of the atoms changes neither whether a distance is refused, nor whether they pair off
  with a drawing's.
- A job is never read as a list or a drawing if any of its lines gives the coordinates of an element
  with a radius. Which lines do is only tested, as is reporting a Z-matrix.
- Finding the coordinate lines, rounding their numbers, the check for several pieces, and the places
  and words of each problem are only tested.

**What's written**
- The formula has each element once, in Hill order, with the number of its atoms.
- The list has one line for each atom and one for each bond, and no others.
- There's one `overloaded` line for each overloaded atom, with its place and its number of bonds,
  and none for any other. The same goes for the job's atoms.
- Apart from its help, standard output gets just one report, on the drawing with its hydrogens
  filled in. The report's notes on labels that show too few hydrogens are only tested.
- After a report, the exit code says "mismatch" just when the job differs. Otherwise it says
  "overloaded" just when the drawing has an overloaded atom. That those codes are 1 and 4 is only
  tested. If the report can't be printed, the code is 2.
- A drawing or a job that's refused gets no formula and no verdict. That an uncertain stroke or any
  other problem gets it refused is only tested, apart from distances and missing radii.

**Labels**
- A label that's accepted is split into known elements, abbreviations and counts, with no character
  left over. It adds just the atoms that those stand for.
- If a split is taken as sound, each element and abbreviation in it makes a number of bonds that the
  tables allow, counting the strokes that were found at the label. An N with double strokes to two
  oxygens may make five.
- **Which split is chosen is only tested,** though it can change the formula. So is how the label's
  atoms are then joined, and which labels are reported, such as those that may be nitrites.

**The rest is only tested.** That includes choosing a drawing's lines, finding its labels and
strokes, deciding what each stroke joins or that it's uncertain, and reading job files and tables.
So it's only tested that turning a drawing gives the same molecule. Here is what the tests do.
- They draw generated molecules in all eight orientations, with rings, corners, labels such as
  `CH2OH` and `H3C`, abbreviations and overloaded atoms.
- They take a label or a piece of a stroke out of such drawings, and check that no other molecule is
  read.
- They cut generated drawings with `--lines` in every way, and put prose right beside them.
- They draw skeletons that double back on themselves, and check for a carbon at each turn of the
  ink.
- They put an `O` in every blank in and around rings of many shapes, and in generated fused rings.
- They put supplied names such as `MeO` and `COCl` inside longer labels.
- They aim strokes at the letters of generated labels from every side, and compare the reading with
  a trial of every way to split the label, or to put dashes in it.
- They lay double and triple strokes over every stretch of many labels, and check that no letter
  under them would give another sound molecule.
- They compare generated chains with and without their dashes, and the search with one that tries
  every pairing.
- They compare chains whose nitro group is typed as `NO2`, typed as `O2N` and drawn out.
- They write generated molecules as coordinates, turned and shuffled, and with an atom lost, changed
  or moved.

`stet prove` checks the proofs, and `stet test --scripts` runs the tests. A module's tests are
beside it in src/, those of the whole command are in src/main.tests and src/command/, and the
scripts in test/ run the built program.

## Fine points
You'll mostly need these when something is reported, or isn't read as you expected.
[NOTES.md](NOTES.md) has the rules that are finer still.

### Choosing lines
`--lines` is refused if it cuts through a drawing, so that a stroke on one side points at, touches
or makes a corner with a stroke or a label on the other. Outside the chosen lines, words that aren't
made of known names don't count, nor do lines that are quoted differently. So prose can lie right
beside a drawing, unless a stroke reaches a word such as `I` or `OK`, or a dash that doesn't link
two words.

### Lines outside a job's block
If the block holds a list or a drawing, the first line outside it that has the coordinates of an
element with a radius, or starts a Z-matrix, is reported. Other lines are passed over, such as
`np 4 4 4`. So is everything outside a block that holds coordinates.

### Finding a job's coordinates
- A coordinate line is a symbol and three numbers. The symbol is one or two letters in either case,
  perhaps followed by digits, as in `CL2`. A number may have a sign, a point and an exponent, and
  counts to the nearest millionth. `#` starts a comment.
- Other lines are passed over. If the first is just a whole number, it has to be the count of atoms,
  and the second is a title. A second run of coordinate lines is reported. So is a line right beside
  the run that begins with a symbol and a number, ends with three numbers, or begins with the whole
  symbol of an element that has a radius. `H x1 0 0`, `H,0,0,1` and `cl2(Iso=37)` begin with one,
  and `H2O` and `Cluster` don't. The title after a count is always passed over.
- A Z-matrix is reported at its first line, whatever else the job has, unless it's outside a
  `structure` block, where the rule above applies. One starts at a line that's just a symbol, if the
  next has three words: a symbol, then `1` or that first symbol, then any word.

### Matching coordinates
- Two atoms are joined at up to 0.30 beyond the sum of their [radii](tables/radii.txt), and apart
  from 0.45 beyond it. A distance in between, or under half the sum, is reported. So are an element
  with no radius, and a job in several pieces.
- Coordinates show no kinds of bond. They match just when the atoms, hydrogens included, pair off
  with the same elements and joins, and the drawing has no overloaded atom. So both drawings of
  ortho-xylene match its coordinates. For `overloaded in the job`, each join counts as one bond.
- After a mismatch, each atom other than H is described by its neighbors. A `more in` line gives a
  description that's commoner on one side, and the places of all the atoms there that it fits.

### How a label is split
A label is *sound* if, counting its strokes, each atom makes a normal number of bonds and each
abbreviation makes those that it's defined with. A *center* is an atom or an abbreviation that
normally makes more than one bond, and the label's other parts hang from it.

- Capitals that spell an abbreviation can also be just those elements, and a label is read in a way
  that's sound. So `H3CNHCH3` is dimethylamine, and has no `CN` group.
- If several readings are sound, the longest name wins, from the left. So `CH3SOCH3` is the
  sulfoxide, and `CH3-S-O-CH3` needs its dashes.
- If none is, the longest names are taken, and the label is filled, flagged or reported.

### Abbreviations inside a label
- An abbreviation that's spelled only in capitals and digits, such as `CN` or `H3CO`, has two limits
  inside a longer label. It takes no count, so `CH2CN2` is reported. And the label gets no hydrogens
  beyond those that it shows, so `H3COC-CH3` is reported as short of a bond. A name of your own with
  several capitals, such as `MeO` or `COCl`, has the same limits. Names such as `Me` and `Ph` have
  neither.
- Two kinds of reading are never taken. An abbreviation with those limits only hangs from the atom
  after it if it starts the label, as in `CNCH2CN`. And `SO` and `SO2` have no hydrogen of the same
  label on their sulfur. So `Me2CHOCOCH3` is the ester, and `CH3SOH` is `CH3-S-OH`. If no sound
  reading is left, and the longest names give one of these, the label is reported, as `PhCNO` and
  `CH3SO2H` are.

### Strokes at a label
- A stroke at a one-bond abbreviation in a longer label goes to the atom that it hangs from, as in
  `CH3-NPh-CH3`. Unless the abbreviation has a count, the label then has to be sound as typed, with
  nothing filled in or overloaded, or the stroke is reported. So `Cl-PhS-CH3`, `O2N-PhOH` and
  `CH3-CPh-CH3` are reported, and `NMe3-CH3` is flagged.
- A stroke that lies over two groups of a label is reported, such as a `||` over the `2C` of
  `HOCH2C-CH3`. So it is in `OHCH2C-CH3`, where they're only two groups if `OHC` isn't one.

### Labels that are typed backward
- A label that starts with a backward name, such as `OHC`, `HOOC` or one of your own, is reported if
  it's also sound without that name, and is then another molecule. So `OHCH2COOH` and `OHCOCH3` need
  dashes. `H3COCH3` is the same both ways, and `OHCH2CH2OH` is only sound one way, so they don't.
- A chain that's typed backward, such as `H3CH2CO-CH3`, isn't read. A label with no sound reading is
  reported, and never flagged, if it would be sound with dashes between its groups, as `CH3H2COH`
  would. So is a label with several centers, where an abbreviation counts as one, if an atom has
  hydrogens typed on both sides and would be overloaded. `CH3CH3COCH3` is flagged.

### Nitro groups and nitrites
- `NO2` and `O2N` are the nitro group, which is an N with a double bond to each of two O atoms, and
  one single bond to the rest. It's sound, and isn't flagged, whether it's typed, drawn out or in a
  job's list.
- `HNO2` and `NaNO2` usually mean nitrites, so a label that would join the group to its own H, Li,
  Na or K is reported. `H-NO2` is read. Only those four make a nitrite, so if a valences file adds
  `Ag 1`, `AgNO2` is read with a nitro group.
