# Reviews

## 2027-01-09, at 65f8519

### What was tried
- About 200 common labels, and 90 hand-made drawings of rings, skeletons and branched chains.
- 25,000 sound chains with and without their dashes, and 2,500 with a nitro group typed and drawn
  out. None changed its formula.
- 40,000 random readable drawings, mirrored, transposed and cut with `--lines`. None gave another
  molecule, and every cut was reported.
- 70 jobs in the styles of XYZ, Gaussian, ORCA and others, some damaged, cut short or doubled. The
  command's output as its own job. Supplied tables beside the nitro group.
- 6,000 inputs of noise, with no panic. A mail with a 2 MB attachment, and chains of 2,000 carbons,
  take about a second at most. A job of 98,000 atoms takes 41 s.

### Bugs
**1. Benzene drawn with a circle is read as a saturated ether, with no warning.**

```text
  __
 /O \
 \__/
```
- Right answer: exit 3 and no formula. README.md says that "a circle inside a ring" isn't read, and
  is reported. This is README.md's own hexagon, and the `O` is inside it.
- What it did: `formula C5H10O`, exit 0, with the O as a ring atom. Against a job of `Ph-H` it says
  `match: no, the atoms differ`, so a user would be told to change a job that was right.
- The same happens with the `O` in the ring's other blank, or off center in a wider ring. Phenol,
  with ` /O \__OH` as the middle line, gives `C5H10O2`. A small `o` is reported, as is an `O` in the
  middle of a wider ring.

**2. A double stroke over two groups of a label makes a sound molecule overloaded.**

```text
    O            O
    ||           ||
OHCH2N=O     OHCH2C-CH3
```
- These are two inputs, nitromethanol and hydroxyacetone. Each `||` is over the `2` and the letter
  after it.
- Right answer: exit 3, since the stroke could end at either of two atoms, or else the sound
  molecule (NOTES.md, rules 3 and 5). The first is reported if it starts with `HO` in place of `OH`,
  and is read rightly if its `||` is one column to the right.
- What it did: it listed an aldehyde, with both hydrogens on the last atom, and said `N at 3:6 makes
  7 bonds` or `C at 3:6 makes 6 bonds`. Jobs of `HOCH2NO2` and `HOCH2COCH3` get `match: no`.

### For the owner to decide
These follow the documents or look deliberate, but could hurt a user.

1. **`--lines` can turn an unknown group into a methyl.** With the lines `  OTs`, `  |` and ` / \`,
   `--lines 2-3` gives `C4H10` and exit 0. So do `Bu`, `R` and a `(CH3)2N` whose N is over the
   stroke, which aren't the "misspelled" labels that README.md warns of. So does `OH` on a line that
   has lost its quoting. Should any word that a stroke points straight at count?
2. **A job can have an extra atom and still match.** Put `Zn x1 0 0` or `Fe,0,0,2` right after
   water's three coordinate lines, and `H2O` gets `match: yes`, since those elements have no radius.
   So does a damaged line such as `H 0,5 0 0`, if a comment line or a blank one comes before it.
   Should every element's symbol count, and should the check look past comments?
3. **`POCl` and `POOH` are read as straight chains.** `Ph2POCl` is listed as P-O-Cl and `Ph2POOH` as
   P-O-O-H, with exit 0. The formula is right, but a chemist means a P=O, so a correct job wouldn't
   match. `CH3SOCl` does get its S=O.
4. **Other nitrites are read as nitro compounds,** as NOTES.md asks about. With `Ag 1` and `Cs 1` in
   a valences file, `AgNO2` and `CsNO2` give exit 0.
5. **A valences file can add a hydrogen to a nitro group.** With `N 3 6`, `CH3NO2` gives `CH4NO2`
   and exit 0. `N 3 5` does no harm.
6. **A Gaussian job whose title is `structure` is refused,** with "this structure has no end line".
   NOTES.md says that such a title is a title, but that only holds after a count of atoms.

## 2027-01-09, at 7f464fc

The code hasn't changed since the review above, so its two bugs are still open.

### What was tried
- 20,000 labels built from known molecules, including those whose double and triple bonds are left
  out, and compared with the same molecules drawn with strokes. About 90 more used supplied names
  that overlap with elements, such as `SiPr`.
- 35,000 skeletons generated on four styles of hexagonal grid, with no room kept between branches,
  and compared with the molecule that each was drawn from. 226 were read as another. I looked at 30
  of the smallest, and each closes a ring at a blank, as README.md warns, or at a label that two
  strokes touch. 90 hand-made drawings gave no new fault.
- 80 jobs with odd encodings, extreme numbers, Z-matrices, basis sets or two structures. Damaged
  tables, wrong options, and mail that's wrapped, quoted with tabs or in quoted-printable.
- Polymers, large rings, ladders, sheets and a dendrimer of thousands of atoms, against shuffled
  lists with and without two bonds swapped, and 5,000 abbreviations. Each took under a second.
  Nothing panicked.

### Bugs
**1. A label that leaves out a double or triple bond can be read as an isomer, with no warning.**

| Input | What a chemist means | What it listed, with exit 0 |
|-|-|-|
| `CH2CHOCH3` | methyl vinyl ether, `CH2=CH-O-CH3` | propanal, `CH3-CH2-CH=O` |
| `CH2CHOCOCH3`, `CH2CHOAc` | vinyl acetate, `CH2=CH-OAc` | `Ac-CH2-CH=O` |
| `OCNCH3` | methyl isocyanate, `O=C=N-CH3` | methyl cyanate, `CH3-O-C#N` |
| `SCNPh` | phenyl isothiocyanate, `S=C=N-Ph` | phenyl thiocyanate, `Ph-S-C#N` |
| `CH3CCNH2` | an aminoalkyne, `CH3-C#C-NH2` | propionitrile, `CH3-CH2-C#N` |

- Right answer: exit 3, or the molecule that's meant. `CH3OCHCH2` and `CH3NCO` are the first and
  third typed from the other end, and are reported. So are `CH2CHOH` and `OCN-CH3`.
- What it did: the formula is right, but the atoms are joined wrongly. `CH2CHOCH3` gets `match: yes`
  against a job of propanal, and `match: no` against its own. So do `OCNCH3` and `CH3CCNH2`, against
  the two molecules in their rows.
- These readings do give each atom a normal number of bonds, as README.md asks. I count them as a
  bug because nobody types those isomers that way, and a wrong job is passed.

**2. A Z-matrix job with a bond constraint is read as one atom of boron.**

```text
#p HF/6-31G opt=modredundant

water

0 1
O
H 1 0.96
H 1 0.96 2 104.5

B 1 2 1.10
```
- The drawing is `H2O`. The job's last line sets the length of the bond between atoms 1 and 2.
- Right answer: exit 3 and no verdict, as without that line. README.md says that Z-matrices aren't
  read, and this job is water.
- What it did: `job formula B` and `match: no, the atoms differ`, with exit 1. It's rare, and the
  formula makes it easy to notice.

### For the owner to decide
These follow the documents or look deliberate, but could hurt a user.

1. **A `structure` block hides the coordinates that the job will really run.** A job with a block of
   `H2O` and coordinates of H2S gives `match: yes` for `H2O`. So does a mismatched job once the
   command's own report has been appended to it. Should a job that has both be reported?
2. **A stroke at the `Ph` of a longer label goes to another atom.** `Cl-PhS-CH3`, meant as
   chlorothioanisole, is listed with the Cl and an added H on the S: `C7H9ClS`, exit 0 and no note.
   `Cl-PhOH` is called overloaded, while `Cl-Ph-OH` is reported.
3. **A name is the same group from either side.** `CN-Ph` usually means the isocyanide, but matches
   a job of `Ph-C#N`. With `NCO: *-N=C=O` supplied, the cyanate `NCO-Ph` is read as the isocyanate.
4. **An ester or acid chloride that's typed backward isn't always reported.** `MeOOCOMe` is read as
   a peroxide and `ClOCOEt` as a hypochlorite, with exit 0. `EtOOCNH2` is listed with a `CN` group,
   and called overloaded.
5. **A mistyped `Cl` becomes a carbon.** `Ph-C1`, with the digit, is toluene, and `Ph-CI`, with a
   capital I, is benzyl iodide. Both have exit 0 and no note.
6. **`--lines` can hide a stroke that's uncertain.** The lines `   OH`, `  |` and ` / \` are
   reported, since the stroke misses the O by a column. With `--lines 2-3` they give `C4H10` and
   exit 0.
