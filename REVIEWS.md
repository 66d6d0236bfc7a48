# Reviews

## 2027-01-09, at 65f8519

### What was tried
- About 200 common labels, and 90 hand-made drawings of rings, skeletons and branched chains.
- 25,000 sound chains with and without their dashes, and 2,500 with a nitro group typed and drawn
  out. None changed its formula.
- 40,000 random readable drawings, mirrored, transposed and cut with `--lines`. None gave another
  molecule, and every cut was reported.
- 70 jobs in the styles of XYZ, Gaussian, ORCA and others, some damaged, cut short or doubled. The
  command's output as its own job. Supplied tables beside the nitro group.
- 6,000 inputs of noise, with no panic. A mail with a 2 MB attachment, and chains of 2,000 carbons,
  take about a second at most. A job of 98,000 atoms takes 41 s.

### Bugs
**1. Benzene drawn with a circle is read as a saturated ether, with no warning.**

```text
  __
 /O \
 \__/
```
- Right answer: exit 3 and no formula. README.md says that "a circle inside a ring" isn't read, and
  is reported. This is README.md's own hexagon, and the `O` is inside it.
- What it did: `formula C5H10O`, exit 0, with the O as a ring atom. Against a job of `Ph-H` it says
  `match: no, the atoms differ`, so a user would be told to change a job that was right.
- The same happens with the `O` in the ring's other blank, or off center in a wider ring. Phenol,
  with ` /O \__OH` as the middle line, gives `C5H10O2`. A small `o` is reported, as is an `O` in the
  middle of a wider ring.

**2. A double stroke over two groups of a label makes a sound molecule overloaded.**

```text
    O            O
    ||           ||
OHCH2N=O     OHCH2C-CH3
```
- These are two inputs, nitromethanol and hydroxyacetone. Each `||` is over the `2` and the letter
  after it.
- Right answer: exit 3, since the stroke could end at either of two atoms, or else the sound
  molecule (NOTES.md, rules 3 and 5). The first is reported if it starts with `HO` in place of `OH`,
  and is read rightly if its `||` is one column to the right.
- What it did: it listed an aldehyde, with both hydrogens on the last atom, and said `N at 3:6 makes
  7 bonds` or `C at 3:6 makes 6 bonds`. Jobs of `HOCH2NO2` and `HOCH2COCH3` get `match: no`.

### For the owner to decide
These follow the documents or look deliberate, but could hurt a user.

1. **`--lines` can turn an unknown group into a methyl.** With the lines `  OTs`, `  |` and ` / \`,
   `--lines 2-3` gives `C4H10` and exit 0. So do `Bu`, `R` and a `(CH3)2N` whose N is over the
   stroke, which aren't the "misspelled" labels that README.md warns of. So does `OH` on a line that
   has lost its quoting. Should any word that a stroke points straight at count?
2. **A job can have an extra atom and still match.** Put `Zn x1 0 0` or `Fe,0,0,2` right after
   water's three coordinate lines, and `H2O` gets `match: yes`, since those elements have no radius.
   So does a damaged line such as `H 0,5 0 0`, if a comment line or a blank one comes before it.
   Should every element's symbol count, and should the check look past comments?
3. **`POCl` and `POOH` are read as straight chains.** `Ph2POCl` is listed as P-O-Cl and `Ph2POOH` as
   P-O-O-H, with exit 0. The formula is right, but a chemist means a P=O, so a correct job wouldn't
   match. `CH3SOCl` does get its S=O.
4. **Other nitrites are read as nitro compounds,** as NOTES.md asks about. With `Ag 1` and `Cs 1` in
   a valences file, `AgNO2` and `CsNO2` give exit 0.
5. **A valences file can add a hydrogen to a nitro group.** With `N 3 6`, `CH3NO2` gives `CH4NO2`
   and exit 0. `N 3 5` does no harm.
6. **A Gaussian job whose title is `structure` is refused,** with "this structure has no end line".
   NOTES.md says that such a title is a title, but that only holds after a count of atoms.
