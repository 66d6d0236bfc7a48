# Notes

## Rules that must always hold
1. I'm told "match" only if every atom in the job pairs off with one of mine, with the same element,
   joined by the same kinds of bond. Coordinates have any kinds that give every atom a normal number
   of bonds.
2. Rotating or rearranging my drawing, or reordering a job's coordinate lines, never changes a
   formula or a match.
3. A stroke with an uncertain endpoint is reported, and so is an uncertain distance. I get no
   formula or verdict from a guess.
4. Each atom gets just the hydrogens that bring it up to a normal number of bonds, and nothing that
   I drew is changed.
5. Every overloaded atom is flagged, and no other.
6. The formula counts every atom in the list, once.
7. A sound straight chain is never called overloaded. It gives the same molecule whether I type it
   as one label or with dashes between its groups, or else it's reported. It may only give another
   if its letters also spell that sound molecule, as in `CH3SOCH3`.
8. If `--lines` leaves out part of my drawing that a stroke joins to the rest, I get no formula.
9. A nitro group is sound, and gives the same formula and match whether I type `NO2` or `O2N` or
   draw it out.
10. A circle inside a ring never becomes an atom.
11. A list or drawing in my job never earns a match for coordinates beside it.

## Other rules

### Strokes and rings
- A drawing is one molecule. A piece that no stroke joins to the rest is reported.
- Strokes whose tips touch, as in `\/`, make a corner that doesn't reach across a blank. A stroke
  that stops at that blank is reported, and a second such corner beyond it is another carbon.
- Diagonals that touch or cross make a corner there, so one bond never passes behind another.
- A stroke that lands on the side of a level or upright one is reported. So are two that meet in a
  straight line, as in `-=`, two between the same atoms, and strands of unequal length.
- `=` and `#` only run level.
- The two ways to place a ring's double bonds are different bonds, so the two drawings of
  ortho-xylene don't match each other.
- A stroke that ends at a ring's corner isn't an O's own, even if it's a substituent or a side of
  another ring, so an O inside that corner is still a circle. But an O is on the ring's outline if
  the ring doesn't close without it, as in `/O\`, or if just two sides reach it and a single one
  points straight at it, as at a dent.

### Labels
- A count is one digit. A written 1 is a count too, so a stroke at the `Ph1` of a longer label goes
  to its center.
- A label that shows too few hydrogens, such as the `CH` in `CH3-CH-CH3`, is filled, with a note.
  But a label with several centers, such as `CH2CH2OH`, is a straight chain of single bonds, and
  takes each stroke at the atom that it touches. If that leaves an atom short, it's reported.
- A label is sound with dashes if each of its groups then makes just a normal number of bonds, with
  no hydrogens filled in. So `CH3H2COH` is reported, and `CH3HCOH` is flagged.
- An element that can make one bond or more, as after `Hg 1 2` in a valences file, is never a center
  of a label. If it could be a link of the chain, as in `CH3HgCl`, the label is reported.
- A reading isn't sound if it would leave a stroke between two of the label's atoms. If a label is
  only sound with its backward name because such a stroke rules out its other reading, as with a
  `||` over the `2S` of `OHCH2S-CH3`, the stroke is reported.

### Abbreviations
- An abbreviation has to make just as many bonds as its definition does, all from one atom. It can
  use those defined before it, and can't have the name of an element in the table.
- A backward name spells its group's atoms but can't be joined by the first, as with `HOOC` or a
  supplied `MeO`, `NC` or `CH3CO`. It only counts at the start of a label.
- Whether a label is another molecule without its backward name goes by the whole drawing, so
  `OHCH2CO-H` is read and `OHCH2CO-CH3` is reported. That holds even if the name is the whole label,
  as a supplied `CH3SO` for `CH3-S-O-*` would be. Only a drawing's first such label is reported.
- An abbreviation in capitals can give way to a shorter one, as a supplied `CONH` does to `CO` in
  `CH3CONH2`. So can one with several capitals, so `COCl2` is phosgene even if `COCl` is supplied.
  A name such as `Me` or `Boc` never gives way.
- `CHOH` is never read as `CHO` and an `H`, so `CH2CHOH` is reported. The same goes for any supplied
  name that's a one-bond group and an `H`.
- A stroke at a one-bond group in capitals inside a longer label, as in `OCN-`, is reported, unless
  the label is sound with those capitals as elements.

### Nitro groups
- A nitro group's N is known by its own bonds alone, and is never flagged. So if one of its O atoms
  has a further bond, only the O is flagged. The N can be in a longer label, as in `H3CN`, if both
  double bonds touch that letter. Otherwise a valences file applies to the group as to any atoms, so
  `N 3 6` would give it a hydrogen.
- A nitrite is reported in either order, as `NaNO2` or `O2NNa`. That's only for the standard `NO2`
  and `O2N`, each of which a supplied group of that name replaces.

### Job files
- A title that's just `structure` is only a title after a count of atoms, and then only if no `end`
  line follows. Anywhere else it starts a block. In a block, the count is the block's first line.
- An atom in a list may have any word for a name. Its element needn't be in the table.
- A blank line, or one with only a comment, ends a run of coordinate lines. Beside the run, a symbol
  and three words that each start as a number does are reported, as in `H 0,96 0 0` or
  `H 9.6D-1 0 0`. A symbol there is whole if no letter follows it and its digits, so a title such as
  `N2`, `I'm done` or `K-points` is reported, and `Köln` isn't.
- A Z-matrix's symbols are spelled as in a coordinate line, need no radius, and are compared in
  either case. Lines that can be read as a whole drawing are never a Z-matrix.
- A number that's halfway between two millionths is rounded away from zero. A coordinate of 1e30
  ångströms or more is reported.

### Tables
- Hydrogen always makes one bond, and a valences file can't change that.
- In a list, a valences file or a radii file, `#` starts a comment. In an abbreviations file, it
  only does so at the start of a line.
- A radii file spells an element as a valences file does, and lists it once. A radius is above zero
  and under 1e12 ångströms.

### Mail
- Quoting is left out only if every line of the drawing has the same marks, followed by a space.
- Outside the lines that `--lines` chooses, a word includes its apostrophes and accented letters, so
  `I'm` isn't iodine. Punctuation doesn't count there, nor do strokes that only link two words of
  prose, as in `well-known`, `and/or` or `yes - no`. Any other stroke does, as in `--lines`.
- Tabs stop every eight columns. In every file, no-break spaces, long dashes and subscript digits
  count as plain ones. A reported column counts the characters of the line as it is in the file.

### What's written
- A formula is in Hill order: C, H and then the rest by alphabet, or all by alphabet if there's no
  C.
- A `more in` line describes an atom with no neighbors as `joined to nothing`.
- Problems are reported in stages, so mending one stage's may bring up the next one's.
  - For a drawing, they're a cut by `--lines`, labels, circles and uneven strokes, endpoints, and
    then the whole.
  - For a job, they're a Z-matrix in its structure or beside a broken block, a broken block, an atom
    or a Z-matrix outside the block, and then the structure's own.
  - For coordinates, they're lines, radii, distances and then pieces. A line is reported for just
    the first earlier atom whose distance from it is in doubt.
