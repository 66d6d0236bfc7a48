# Notes

## Open questions
- **Should a block hide a list or a drawing outside it?** Only coordinates and Z-matrices are
  reported there. So a job that's just a wrong drawing matches once the command's report is
  appended.

## Rules that must always hold
1. I'm told "match" only if both have the same atoms, joined by the same kinds of bond.
   Coordinates have any kinds that give every atom a normal number of bonds.
2. Rotating or rearranging my drawing never changes its formula or its match.
3. A stroke with an uncertain endpoint is reported, and I get no formula or match from a guess.
4. Each atom gets just the hydrogens that bring it up to a normal number of bonds, and nothing that
   I drew is changed.
5. Every overloaded atom is flagged, and no other. A nitro group is sound.
6. The formula counts every atom in the list, once.
7. A sound straight chain gives the same molecule whether I type it as one label or with dashes
   between its groups, or else it's reported. The one exception is where its letters also spell
   another sound molecule, as in `CH3SOCH3`.
8. If `--lines` leaves out part of my drawing that a stroke joins to the rest, I get no formula.
9. A sound straight chain is never called overloaded, with or without its dashes.
10. Coordinates match only if every atom in them pairs off with one of mine, with the same element
    and joins.
11. An uncertain distance is reported, and I get no verdict from a guess.
12. Reordering the coordinate lines never changes whether they match.
13. A nitro group gives the same formula and match, whether I type `NO2` or `O2N` or draw it out.
14. A circle inside a ring never becomes an atom.
15. A list or drawing in my job never earns a match for coordinates beside it.

## Other rules
- A stroke's free end is a carbon only if the stroke starts at an unlabeled corner and nothing lies
  near its end, as in `/\OH`. The dash in `CH3-O-` is reported.
- The two ways to place a ring's double bonds are different bonds, so the two drawings of
  ortho-xylene don't match each other. Both match its coordinates.
- A formula is in Hill order: C, H and then the rest by alphabet, or all by alphabet if there's no
  C.
- A drawing is one molecule. A piece that no stroke joins to the rest is reported.
- Strokes make a corner if their tips touch, as in `\/`, or if they point at one blank, as in `\ /`.
  A corner of the first kind doesn't reach across a blank: a stroke that stops there is reported,
  and a second such corner beyond it is another carbon.
- Diagonals that touch or cross make a corner there, so one bond never passes behind another.
- A stroke that lands on the side of a level or upright one is reported. So are two that meet in a
  straight line, as in `-=`, two between the same atoms, and strands of unequal length.
- `=` and `#` only run level.
- A stroke that ends at a ring's corner isn't an O's own, even if it isn't one of the ring's sides,
  as with a substituent or a fused ring. So an O inside that corner is still a circle.
- An O is on a ring's outline if the ring doesn't close without it, as in `/O\`, or if just two
  sides reach it and a single one points straight at it, as at a dent.
- A label that shows too few hydrogens, such as the `CH` in `CH3-CH-CH3`, is filled, with a note,
  unless it has several centers, or an abbreviation such as `CN` or `MeO`.
- A label with several centers, such as `CH2CH2OH`, is a straight chain of single bonds, and takes
  each stroke at the atom that it touches. If that leaves an atom short of a bond, it's reported.
- A label is sound with dashes if each of its groups then makes just a normal number of bonds, with
  no hydrogens filled in. So `CH3H2COH` is reported, and `CH3HCOH` is flagged.
- An element that can make one bond or more, as after `Hg 1 2` in a valences file, is never a center
  of a label. If it could be a link of the chain, as in `CH3HgCl`, the label is reported.
- A count is one digit.
- A backward name only counts at the start of a label. That's one which spells its group's atoms but
  can't be joined by the first, such as `HOOC`, or a supplied `MeO`, `NC` or `CH3CO`.
- Whether a label is another molecule without its backward name goes by the whole drawing, so
  `OHCH2CO-H` is read and `OHCH2CO-CH3` is reported. That holds even if the name is the whole label,
  as a supplied `CH3SO` for `CH3-S-O-*` would be. Only a drawing's first such label is reported.
- An abbreviation in capitals can give way to a shorter one, as a supplied `CONH` does to `CO` in
  `CH3CONH2`. So can one with several capitals, so `COCl2` is phosgene even if `COCl` is supplied.
  A name such as `Me` or `Boc` never gives way.
- `CHOH` is never read as `CHO` and an `H`, so `CH2CHOH` is reported. The same goes for any supplied
  name that's a one-bond group and an `H`.
- A reading isn't sound if it would leave a stroke between two of the label's atoms.
- A label may be sound with its backward name only because a wide stroke rules out its other
  reading, as with a `||` over the `2S` of `OHCH2S-CH3`. That stroke is reported too.
- If a label is unsound whichever letter a wide stroke means, and the longest names put all those
  letters in one group, it's flagged as usual.
- An abbreviation has to make just as many bonds as its definition does, all from one atom. It can
  use those defined before it, and can't have the name of an element in the table.
- A stroke at a one-bond group in capitals inside a longer label, as in `OCN-`, is reported, unless
  the label is sound with those capitals as elements. As in `Cl-PhCl`, where there's no center, the
  message says how many bonds the group makes.
- A written count of 1 is a count, so a stroke at the `Ph1` of a longer label goes to its center.
- A nitro group's N is known by its own bonds: a double one to each of two O atoms, and a single
  one. If one of those O atoms has a further bond, only the O is flagged.
- A nitro group's N is never flagged, whatever a valences file says. Otherwise the file applies to
  the group as to any atoms, so `N 3 6` would give it a hydrogen.
- A label that would join the standard `NO2` or `O2N` to its own H, Li, Na or K is reported, in
  either order. A supplied `NO2` has no such limit, and leaves the standard `O2N` as it is.
- A nitro group that's drawn out can have its N in a longer label, as in `H3CN`, if both double
  bonds touch that letter.
- Hydrogen always makes one bond, and a valences file can't change that.
- In a list, a valences file or a radii file, `#` starts a comment. In an abbreviations file, it
  only does so at the start of a line.
- An atom in a job's list may have any word for a name. Its element needn't be in the table, and is
  then never flagged.
- Quoting is left out only if every line of the drawing has the same marks, followed by a space.
- Outside the lines that `--lines` chooses, a word includes its apostrophes and accented letters, so
  `I'm` isn't iodine. Punctuation doesn't count there, nor do strokes that only link two words of
  prose, as in `well-known`, `and/or` or `yes - no`. Any other stroke does, as in `--lines`.
- Words made of known names, such as `I` and `OK`, count as labels beside those lines, since a real
  iodine could otherwise be cut off.
- Tabs stop every eight columns. In every file, no-break spaces, long dashes and subscript digits
  count as plain ones. A reported column counts the characters of the line as it is in the file.
- Problems are reported in stages: labels, then circles and uneven strokes, then endpoints, then the
  whole. Mending one stage's may bring up the next one's. A cut by `--lines` comes before them all.
- A blank line, or one with only a comment, ends a run of coordinate lines.
- Beside the run, a symbol and three words that each start as a number does are reported too, as in
  `H 0,96 0 0` or `H 9.6D-1 0 0`.
- So is a line there that begins with the whole symbol of an element that has a radius, standard or
  supplied. A symbol is whole if no letter follows it and its digits. So a title such as `N2`,
  `I'm done` or `K-points` is reported, unless it follows a count of atoms, and `Köln` isn't.
- If a job has a `structure` block, the count of atoms is the block's first line. A title that's
  just `structure` is a title if no `end` line follows.
- An atom or a Z-matrix outside a block is reported ahead of any problem with the list or the
  drawing inside it.
- A Z-matrix's symbols are spelled as in a coordinate line, need no radius, and are compared in
  either case. It's reported ahead of a broken `structure` block. Lines that can be read as a whole
  drawing are never a Z-matrix.
- A number that's halfway between two millionths is rounded away from zero. A coordinate of 1e30
  ångströms or more is reported.
- A radii file spells an element as a valences file does, and lists it once. A radius is above zero
  and under 1e12 ångströms.
- Problems with coordinates come in stages too: lines, then radii, then distances, then pieces. A
  line is reported for just the first earlier atom whose distance from it is in doubt.
- An atom with no neighbors is described as `joined to nothing`.
