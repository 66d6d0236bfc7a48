# Notes

## Open questions
- **What does a job file look like?** The spec doesn't say. Here its structure is an atom-and-bond
  list or a second drawing. No chemistry package's own input format is read.
- **Is the free end of a stroke a carbon, or an uncertain endpoint?** Here it's a carbon only if the
  stroke starts at an unlabeled corner and nothing lies near its end, as in `/\OH`. The dash in
  `CH3-O-` could mean a carbon, a hydrogen, a charge or a lost label, so it's reported.
- **Are the two ways to place a benzene ring's double bonds the same kinds of bond?** Here they
  aren't, so the two drawings of ortho-xylene don't match.

## Rules that must always hold
1. I'm told "match" only if both have the same atoms, joined by the same kinds of bond.
2. Rotating or rearranging my drawing never changes its formula or its match.
3. A stroke with an uncertain endpoint is reported, and I get no formula or match from a guess.
4. Each atom gets just the hydrogens that bring it up to a normal number of bonds, and nothing that
   I drew is changed.
5. Every overloaded atom is flagged, and no other.
6. The formula counts every atom in the list, once.
