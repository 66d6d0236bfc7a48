#!/bin/sh
# Runs the built program, $PROGRAM, on molecules far larger than anyone would type.
set -eu
. "$(dirname "$0")/helpers.sh"

repeat() { awk -v count="$1" -v text="$2" 'BEGIN { while (count-- > 0) printf "%s", text }'; }

# A long chain takes the most rounds to tell its atoms apart.
{ repeat 3000 'C-'; echo O; } > across
{ echo O; repeat 3000 '|\nC\n'; } > upright
expect_exit 0 "$PROGRAM" across --job upright
expect_line out 'formula C3000H6002O'
expect_line out 'match: yes'

repeat 50000 '/\\' > skeleton
expect_exit 0 "$PROGRAM" skeleton
expect_line out 'formula C100001H200004'

# Each word and stroke beside the chosen line has to be looked at.
{ repeat 20000 'no-go '; echo; cat skeleton; echo; repeat 100000 SO; echo x; } > mail
expect_exit 0 "$PROGRAM" mail --lines 2
expect_line out 'formula C100001H200004'

{ printf H; repeat 100000 CH2; echo H; } > label
expect_exit 0 "$PROGRAM" label
expect_line out 'formula C100000H200002'

# One atom has 90,000 bonds, to hydrogens that are all alike. Looking through its bonds for each one
# would take far too long.
{ printf C; repeat 10000 H9; echo; } > star
expect_exit 4 "$PROGRAM" star --job star
expect_line out 'overloaded: C at 1:1 makes 90,000 bonds, more than 4'
expect_line out 'match: yes'

# Each SO can be read in two ways, and no reading is sound with CH4 at the end. A search that tried
# each combination would never finish.
{ printf H3CNHCH2; repeat 100000 SO; echo CH3; } > choices
expect_exit 0 "$PROGRAM" choices
expect_line out 'formula C3H9NO100000S100000'

{ printf CH3; repeat 100000 SO; echo CH4; } > unsound
expect_exit 4 "$PROGRAM" unsound
expect_line out 'overloaded: C at 1:200004 makes 5 bonds, more than 4'

# This is only sound with dashes, which could go in many places.
{ printf CH3; repeat 100000 SO; echo CH2H2COH; } > dashless
expect_exit 3 "$PROGRAM" dashless
expect_line err 'dashless:1:200004: its label overloads this C, but would be sound with dashes between its groups'

# Each of these is sound with and without its backward name. Comparing the whole of two long chains
# that are the same would take far too long, and so would reading the drawing again for each label.
{ printf H3CO; repeat 100000 CH2; echo H; } > same
expect_exit 0 "$PROGRAM" same
expect_line out 'formula C100001H200004O'

{ repeat 10000 'H3CO  '; echo; repeat 10000 '   |  '; echo; printf '   C'; repeat 9999 '-----C'; echo; } > ethers
expect_exit 0 "$PROGRAM" ethers
expect_line out 'formula C20000H40002O10000'

{ printf OHCH2CO; repeat 100000 CH2; echo H; } > doubtful
expect_exit 3 "$PROGRAM" doubtful
expect_line err "doubtful:1:1: this label is another molecule if OHC isn't a group, so draw it with strokes"

# Nitro groups are found in one pass over the bonds, whether they're typed or drawn out.
{ printf O2N; repeat 50000 CHNO2; echo Cl; } > nitro
expect_exit 0 "$PROGRAM" nitro
expect_line out 'formula C50000H50000ClN50001O100002'

{ repeat 10000 'O=N=O '; echo; repeat 10000 '  |   '; echo; printf '  C'; repeat 9999 '-----C'; echo; } > drawn_out
expect_exit 0 "$PROGRAM" drawn_out
expect_line out 'formula C10000H10002N10000O20000'

# Each of 30,000 fused rings has a circle. Searching the drawing for each one's ring would take far
# too long.
top=$(repeat 100 ' __   '); upper=$(repeat 100 '/ O\\__'); lower=$(repeat 100 '\\__/  ')
{ echo "$top"; for _ in $(seq 300); do printf '%s\\\n%s/\n' "$upper" "$lower"; done; } > circles
expect_exit 3 "$PROGRAM" circles
[ "$(grep -c "circles aren't read" err)" -eq 30000 ]

# The whole of a long label decides whether a stroke at its start is in doubt.
{ printf Cl-Ph; repeat 100000 CHPh; echo CH; } > at_group
expect_exit 3 "$PROGRAM" at_group
grep -q '^at_group:1:3: .* it could end at the abbreviation' err

{ printf '    O\n    ||\nOHCH2C'; repeat 100000 CH2; echo H; } > wide
expect_exit 3 "$PROGRAM" wide
expect_line err "wide:2:5: this stroke's lower endpoint is uncertain: it could end at either of two atoms"

# Each of sixty rings can be paired in two ways, and every atom of Fused has the same surroundings
# as its counterpart in Spiro. A search that went back over the rings would never finish.
cat > groups <<'END'
Cy:
       *
       |
      / \
     |   |
      \ /
Fused:
     C-C-C-----C-C
     |   |\      |
     |   | C-*   |
     |   |/      |
     C-C-C-----C-C
Spiro:
     C-C       C-C
     |  \     /  |
     |   C---C   |
     |  / \ / \  |
     C-C   C   C-C
           |
           *
END
{ printf Me-; repeat 60 'CHCy-'; echo Fused; } > fused
sed 's/Fused/Spiro/' fused > spiro
expect_exit 1 "$PROGRAM" fused --job spiro --abbreviations groups
expect_line out 'match: no, the same atoms are joined differently'

# Compares a drawing with the coordinates in the file job, and checks the exit code.
expect_with_job() { expect_exit "$2" timeout 60 "$PROGRAM" "$1" --job job; }

# A chain with hydrogens only at its ends is the longest that 3,000 atoms can make.
{ repeat 2997 'S-'; echo S; } > sulfane
awk 'BEGIN { for (at = 0; at < 2998; at++) print "S", 2 * at, 0, 0; print "H -1 0 0\nH 5995 0 0" }' > chain
sort chain > job
expect_with_job sulfane 0
expect_line out 'formula H2S2998'

sed '$d' chain > job
expect_with_job sulfane 1
expect_line out 'more in the job: S joined to S, at 2998:1'
expect_line out 'match: no, only the hydrogens differ'

# Each of the four million pairs is too close, but each line is only reported once.
repeat 3000 'C 0 0 0\n' > job
expect_with_job sulfane 3
[ "$(wc -l < err)" -eq 2999 ]
[ ! -s out ]

# What's outside a block is looked at line by line.
{ printf 'structure\nH2O\nend\n'; repeat 200000 'np 4 4 4\nO\n'; echo 'H 1 0.96'; } > job
expect_with_job sulfane 3
grep -q '^job:400003:1: this starts a Z-matrix' err

# A band of 1,500 rungs, with and without a twist. Every atom has the same surroundings in both, and
# refining would take minutes to refute all 3,000 guesses.
rung_row() { printf '%s' "$1"; repeat 747 "$2"; printf '%s\n' "$3"; }
{
  rung_row 'N-----' 'N-' 'N-----N'
  rung_row '|\    ' '| ' '|    /|'
  rung_row '| N---' 'N-' 'N---N |'
  rung_row '| |   ' '  ' '    | |'
  rung_row '| N---' 'N-' 'N---N |'
  rung_row '|/    ' '| ' '|    \|'
  rung_row 'N-----' 'N-' 'N-----N'
} > band
band_job() {
  awk -v twist="$1" 'BEGIN {
    for (rung = 0; rung < 1500; rung++) for (side = -0.72; side < 1; side += 1.44) {
      angle = rung * atan2(0, -1) / 750
      radius = 346 + side * cos(angle * twist)
      printf "N %f %f %f\n", radius * cos(angle), radius * sin(angle), side * sin(angle * twist)
    }
  }' > job
}
band_job 0
expect_with_job band 0
expect_line out 'formula N3000'
band_job 0.5
expect_with_job band 1
expect_line out 'match: no, the same atoms are joined differently'
