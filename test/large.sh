#!/bin/sh
# Runs the built program, $PROGRAM, on molecules far larger than anyone would type.
set -eu

repeat() { awk -v count="$1" -v text="$2" 'BEGIN { while (count-- > 0) printf "%s", text }'; }

expect_line() {
  grep -qxF -- "$1" out || { echo "expected '$1', but got: $(head -1 out) ... $(tail -1 out)"; exit 1; }
}

# A long chain takes the most rounds to tell its atoms apart.
{ repeat 3000 'C-'; echo O; } > across
{ echo O; repeat 3000 '|\nC\n'; } > upright
"$PROGRAM" across --job upright > out
expect_line 'formula C3000H6002O'
expect_line 'match: yes'

repeat 50000 '/\\' > skeleton
"$PROGRAM" skeleton > out
expect_line 'formula C100001H200004'

# Each word and stroke beside the chosen line has to be looked at.
{ repeat 20000 'no-go '; echo; cat skeleton; echo; repeat 100000 SO; echo x; } > mail
"$PROGRAM" mail --lines 2 > out
expect_line 'formula C100001H200004'

{ printf H; repeat 100000 CH2; echo H; } > label
"$PROGRAM" label > out
expect_line 'formula C100000H200002'

# One atom has 90,000 bonds, to hydrogens that are all alike. Looking through its bonds for each one
# would take far too long.
{ printf C; repeat 10000 H9; echo; } > star
code=0
"$PROGRAM" star --job star > out || code=$?
[ "$code" = 4 ]
expect_line 'overloaded: C at 1:1 makes 90,000 bonds, more than 4'
expect_line 'match: yes'

# Each SO can be read in two ways, and no reading is sound with CH4 at the end. A search that tried
# each combination would never finish.
{ printf H3CNHCH2; repeat 100000 SO; echo CH3; } > choices
"$PROGRAM" choices > out
expect_line 'formula C3H9NO100000S100000'

{ printf CH3; repeat 100000 SO; echo CH4; } > unsound
code=0
"$PROGRAM" unsound > out || code=$?
[ "$code" = 4 ]
expect_line 'overloaded: C at 1:200004 makes 5 bonds, more than 4'

# This is only sound with dashes, which could go in many places.
{ printf CH3; repeat 100000 SO; echo CH2H2COH; } > dashless
code=0
"$PROGRAM" dashless 2> out || code=$?
[ "$code" = 3 ]
expect_line 'dashless:1:200004: its label overloads this C, but would be sound with dashes between its groups'

# Each of these is sound with and without its backward name. Comparing the whole of two long chains
# that are the same would take far too long, and so would reading the drawing again for each label.
{ printf H3CO; repeat 100000 CH2; echo H; } > same
"$PROGRAM" same > out
expect_line 'formula C100001H200004O'

{ repeat 10000 'H3CO  '; echo; repeat 10000 '   |  '; echo; printf '   C'; repeat 9999 '-----C'; echo; } > ethers
"$PROGRAM" ethers > out
expect_line 'formula C20000H40002O10000'

{ printf OHCH2CO; repeat 100000 CH2; echo H; } > doubtful
code=0
"$PROGRAM" doubtful 2> out || code=$?
[ "$code" = 3 ]
expect_line "doubtful:1:1: this label is another molecule if OHC isn't a group, so draw it with strokes"

# Each of sixty rings can be paired in two ways, and every atom of Fused has the same surroundings
# as its counterpart in Spiro. A search that went back over the rings would never finish.
cat > groups <<'END'
Cy:
       *
       |
      / \
     |   |
      \ /
Fused:
     C-C-C-----C-C
     |   |\      |
     |   | C-*   |
     |   |/      |
     C-C-C-----C-C
Spiro:
     C-C       C-C
     |  \     /  |
     |   C---C   |
     |  / \ / \  |
     C-C   C   C-C
           |
           *
END
{ printf Me-; repeat 60 'CHCy-'; echo Fused; } > fused
sed 's/Fused/Spiro/' fused > spiro
code=0
"$PROGRAM" fused --job spiro --abbreviations groups > out || code=$?
[ "$code" = 1 ]
expect_line 'match: no, the same atoms are joined differently'
