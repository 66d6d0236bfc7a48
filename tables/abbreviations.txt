# Names, a colon, and a drawing in which each * marks a bond to the rest of the molecule.
Me: *-CH3
Et, C2H5, H5C2: *-CH2-CH3
iPr:
        CH3
        |
      *-CH-CH3
tBu:
        CH3
        |
      *-C-CH3
        |
        CH3
Ph, C6H5, H5C6:
        *
        |
       / \\
      ||  |
       \ //
Bn: *-CH2-Ph
CO:
        O
        ||
      *-C-*
SO:
        O
        ||
      *-S-*
SO2:
        O
        ||
      *-S-*
        ||
        O
CHOH:
        OH
        |
      *-CH-*
Ac: *-CO-CH3
CHO, OHC: *-CH=O
COOH, CO2H, HOOC, HO2C: *-CO-OH
CN: *-C#N
SO3H, HO3S: *-SO2-OH
NO2, O2N:
        O
        ||
      *-N=O

# With this, H3CO is never taken for three hydrogens on a CO, even in a label that isn't sound.
H3CO: *-O-CH3
