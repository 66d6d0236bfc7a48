# An element, and its radius in ångströms.
H 0.31
Li 1.28
B 0.84
C 0.76
N 0.71
O 0.66
F 0.57
Na 1.66
Mg 1.41
Al 1.21
Si 1.11
P 1.07
S 1.05
Cl 1.02
K 2.03
Ge 1.20
As 1.19
Se 1.20
Br 1.20
Sn 1.39
I 1.39
