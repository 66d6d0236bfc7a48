# An element, and each number of bonds that it normally makes.
H 1
Li 1
B 3
C 4
N 3
O 2
F 1
Na 1
Mg 2
Al 3
Si 4
P 3 5
S 2 4 6
Cl 1
K 1
Ge 4
As 3 5
Se 2 4 6
Br 1
Sn 4
I 1
