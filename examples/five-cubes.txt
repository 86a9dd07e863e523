// Five loose cubes in a sealed hollow. They can reach 27 * 26 * 25 * 24 * 23 positions.
ZZZZZ
ZZZZZ
ZZZZZ
ZZZZZ
ZZZZZ

ZZZZZ
ZABCZ
ZDE.Z
Z...Z
ZZZZZ

ZZZZZ
Z...Z
Z...Z
Z...Z
ZZZZZ

ZZZZZ
Z...Z
Z...Z
Z...Z
ZZZZZ

ZZZZZ
ZZZZZ
ZZZZZ
ZZZZZ
ZZZZZ
