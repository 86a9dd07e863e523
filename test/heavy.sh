#!/bin/sh
# Runs the built program, $PROGRAM, on tens of millions of positions. It needs 500 MB of memory.
set -eu
top=$(dirname "$0")/..

# Klotski is known to have 25,955 positions if blocks that look alike count as the same. It has two
# sets of four such blocks, so with letters there are 4! * 4! times as many.
"$PROGRAM" --brief "$top/examples/sealed-klotski.txt" | grep -F 'reach 14,950,080 positions'

# The count is from a separate search in two dimensions. It's below Klotski's usual one, because
# here several blocks can slide in one move. The blocks that are left are only counted, so
# they don't use up the limit.
"$PROGRAM" --max-positions 20000000 "$top/slow/klotski.txt" > klotski || [ $? = 1 ]
grep -F 'B, comes free on move 59.' klotski
grep -F 'Searched 560,440,937 positions.' klotski

# Take these checksums again if the report's words change, or the order of a search's work.
cksum < klotski | grep -Fx '2239803407 2154'
for burr in "$top"/slow/burrs/*.txt; do "$PROGRAM" "$burr"; done > burrs
cksum < burrs | grep -Fx '3543679284 585774'

# The proved search confirms what the short cuts say of Klotski, and of the sealed trays.
"$PROGRAM" --verify --max-positions 20000000 "$top/slow/klotski.txt" > verified || [ $? = 1 ]
cmp klotski verified
for tray in sealed-klotski five-cubes; do
  "$PROGRAM" --verify --brief "$top/examples/$tray.txt" | grep -F 'It is locked'
done
