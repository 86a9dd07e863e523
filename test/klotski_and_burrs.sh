#!/bin/sh
# Checks the known counts of Klotski, and whole reports on it and on the 18-piece burrs. That takes
# tens of millions of positions, and 500 MB of memory.
. "$(dirname "$0")/helpers.sh"

# Klotski is known to have 25,955 positions if blocks that look alike count as the same. It has two
# sets of four such blocks, so with letters there are 4! * 4! times as many.
expect_exit 1 "$PROGRAM" --brief "$top/examples/sealed-klotski.txt"
expect_text out 'reach 14,950,080 positions'

# The count is from a separate search in two dimensions. It's below Klotski's usual one, because
# here several blocks can slide in one move. The blocks that are left are only counted, so
# they don't use up the limit.
expect_exit 1 "$PROGRAM" --max-positions 20000000 "$top/slow/klotski.txt"
expect_text out 'B, comes free on move 59.'
expect_text out 'Searched 560,440,937 positions.'
mv out klotski

# Take these checksums again if the report's words change, or the order of a search's work.
cksum < klotski | grep -Fx '2239803407 2154'
for burr in "$top"/slow/burrs/*.txt; do "$PROGRAM" "$burr"; done > burrs
cksum < burrs | grep -Fx '3543679284 585774'

# The proved search confirms what the short cuts say of Klotski, and of the sealed trays.
expect_exit 1 "$PROGRAM" --verify --max-positions 20000000 "$top/slow/klotski.txt"
cmp klotski out
for tray in sealed-klotski five-cubes; do
  expect_exit 1 "$PROGRAM" --verify --brief "$top/examples/$tray.txt"
  expect_text out 'It is locked'
done
