#!/bin/sh
# Runs the built program, $PROGRAM, on tens of millions of positions. It needs 4 GB of memory.
set -eu
here=$(dirname "$0")

# Klotski is known to have 25,955 positions if blocks that look alike count as the same. It has two
# sets of four such blocks, so with letters there are 4! * 4! times as many.
"$PROGRAM" --brief "$here/../examples/sealed-klotski.txt" | grep -F 'reach 14,950,080 positions'

# The count is from a separate search in two dimensions. It's below Klotski's usual one, because
# here several blocks can slide in one move. The limit stops the search of the blocks that are left.
"$PROGRAM" --brief --max-positions 20000000 "$here/klotski.txt" | grep -F 'B, comes free on move 59.'
