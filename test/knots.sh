#!/bin/sh
# A caught lid and a chain have far too many positions to visit, and have to be called locked
# without a count. Each run takes up to a few seconds alone.
. "$(dirname "$0")/helpers.sh"

# Each argument is a layer, with spaces between its rows.
layers() { printf '%s\n\n' "$@" | tr ' ' '\n' > drawing; }

# The arguments are the cluster, the pair that's named, its positions, and the options.
expect_joined() {
  said="Nothing in $1 can come free, and $2 are locked even by themselves." positions=$3
  shift 3
  expect_exit 1 brief "$@"
  expect_line "$said Their positions weren't counted."
  expect_line "Searched $positions positions."
}

# A lid is caught under the lip of its box.
layers \
  'ZZZZZZZZZ ZZZZZZZZZ ZZZZZZZZZ ZZZZZZZZZ ZZZZZZZZZ ZZZZZZZZZ ZZZZZZZZZ ZZZZZZZZZ ZZZZZZZZZ' \
  'ZZZZZZZZZ ZABB.CCCZ Z.......Z ZDD.EE..Z ZD..EE.FZ Z......FZ ZGGGG.FFZ Z.......Z ZZZZZZZZZ' \
  'ZZZZZZZZZ ZYYYYYYYZ ZYYYYYYYZ ZYYYYYYYZ ZYYYYYYYZ ZYYYYYYYZ ZYYYYYYYZ ZYYYYYYYZ ZZZZZZZZZ' \
  'ZZZZZZZZZ ZZZZZZZZZ ZZ.....ZZ ZZ.....ZZ ZZ.....ZZ ZZ.....ZZ ZZ.....ZZ ZZZZZZZZZ ZZZZZZZZZ'
expect_joined A+B+C+D+E+F+G+Y+Z Y+Z 2
expect_drawn_fit "$locked_grade"

# The links of a chain lie flat and on edge by turns.
air=...............................
bars="$air $air ....BBBBBBB.DDDDDDD.FFFFFFF.... $air $air"
ends="$air $air ....B.....B.D.....D.F.....F.... $air $air"
side=AAAAAAA.CCCCCCC.EEEEEEE.GGGGGGG inside=A.....A.C.....C.E.....E.G.....G
layers "$bars" "$ends" "$side $inside A...B.A.C.B.D.C.E.D.F.E.G.F...G $inside $side" "$ends" "$bars"
expect_joined A+B+C+D+E+F+G A+B 45 --verify
