#!/bin/sh
# These designs have far too many positions to visit, and the built program, $PROGRAM, has to answer
# without doing so. Each run takes up to a few seconds alone.
set -eu

# The arguments are the exit code, a line of the report, and the options.
expect_line() {
  expected_code=$1 line=$2
  shift 2
  code=0
  timeout 40 "$PROGRAM" --brief "$@" drawing > out || code=$?
  if [ "$code" != "$expected_code" ] || ! grep -qFx "$line" out; then
    echo "expected '$line', but got exit code $code: $(cat out)"
    exit 1
  fi
}

# The arguments are the front wall, with a slot that only the low block, B, fits, and the rows.
tray() {
  front=$1
  shift
  wall=$(echo "$front" | tr . Z)
  slab=$(for _ in back "$@" front; do echo "$wall"; done)
  blocks=$(printf 'Z%sZ\n' "$@")
  printf '%s\n' "$slab" '' "$wall" "$blocks" "$front" '' \
    "$wall" "$(echo "$blocks" | tr B .)" "$wall" '' "$slab" > drawing
}

# The counts of moves are from a separate search, which treats like blocks as one.
expect_b_free() {
  expect_line 1 "The first piece, B, comes free on move $1. Nothing can come free sooner."
}

locked_fit="Locked against straight slides of one group at a time (twisting isn't searched): 1"
locked_fit="$locked_fit (includes the drawn fit)"

tray ZZ..ZZ ABBC ABBC DEKF LGHM I..J
expect_b_free 21
expect_line 3 "$locked_fit" --fits --max-fits 1
tray ZZZZZ.Z BACDE FGHIJ KLMNO PQRS.
expect_b_free 21
expect_line 3 "$locked_fit" --fits --max-fits 1
tray ZZ..ZZ ABBC ABBC DEKF DGHF I..J
expect_b_free 23
tray ZZ..ZZ ABBC ABBC DEEF KGHL I..J
expect_b_free 25
tray ZZ..ZZ ABBC NBBO DEKF LGHM I..J
expect_b_free 13
tray ZZZZ.Z BACD EFGH IJKL MNO.
expect_b_free 17

# Draws COUNT dice in a box of WIDTH by WIDTH, whose lid, Y, slides forward and lifts off. The last
# argument says which of the box's axes runs along a row, down the rows and up the layers. A capital
# runs the other way.
dice() {
  awk -v width="$1" -v count="$2" -v axes="$3" '
  function cell(x, y, z,  die) {
    if (z == 3) return y < 2 ? "Z" : "."
    if (z == 0 || x == 0 || x > width || y == 0 || y + 1 > width + z) return "Z"
    if (z == 2) return y > width ? "." : "Y"
    die = (width - x) * width + y
    return die > count ? "." : substr("abcdefghijklmnopqrstuvwxyzABCDEFGHIJKLMNOPQRSTUVWX", die, 1)
  }
  function size(k) { return sizes[tolower(substr(axes, k, 1))] }
  function put(k, i,  axis) {
    axis = substr(axes, k, 1)
    at[tolower(axis)] = axis == tolower(axis) ? i : size(k) - 1 - i
  }
  BEGIN {
    sizes["x"] = width + 2; sizes["y"] = width + 3; sizes["z"] = 4
    for (layer = 0; layer < size(3); layer++) {
      for (row = 0; row < size(2); row++) {
        for (column = 0; column < size(1); column++) {
          put(1, column); put(2, row); put(3, layer)
          printf "%s", cell(at["x"], at["y"], at["z"])
        }
        print ""
      }
      print ""
    }
  }' > drawing
}

# The search may end in any way, but has to keep within twice this limit.
expect_kept_to() {
  timeout 40 "$PROGRAM" --brief --max-positions "$1" drawing > out || [ $? = 3 ]
  searched=$(tr -d , < out | sed -n 's/^Searched \([0-9]*\) positions\.$/\1/p')
  [ "$searched" -le $((2 * $1)) ] || { echo "with a limit of $1: $(cat out)"; exit 1; }
}

dice 7 28 xyz
expect_kept_to 1000000

for axes in xyz Xyz xYz xyZ yxz YXz xzy XZy zxy Zyx yzx YzX zYx; do
  for size in '6 24' '7 21' '7 28' '10 50'; do
    dice $size $axes
    expect_line 0 'The first piece, Y, comes free on move 2. Nothing can come free sooner.'
  done
done

for size in '6 24' '7 28'; do
  dice $size xyz
  expect_line 3 'Level 2: 1 (includes the drawn fit)' --fits --max-fits 1
done

# Each argument is a layer, with spaces between its rows.
layers() { printf '%s\n\n' "$@" | tr ' ' '\n' > drawing; }

# The arguments are the cluster, the pair that's named, its positions, and the options.
expect_joined() {
  said="Nothing in $1 can come free, and $2 are locked even by themselves." searched=$3
  shift 3
  expect_line 1 "$said Their positions weren't counted." "$@"
  grep -Fx "Searched $searched positions." out
}

# A lid is caught under the lip of its box.
layers \
  'ZZZZZZZZZ ZZZZZZZZZ ZZZZZZZZZ ZZZZZZZZZ ZZZZZZZZZ ZZZZZZZZZ ZZZZZZZZZ ZZZZZZZZZ ZZZZZZZZZ' \
  'ZZZZZZZZZ ZABB.CCCZ Z.......Z ZDD.EE..Z ZD..EE.FZ Z......FZ ZGGGG.FFZ Z.......Z ZZZZZZZZZ' \
  'ZZZZZZZZZ ZYYYYYYYZ ZYYYYYYYZ ZYYYYYYYZ ZYYYYYYYZ ZYYYYYYYZ ZYYYYYYYZ ZYYYYYYYZ ZZZZZZZZZ' \
  'ZZZZZZZZZ ZZZZZZZZZ ZZ.....ZZ ZZ.....ZZ ZZ.....ZZ ZZ.....ZZ ZZ.....ZZ ZZZZZZZZZ ZZZZZZZZZ'
expect_joined A+B+C+D+E+F+G+Y+Z Y+Z 2
expect_line 3 "$locked_fit" --fits --max-fits 1

# The links of a chain lie flat and on edge by turns.
air=...............................
bars="$air $air ....BBBBBBB.DDDDDDD.FFFFFFF.... $air $air"
ends="$air $air ....B.....B.D.....D.F.....F.... $air $air"
side=AAAAAAA.CCCCCCC.EEEEEEE.GGGGGGG inside=A.....A.C.....C.E.....E.G.....G
layers "$bars" "$ends" "$side $inside A...B.A.C.B.D.C.E.D.F.E.G.F...G $inside $side" "$ends" "$bars"
expect_joined A+B+C+D+E+F+G A+B 45 --verify
