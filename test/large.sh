#!/bin/sh
# These designs have far too many positions to visit, and the built program, $PROGRAM, has to answer
# without doing so. Each run takes up to a few seconds alone.
set -eu

# The arguments are the exit code, a line of the report, and the options.
expect_line() {
  expected_code=$1 line=$2
  shift 2
  code=0
  timeout 40 "$PROGRAM" --brief "$@" drawing > out || code=$?
  if [ "$code" != "$expected_code" ] || ! grep -qFx "$line" out; then
    echo "expected '$line', but got exit code $code: $(cat out)"
    exit 1
  fi
}

# The arguments are the front wall, with a slot that only the low block, B, fits, and the rows.
tray() {
  front=$1
  shift
  wall=$(echo "$front" | tr . Z)
  slab=$(for _ in back "$@" front; do echo "$wall"; done)
  blocks=$(printf 'Z%sZ\n' "$@")
  printf '%s\n' "$slab" '' "$wall" "$blocks" "$front" '' \
    "$wall" "$(echo "$blocks" | tr B .)" "$wall" '' "$slab" > drawing
}

# The counts of moves are from a separate search, which treats like blocks as one.
expect_b_free() {
  expect_line 1 "The first piece, B, comes free on move $1. Nothing can come free sooner."
}

locked_fit="Locked against straight slides of one group at a time (twisting isn't searched): 1"
locked_fit="$locked_fit (includes the drawn fit)"

tray ZZ..ZZ ABBC ABBC DEKF LGHM I..J
expect_b_free 21
expect_line 3 "$locked_fit" --fits --max-fits 1
tray ZZZZZ.Z BACDE FGHIJ KLMNO PQRS.
expect_b_free 21
expect_line 3 "$locked_fit" --fits --max-fits 1
tray ZZ..ZZ ABBC ABBC DEKF DGHF I..J
expect_b_free 23
tray ZZ..ZZ ABBC ABBC DEEF KGHL I..J
expect_b_free 25
tray ZZ..ZZ ABBC NBBO DEKF LGHM I..J
expect_b_free 13
tray ZZZZ.Z BACD EFGH IJKL MNO.
expect_b_free 17

# Draws COUNT dice in a box of WIDTH by WIDTH, whose lid, Y, slides forward and lifts off. The last
# argument says which of the box's axes runs along a row, down the rows and up the layers. A capital
# runs the other way.
dice() {
  awk -v width="$1" -v count="$2" -v axes="$3" '
  function cell(x, y, z,  die) {
    if (z == 3) return y < 2 ? "Z" : "."
    if (z == 0 || x == 0 || x > width || y == 0 || y + 1 > width + z) return "Z"
    if (z == 2) return y > width ? "." : "Y"
    die = (width - x) * width + y
    return die > count ? "." : substr("abcdefghijklmnopqrstuvwxyzABCDEFGHIJKLMNOPQRSTUVWX", die, 1)
  }
  function size(k) { return sizes[tolower(substr(axes, k, 1))] }
  function put(k, i,  axis) {
    axis = substr(axes, k, 1)
    at[tolower(axis)] = axis == tolower(axis) ? i : size(k) - 1 - i
  }
  BEGIN {
    sizes["x"] = width + 2; sizes["y"] = width + 3; sizes["z"] = 4
    for (layer = 0; layer < size(3); layer++) {
      for (row = 0; row < size(2); row++) {
        for (column = 0; column < size(1); column++) {
          put(1, column); put(2, row); put(3, layer)
          printf "%s", cell(at["x"], at["y"], at["z"])
        }
        print ""
      }
      print ""
    }
  }' > drawing
}

# The search may end in any way, but has to keep within twice this limit.
expect_kept_to() {
  timeout 40 "$PROGRAM" --brief --max-positions "$1" drawing > out || [ $? = 3 ]
  searched=$(tr -d , < out | sed -n 's/^Searched \([0-9]*\) positions\.$/\1/p')
  [ "$searched" -le $((2 * $1)) ] || { echo "with a limit of $1: $(cat out)"; exit 1; }
}

dice 7 28 xyz
expect_kept_to 1000000

for axes in xyz Xyz xYz xyZ yxz YXz xzy XZy zxy Zyx yzx YzX zYx; do
  for size in '6 24' '7 21' '7 28' '10 50'; do
    dice $size $axes
    expect_line 0 'The first piece, Y, comes free on move 2. Nothing can come free sooner.'
  done
done

for size in '6 24' '7 28'; do
  dice $size xyz
  expect_line 3 'Level 2: 1 (includes the drawn fit)' --fits --max-fits 1
done
