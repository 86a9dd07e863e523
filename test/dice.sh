#!/bin/sh
# A box of dice has far too many positions to visit, and its lid has to be found however the box is
# turned. Each run takes up to a few seconds alone.
. "$(dirname "$0")/helpers.sh"

# Draws COUNT dice in a box of WIDTH by WIDTH, whose lid, Y, slides forward and lifts off. The last
# argument says which of the box's axes runs along a row, down the rows and up the layers. A capital
# runs the other way.
dice() {
  awk -v width="$1" -v count="$2" -v axes="$3" '
  function cell(x, y, z,  die) {
    if (z == 3) return y < 2 ? "Z" : "."
    if (z == 0 || x == 0 || x > width || y == 0 || y + 1 > width + z) return "Z"
    if (z == 2) return y > width ? "." : "Y"
    die = (width - x) * width + y
    return die > count ? "." : substr("abcdefghijklmnopqrstuvwxyzABCDEFGHIJKLMNOPQRSTUVWX", die, 1)
  }
  function size(k) { return sizes[tolower(substr(axes, k, 1))] }
  function put(k, i,  axis) {
    axis = substr(axes, k, 1)
    at[tolower(axis)] = axis == tolower(axis) ? i : size(k) - 1 - i
  }
  BEGIN {
    sizes["x"] = width + 2; sizes["y"] = width + 3; sizes["z"] = 4
    for (layer = 0; layer < size(3); layer++) {
      for (row = 0; row < size(2); row++) {
        for (column = 0; column < size(1); column++) {
          put(1, column); put(2, row); put(3, layer)
          printf "%s", cell(at["x"], at["y"], at["z"])
        }
        print ""
      }
      print ""
    }
  }' > drawing
}

# The search may end in any way, but has to keep within twice its limit.
dice 7 28 xyz
brief --max-positions 1000000 > out 2> err || [ $? = 3 ]
[ "$(searched)" -le 2000000 ] || fail 'it went too far past the limit'

for axes in xyz Xyz xYz xyZ yxz YXz xzy XZy zxy Zyx yzx YzX zYx; do
  for size in '6 24' '7 21' '7 28' '10 50'; do
    dice $size $axes
    expect_exit 0 brief
    expect_line 'The first piece, Y, comes free on move 2. Nothing can come free sooner.'
  done
done

for size in '6 24' '7 28'; do
  dice $size xyz
  expect_drawn_fit 'Level 2'
done
