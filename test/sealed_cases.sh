#!/bin/sh
# However many loose pieces a sealed case has, and however they're drawn, it has to be called locked
# soon. Each run takes a second or two on four cores.
. "$(dirname "$0")/helpers.sh"

# Draws a case, Z, around COUNT blocks in a tray of WIDTH by DEPTH places, at SCALE cells a place.
# The blocks are KIND: cubes, unlike (each with its own pattern of hollows), or walled (cubes, with
# a wall across the tray after every ROWS rows).
draw() {
  awk -v kind="$1" -v count="$2" -v width="$3" -v depth="$4" -v scale="$5" -v rows="${6:-0}" '
  function cell(x, y, z,  piece) {
    if (x < 0 || y < 0 || z < 0 || x >= width || y >= depth || z >= height) return "Z"
    if (kind == "walled") {
      if (y % (rows + 1) == rows) return "Z"
      hollows = (depth + 1) / (rows + 1)
      piece = (y % (rows + 1) * width + x) * hollows + int(y / (rows + 1))
    } else {
      piece = y * width + x
    }
    if (piece >= count || (z > 0 && z < 7 && int(piece / 2 ^ (z - 1)) % 2)) return "."
    return substr("ABCDEFGHIJKLMNOPQRSTUVWXYabcdefghijklmnopqrstuvwxyz", piece + 1, 1)
  }
  function place(at) { return at < 0 ? -1 : int(at / scale) }
  BEGIN {
    height = kind == "unlike" ? 8 : 1
    for (z = -1; z <= height * scale; z++) {
      for (y = -1; y <= depth * scale; y++) {
        row = ""
        for (x = -1; x <= width * scale; x++) row = row cell(place(x), place(y), place(z))
        print row
      }
      print ""
    }
  }' > drawing
}

# The first argument is how many positions one block has alone with the case. The rest are draw's.
expect_trapped() {
  alone=$1
  shift
  draw "$@"
  expect_exit 1 brief
  expect_text out 'is trapped by Z alone'
  [ "$(searched)" = $((alone * $2)) ] || fail "$*: expected $((alone * $2)) positions"
}

expect_trapped 1000 walled 3 1000 5 1 1  # Few pieces, with long slides
expect_trapped 16 unlike 15 4 4 1        # Many positions, with few slides from each
expect_trapped 64 unlike 51 8 8 1
expect_trapped 64 cubes 6 8 8 1          # Too many classes for a census
expect_trapped 28 walled 50 7 9 1 4      # A census that never finds every shuffle
expect_trapped 2 walled 51 2 101 1 1     # One position has 2^51 slides.
expect_trapped 3600 cubes 51 60 60 1
expect_trapped 5329 cubes 48 7 7 12      # Sliding tiles that are too long for a census
expect_trapped 7225 cubes 51 8 8 12      # The longest keys, and very many slides
