#!/bin/sh
# Tests the output and exit codes, with large counts, the most pieces and one core.
. "$(dirname "$0")/helpers.sh"

expect_exit 0 "$PROGRAM" "$top/examples/burr.txt"
expect_text out 'The first piece, A, comes free on move 7.'

# Nine sliding tiles in a sealed tray reach half of their 10! arrangements.
slab='ZZZZZZZ\nZZZZZZZ\nZZZZZZZ\nZZZZZZZ'
printf "$slab\n\nZZZZZZZ\nZABCDEZ\nZFGHI.Z\nZZZZZZZ\n\n$slab\n" > tiles
expect_exit 1 "$PROGRAM" tiles
expect_text out 'Searched 1,814,400 positions.'
expect_text out 'locked against straight slides of one group at a time'

# The same tiles, but each with its own pattern of hollows, so that none can stand for another and
# every position has to be visited.
hollowed() { printf "ZZZZZZZ\nZ$1Z\nZ$2Z\nZZZZZZZ\n\n"; }
{
  printf "$slab\n\n"
  hollowed ABCDE FGHI.
  hollowed A.C.E .G.I.
  hollowed .BC.. FG...
  hollowed ...DE FG...
  hollowed ..... ..HI.
  hollowed ABCDE FGHI.
  printf "$slab\n"
} > unlike_tiles
expect_exit 1 "$PROGRAM" unlike_tiles
expect_text out 'Searched 1,814,400 positions.'

expect_exit 1 "$PROGRAM" "$top/examples/five-cubes.txt"
expect_text out 'Searched 9,687,600 positions.'

# Sixteen cubes in 23 cells have 23! / 7! positions. Two such trays, and the one position that's
# searched to part them, have more than an Int can count.
sealed_tray() {
  lid='########\n########\n########\n########\n########\n########'
  printf "$lid\n\n########\n#$2#\n#$3#\n#$4..#\n#.....##\n########\n\n$lid\n\n" | tr '#' "$1"
}
{ sealed_tray Z ABCDEF GHIJKL MNOP; sealed_tray z abcdef ghijkl mnop; } > two_trays
expect_exit 1 "$PROGRAM" two_trays
expect_text out 'Searched 10,258,736,801,144,832,001 positions.'

# Any of these unlike tiles could get out by itself, but plugs, P and Q, are fixed in the ways.
plugged() { printf "ZZZZZZZ\nZ$1Z\nZ$2Z\nZPZZZQZ\nZPPZQQZ\nZZ.Z.ZZ\n\n"; }
{
  printf "$slab\nZZZZZZZ\nZZZZZZZ\n\n"
  plugged ABCDE FGHI.
  plugged A.C.E .G.I.
  plugged .BC.. FG...
  plugged ...DE FG...
  plugged ..... ..HI.
  plugged ABCDE FGHI.
  printf "$slab\nZZZZZZZ\nZZZZZZZ\n"
} > plugged_tiles

# Where a search stops depends on the order of its work, which mustn't depend on the cores.
expect_exit 3 "$PROGRAM" --max-positions 300000 plugged_tiles
if taskset -c 0 true 2> err; then
  mv out all_cores
  expect_exit 3 taskset -c 0 "$PROGRAM" --max-positions 300000 plugged_tiles
  diff all_cores out
fi

# As many pieces as there are letters: 52 nested cups, in 650,000 cells.
awk 'function min(a, b) { return a < b ? a : b }
BEGIN {
  letters = "abcdefghijklmnopqrstuvwxyzABCDEFGHIJKLMNOPQRSTUVWXYZ"
  for (z = 0; z < 60; z++) {
    for (y = 0; y < 104; y++) {
      row = ""
      for (x = 0; x < 104; x++) {
        row = row substr(letters, 1 + min(z, min(min(x, 103 - x), min(y, 103 - y))), 1)
      }
      print row
    }
    print ""
  }
}' > cups
expect_exit 0 "$PROGRAM" cups
expect_text out 'This plan takes 51 moves in all'

expect_exit 2 "$PROGRAM" missing
expect_text err 'no such file or folder'

expect_exit 0 "$PROGRAM" --help
expect_text out usage
