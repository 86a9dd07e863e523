#!/bin/sh
# A block has to get out from among many like ones, which have far too many positions to visit. Each
# run takes up to a few seconds alone.
. "$(dirname "$0")/helpers.sh"

# The arguments are the front wall, with a slot that only the low block, B, fits, and the rows.
slotted_tray() {
  front=$1
  shift
  wall=$(echo "$front" | tr . Z)
  slab=$(for _ in back "$@" front; do echo "$wall"; done)
  blocks=$(printf 'Z%sZ\n' "$@")
  printf '%s\n' "$slab" '' "$wall" "$blocks" "$front" '' \
    "$wall" "$(echo "$blocks" | tr B .)" "$wall" '' "$slab" > drawing
}

# The counts of moves are from a separate search, which treats like blocks as one.
expect_b_free() {
  expect_exit 1 brief
  expect_line "The first piece, B, comes free on move $1. Nothing can come free sooner."
}

slotted_tray ZZ..ZZ ABBC ABBC DEKF LGHM I..J
expect_b_free 21
expect_drawn_fit "$locked_grade"
slotted_tray ZZZZZ.Z BACDE FGHIJ KLMNO PQRS.
expect_b_free 21
expect_drawn_fit "$locked_grade"
slotted_tray ZZ..ZZ ABBC ABBC DEKF DGHF I..J
expect_b_free 23
slotted_tray ZZ..ZZ ABBC ABBC DEEF KGHL I..J
expect_b_free 25
slotted_tray ZZ..ZZ ABBC NBBO DEKF LGHM I..J
expect_b_free 13
slotted_tray ZZZZ.Z BACD EFGH IJKL MNO.
expect_b_free 17
