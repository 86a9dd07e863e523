#!/bin/sh
# These designs have far too many positions to visit, and the built program, $PROGRAM, has to answer
# without doing so. Each run takes up to a few seconds alone.
set -eu

# The arguments are the exit code, a line of the report, and the options.
expect_line() {
  expected_code=$1 line=$2
  shift 2
  code=0
  timeout 40 "$PROGRAM" --brief "$@" drawing > out || code=$?
  if [ "$code" != "$expected_code" ] || ! grep -qFx "$line" out; then
    echo "expected '$line', but got exit code $code: $(cat out)"
    exit 1
  fi
}

# The arguments are the front wall, with a slot that only the low block, B, fits, and the rows.
tray() {
  front=$1
  shift
  wall=$(echo "$front" | tr . Z)
  slab=$(for _ in back "$@" front; do echo "$wall"; done)
  blocks=$(printf 'Z%sZ\n' "$@")
  printf '%s\n' "$slab" '' "$wall" "$blocks" "$front" '' \
    "$wall" "$(echo "$blocks" | tr B .)" "$wall" '' "$slab" > drawing
}

# The counts of moves are from a separate search, which treats like blocks as one.
expect_b_free() {
  expect_line 1 "The first piece, B, comes free on move $1. Nothing can come free sooner."
}

locked_fit="Locked against straight slides of one group at a time (twisting isn't searched): 1"
locked_fit="$locked_fit (includes the drawn fit)"

tray ZZ..ZZ ABBC ABBC DEKF LGHM I..J
expect_b_free 21
expect_line 3 "$locked_fit" --fits --max-fits 1
tray ZZZZZ.Z BACDE FGHIJ KLMNO PQRS.
expect_b_free 21
expect_line 3 "$locked_fit" --fits --max-fits 1
tray ZZ..ZZ ABBC ABBC DEKF DGHF I..J
expect_b_free 23
tray ZZ..ZZ ABBC ABBC DEEF KGHL I..J
expect_b_free 25
tray ZZ..ZZ ABBC NBBO DEKF LGHM I..J
expect_b_free 13
tray ZZZZ.Z BACD EFGH IJKL MNO.
expect_b_free 17
