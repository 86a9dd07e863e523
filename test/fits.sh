#!/bin/sh
# Runs --fits at full size. The runs take from 0.1 to 7 s alone.
. "$(dirname "$0")/helpers.sh"

# The arguments are the seconds allowed, the "Found" line's pattern, and the options.
expect_found() {
  seconds=$1 pattern=$2
  shift 2
  expect_exit 0 timeout "$seconds" "$PROGRAM" --fits "$@"
  expect_text out "Found $pattern\." -x
}

expect_found 10 '528 fits, and there are no more' "$top/examples/many-fits.txt"

# These are the known counts for pentominoes in a 6 by 10 tray, and dominoes in a 6 by 6 one.
printf '%s\n' IPPYYYYVVV IPPXYLLLLV IPXXXFZZLV ITWXFFFZUU ITWWNNFZZU TTTWWNNNUU > pentominoes
expect_found 180 '2,339 fits, and there are no more' pentominoes
expect_found 180 '2,339 fits, and there are no more' --merge-mirrors pentominoes
printf '%s\n' AABBCC DDEEFF GGHHII JJKKLL MMNNOO PPQQRR > dominoes
expect_found 20 '930 fits, and there are no more' dominoes

# In a box, many fits of dominoes are their own mirror images, so the count isn't halved.
printf '%s\n' AABB CCDD EEFF '' GGHH IIJJ KKLL '' MMNN OOPP QQRR > bricks
expect_found 120 '7,650 fits, and there are no more' --merge-mirrors bricks

# An 18-piece burr has too many fits to finish, and the one that's shown has the level that it says.
expect_found 180 '[0-9,]* fits, and stopped' "$top/slow/burrs/1.txt"
sed -n '/^\/\/ Level/,$p' out > easier
expect_exit 0 "$PROGRAM" --brief easier
expect_text out "comes free on move $(sed -n 's|^// Level ||p' easier). Nothing"
