# What the scripts share. Each tries the built program, $PROGRAM, and starts in an empty folder.
# Their timeouts are far longer than a run takes alone, since they run side by side.
set -eu
top=$(dirname "$0")/..

# Says what went wrong, and what the last command printed.
fail() {
  echo "$1"
  cat out err
  exit 1
}

# The arguments are an exit code and a command. What it prints is saved in the files out and err.
expect_exit() {
  expected_code=$1
  shift
  last_command=$* code=0
  "$@" > out 2> err || code=$?
  [ "$code" = "$expected_code" ] || fail "$*: expected exit code $expected_code, but got $code"
}

# The arguments are a file, some text that it has to have, and grep's options if they aren't -F.
expect_text() {
  grep -q "${3:--F}" -- "$2" "$1" || fail "$last_command: expected '$2' in $1"
}

expect_line() { expect_text out "$1" -Fx; }

# Runs the program on the file named drawing, with any other options.
brief() { timeout 40 "$PROGRAM" --brief "$@" drawing; }

# Prints the count in the report's "Searched" line, without commas.
searched() { tr -d , < out | sed -n 's/^Searched \([0-9]*\) positions\.$/\1/p'; }

# The argument is the grade that --fits has to give the drawn fit, when it's the only one judged.
expect_drawn_fit() {
  expect_exit 3 brief --fits --max-fits 1
  expect_line "$1: 1 (includes the drawn fit)"
}

locked_grade="Locked against straight slides of one group at a time (twisting isn't searched)"
