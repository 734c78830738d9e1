#!/bin/sh
# Tests the output and exit codes of the built program, $PROGRAM. It runs in an empty folder.
set -eu

# Runs a command, saves what it prints in the files out and err, and checks its exit code.
expect_exit() {
  expected_code=$1
  shift
  code=0
  "$@" > out 2> err || code=$?
  if [ "$code" != "$expected_code" ]; then
    echo "$*: expected exit code $expected_code, but got $code: $(cat err)"
    exit 1
  fi
}

expect_text() {
  grep -qF -- "$2" "$1" || { echo "expected '$2' in $1, but got: $(cat "$1")"; exit 1; }
}

printf 'time 3/4 |: bars 8 :|\n' > violin
expect_exit 0 "$PROGRAM" unfold violin
expect_text out '1-8 (2nd time)'

printf 'time 3/4 bars 16 "Coda" bars 2\n' > cello
expect_exit 0 "$PROGRAM" compare violin cello
expect_text out 'violin lacks 6 beats (2 bars) at cello 17-18'

printf '10: echo\n17: slower\n' | expect_exit 1 "$PROGRAM" notes cello violin -
expect_text out '2 (2nd time)'
expect_text out 'FLAGGED: not in violin'

expect_exit 2 "$PROGRAM" unfold missing
expect_text err 'no such file or folder'

# Output that's lost is never reported as a success.
if [ -w /dev/full ]; then
  expect_exit 3 sh -c '"$PROGRAM" unfold violin > /dev/full'
  expect_text err 'the output is incomplete'
fi

expect_exit 0 "$PROGRAM" --help
expect_text out usage
