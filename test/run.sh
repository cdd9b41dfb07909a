#!/bin/sh
# Tests the output and exit codes of the built program, $PROGRAM. It runs in an empty folder.
set -eu

# Runs a command, saves what it prints in the files out and err, and checks its exit code.
expect_exit() {
  expected_code=$1
  shift
  code=0
  "$@" > out 2> err || code=$?
  if [ "$code" != "$expected_code" ]; then
    echo "$*: expected exit code $expected_code, but got $code: $(cat err)"
    exit 1
  fi
}

expect_text() {
  grep -qF -- "$2" "$1" || { echo "expected '$2' in $1, but got: $(cat "$1")"; exit 1; }
}

expect_exit 0 "$PROGRAM" create ring --events 3
size=$(wc -c < ring)

printf 'signal S1 red\npoints P4 reverse\nsignal S1 green\n' > in
expect_exit 0 "$PROGRAM" feed ring < in
printf '1\n2\n3\n' | diff - out

expect_exit 0 "$PROGRAM" pin ring inquiry 1 3
expect_exit 1 "$PROGRAM" append ring signal S2 yellow
expect_text err 'the ring is full'

expect_exit 0 "$PROGRAM" pin ring points 2 2
expect_exit 0 "$PROGRAM" release ring inquiry
expect_exit 0 "$PROGRAM" append ring signal S2 yellow
expect_exit 0 "$PROGRAM" append ring signal S2 red
expect_exit 0 "$PROGRAM" read ring
printf '2 points P4 reverse\n4 signal S2 yellow\n5 signal S2 red\n' > expected
cut -d ' ' -f 1,3- out | diff expected -
test "$(wc -c < ring)" = "$size"

expect_exit 2 "$PROGRAM" create ring --events 3
expect_exit 2 "$PROGRAM" create /dev/null --events 3
expect_exit 2 "$PROGRAM" status missing
expect_text err 'no such file or folder'
expect_exit 3 "$PROGRAM" read in

expect_exit 0 "$PROGRAM" --help
expect_text out usage
