#!/bin/sh
# Tests the output and exit codes of the built program, $PROGRAM. It runs in an empty folder.
set -eu

# Runs a command, saves what it prints in the files out and err, and checks its exit code.
expect_exit() {
  expected_code=$1
  shift
  code=0
  "$@" > out 2> err || code=$?
  if [ "$code" != "$expected_code" ]; then
    echo "$*: expected exit code $expected_code, but got $code: $(cat err)"
    exit 1
  fi
}

expect_text() {
  grep -qF -- "$2" "$1" || { echo "expected '$2' in $1, but got: $(cat "$1")"; exit 1; }
}

expect_exit 0 "$PROGRAM" init bus --segment-bytes 100
expect_exit 0 "$PROGRAM" add bus city
printf 'a\n\377\000b\nc\n' > in
expect_exit 0 "$PROGRAM" append bus < in
expect_exit 0 "$PROGRAM" read bus city
cut -f2- out | cmp - in

expect_exit 0 "$PROGRAM" ack bus city 3 1
expect_exit 0 "$PROGRAM" status bus
expect_text out 'uploader city: cursor 1, 1 waiting: 2'
test -e bus/00000000000000001.seg
expect_exit 0 "$PROGRAM" ack bus city 2
test ! -e bus/00000000000000001.seg

# A folder with a file inside can't be deleted. Naming it mustn't stop a change either.
mkdir bus/00000000000000001.seg
touch bus/00000000000000001.seg/stuck
expect_exit 0 "$PROGRAM" append bus < in
seq 4 6 | cmp - out
test "$(grep -c "couldn't delete .*00000000000000001.seg" err)" = 1
"$PROGRAM" ack bus city 4-6 2> /dev/full
test ! -e bus/00000000000000004.seg

expect_exit 1 "$PROGRAM" status tram
expect_text err 'no spool'

expect_exit 0 "$PROGRAM" --help
expect_text out usage
expect_text out 'rename DIR OLD NEW'
