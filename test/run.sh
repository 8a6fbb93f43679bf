#!/bin/sh
# Tests the output and exit codes of the built program, $PROGRAM. It runs in an empty folder.
set -eu

# Runs a command, saves what it prints in the files out and err, and checks its exit code.
expect_exit() {
  expected_code=$1
  shift
  code=0
  "$@" > out 2> err || code=$?
  if [ "$code" != "$expected_code" ]; then
    echo "$*: expected exit code $expected_code, but got $code: $(cat err)"
    exit 1
  fi
}

expect_text() {
  grep -qF -- "$2" "$1" || { echo "expected '$2' in $1, but got: $(cat "$1")"; exit 1; }
}

printf 'units,price\n3,1.25\n,2.50\n' > in.csv
expect_exit 0 "$PROGRAM" plan in.csv
expect_text out 'plain layout'

# The input is read more than once, so a pipe is refused.
cat in.csv | expect_exit 2 "$PROGRAM" plan /dev/stdin

expect_exit 0 "$PROGRAM" --help
expect_text out usage

# Output that's added to the file being read would spoil it.
expect_exit 0 "$PROGRAM" pack in.csv in.rows
cp in.rows kept.rows
expect_exit 1 sh -c '"$PROGRAM" unpack in.rows >> in.rows'
expect_text err 'standard output is the file'
cmp in.rows kept.rows
