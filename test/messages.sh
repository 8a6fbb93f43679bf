#!/bin/sh
# Checks that no message or help is written to a file that a command uses.
set -eu

printf 'a,b\n1,2\n' > f.csv
printf 'a,b\n1\n' > bad.csv
"$PROGRAM" pack -q f.csv f.rows
cp f.rows kept.rows

# Runs a shell command in which `narrow` is the built program, and checks its exit code.
expect_exit() {
  code=0
  sh -c "narrow() { \"\$PROGRAM\" \"\$@\"; }; $2" > out 2> err || code=$?
  [ $code -eq "$1" ] || { echo "$2: expected exit code $1, but got $code: $(cat err)"; exit 1; }
}

leaves_rows() {
  expect_exit "$1" "narrow $2 >> f.rows 2>&1"
  cmp -s f.rows kept.rows || { echo "$2: it changed f.rows"; exit 1; }
}

leaves_rows 2 'unpack f.rows --mising NA'
leaves_rows 2 'set f.rows x a=1'
leaves_rows 1 'get f.rows --help'
leaves_rows 2 'unpak f.rows'
leaves_rows 1 'pack bad.csv f.rows'
