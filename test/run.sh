#!/bin/sh
# Tests the arguments, output and exit codes of the built program, $PROGRAM. It runs in an empty
# folder.
set -eu
. "$(dirname "$0")/helpers.sh"

printf 'units,price\n3,1.25\n,2.50\n' > in.csv
expect_exit 0 'narrow plan in.csv'
expect_text out 'plain layout'

# The input is read more than once, so a pipe is refused.
expect_exit 2 'cat in.csv | narrow plan /dev/stdin'

expect_exit 0 'narrow --help'
expect_text out usage

# The word for missing values is taken as its bytes. U+10FEFF is what the runtime would escape the
# first one as.
expect_exit 0 'narrow pack in.csv in.rows'
expect_exit 2 "narrow unpack in.rows --missing '$(printf '\377')'"
expect_text err --missing
[ ! -s out ]
odd=$(printf '\364\217\273\277%028d' 0)
expect_exit 0 "narrow get in.rows 1 --missing '$odd'"
[ "$(tail -n 1 out)" = "$odd,2.50" ]
