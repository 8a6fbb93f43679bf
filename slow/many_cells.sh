#!/bin/sh
# Packs a hundred million rows of 43 fields, so that the side table has cells past 2^32, and checks
# that they all read back. It takes a few minutes and 14 GB of disk.
# Set PROGRAM to the absolute path of the built program.
set -eu

folder=$(mktemp -d)
trap 'rm -rf "$folder"' EXIT
cd "$folder"

seq -s , -f 'f%g' 0 42 > wide.csv
awk 'BEGIN {
  for (field = 0; field < 42; field++) start = start (field % 10) ","
  for (row = 0; row < 100000000; row++) printf "%s%d\n", start, row % 1000 == 999 ? -row : row % 200
}' >> wide.csv

"$PROGRAM" pack wide.csv wide.rows > report
grep -q '^side table .* 100,000 x 13$' report
reported=$(awk '$1 == "total" { gsub(",", "", $2); print $2 }' report)
[ "$(wc -c < wide.rows)" -eq "$reported" ]
"$PROGRAM" unpack wide.rows | cmp - wide.csv

# The last cell has an entry already, so an update finds it and the file doesn't grow.
"$PROGRAM" set wide.rows 99999999 f42=-5
[ "$("$PROGRAM" get wide.rows 99999999 | tail -n 1 | cut -d , -f 42-)" = 1,-5 ]
[ "$(wc -c < wide.rows)" -eq "$reported" ]
