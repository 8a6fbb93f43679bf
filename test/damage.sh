#!/bin/sh
# Checks that the same damage gets the same message, whichever core happens to meet some first.
set -eu

always_says() {
  said=$(for _ in $(seq 1000); do "$PROGRAM" unpack "$1" 2>&1 > /dev/null || true; done | sort | uniq -c)
  [ "$(echo $said)" = "1000 narrow: $2" ] || { echo "$1: $said"; exit 1; }
}

write_at() { dd of="$1" bs=1 seek="$2" conv=notrunc status=none; }

# The rows take 16 bytes each, and end within 7 bytes of the file's end.
rows=100000
awk -v rows=$rows 'BEGIN {
  print "a,b,c,d,e,f,g,h"
  for (i = 0; i < rows; i++) for (f = 0; f < 8; f++) printf "%d%s", (i + f) % 60000, f < 7 ? "," : "\n"
}' > sales.csv
"$PROGRAM" pack sales.csv sales.rows | grep -q ' x 16, with'
for row in 4000 6096; do
  printf '\377\377' | write_at sales.rows $(($(wc -c < sales.rows) - (rows - row) * 16))
done

always_says sales.rows "can't use rows 3840 to 4095: they're damaged"

awk 'BEGIN { print "store,units"; for (i = 0; i < 200000; i++) print "CA_" i % 10 "," i % 7 }' > c.csv
"$PROGRAM" pack --text -q c.csv c.rows
printf B | write_at c.rows "$(grep -a -b -o CA_3 c.rows | cut -d : -f 1)"
always_says c.rows "can't use row 0: its text in store is damaged"
