#!/bin/sh
# Packs $ROWS made-up sales with labels among them, and then five million different order numbers.
set -eu

here=$(dirname "$0")
rows=${ROWS:-1000000}

# Prints the bytes on one line of a packed file's report.
reported() { "$PROGRAM" report "$1" | awk -v name="$2" '$1 == name { gsub(",", "", $2); print $2 }'; }
size() { wc -c < "$1"; }
row() { "$PROGRAM" get "$1" "$2" | tail -n 1; }

awk -v rows="$rows" -f "$here/sales.awk" > sales.csv
awk -v unknown=$((rows - 7)) -f "$here/labels.awk" sales.csv > labels.csv
"$PROGRAM" pack -q sales.csv sales.rows
rm sales.csv
"$PROGRAM" pack --text labels.csv labels.rows
[ "$(reported labels.rows total)" -eq "$(size labels.rows)" ]
[ $(($(size labels.rows) * 100)) -le $(($(size sales.rows) * 101)) ]
"$PROGRAM" unpack labels.rows | cmp - labels.csv

# Twenty updates at once each add a long text, and none may overwrite another's.
long=$(printf '%0990d' 0)
updaters=
for i in $(seq 10 29); do
  "$PROGRAM" set labels.rows "$i" "store=$long $i" &
  updaters="$updaters $!"
done

for updater in $updaters; do wait "$updater"; done
for i in $(seq 10 29); do [ "$(row labels.rows "$i" | cut -d , -f 3)" = "$long $i" ]; done
[ "$(reported labels.rows total)" -eq "$(size labels.rows)" ]

# An argument is taken as its bytes. U+10FEFF is what the runtime would escape the first one as.
code=0
"$PROGRAM" set labels.rows 0 "$(printf 'store=\377')" 2> error || code=$?
[ $code -eq 1 ]
grep -q 'store: .*UTF-8' error
odd=$(printf '\364\217\273\277')
"$PROGRAM" set labels.rows 0 "store=$odd"
[ "$(row labels.rows 0 | cut -d , -f 3)" = "$odd" ]

# A field's name may have such a character too, but `set` finds it only in a file with text.
printf 'a%s\n1\n' "$odd" > odd.csv
"$PROGRAM" pack --text -q odd.csv odd.rows
"$PROGRAM" set odd.rows 0 "a$odd=2"
[ "$(row odd.rows 0)" = 2 ]
"$PROGRAM" pack -q odd.csv odd.rows
code=0
"$PROGRAM" set odd.rows 0 "a$odd=2" 2> error || code=$?
[ $code -eq 1 ]
grep -q 'no field named' error

# The sample has only half of these.
{ echo order; seq -f 'ORD-%07.0f' 5000000; } > orders.csv
"$PROGRAM" pack --text orders.csv orders.rows
"$PROGRAM" unpack orders.rows | cmp - orders.csv
packed=$(size orders.rows)
[ "$packed" -lt $((5000000 * 17)) ]

# `get` and `set` take milliseconds, and an order number that the file has isn't stored again.
started=$(date +%s%3N)
for i in $(seq 10 29); do
  [ "$(row orders.rows "${i}99999")" = "ORD-$((i + 1))00000" ]
  "$PROGRAM" set orders.rows "$i" "order=ORD-49999$i"
  [ "$(row orders.rows "$i")" = "ORD-49999$i" ]
done

took=$(($(date +%s%3N) - started))
[ $took -lt 6000 ] || { echo "60 commands took $took ms"; exit 1; }
[ "$(size orders.rows)" -eq "$packed" ]
