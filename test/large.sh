#!/bin/sh
# Packs $ROWS made-up sales with the built program, and checks that they all read back. That's more
# than are sampled, so some of the exceptions come as a surprise.
set -eu

rows=${ROWS:-2000000}
awk -v rows="$rows" -f "$(dirname "$0")/sales.awk" > sales.csv
"$PROGRAM" pack sales.csv sales.rows > report
cat report

reported=$(awk '$1 == "total" { gsub(",", "", $2); print $2 }' report)
[ "$(wc -c < sales.rows)" -eq "$reported" ]

# The plain layout takes 64 bytes for each row.
[ "$reported" -lt $((rows * 17)) ]

"$PROGRAM" unpack sales.rows > again.csv
cmp again.csv sales.csv
last=$((rows - 1))
[ "$("$PROGRAM" get sales.rows $last | tail -n 1)" = "$(tail -n 1 sales.csv)" ]

cp sales.rows backup.rows

# Twenty updates at once each add to the side table, and none may overwrite another's entry.
updaters=
for i in $(seq 10 29); do
  "$PROGRAM" set sales.rows $((rows - 30 + i)) "sale=-$i" "price=${i}000000000.01" &
  updaters="$updaters $!"
done

for updater in $updaters; do wait "$updater"; done
tail -n 20 sales.csv |
  awk -F , -v OFS=, '{ $1 = -(NR + 9); $6 = (NR + 9) "000000000.01"; print }' > expected
"$PROGRAM" get sales.rows $((rows - 20)) -n 20 | tail -n 20 | diff expected -

# The backup is put back while an unpack is waiting for its reader, so that unpack has to fail.
{ "$PROGRAM" unpack sales.rows 2> error || echo $? > code; } |
  { head -n 2 > start; cp backup.rows sales.rows; cat > /dev/null; }
grep -q changed error
[ "$(cat code)" -eq 2 ]
