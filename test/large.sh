#!/bin/sh
# Packs $ROWS made-up sales with the built program, and checks that they all read back. That's more
# than are sampled, so some of the exceptions come as a surprise.
set -eu

rows=${ROWS:-2000000}
awk -v rows="$rows" -f "$(dirname "$0")/sales.awk" > sales.csv
"$PROGRAM" pack sales.csv sales.rows > report
cat report

reported=$(awk '$1 == "total" { gsub(",", "", $2); print $2 }' report)
[ "$(wc -c < sales.rows)" -eq "$reported" ]

# The plain layout takes 64 bytes for each row.
[ "$reported" -lt $((rows * 17)) ]

# The overhead, which is nearly all checksums, is under 0.5%.
overhead=$(awk '$1 == "overhead" { gsub(",", "", $2); print $2 }' report)
[ $((overhead * 200)) -lt $((reported - overhead)) ]

"$PROGRAM" unpack sales.rows > again.csv
cmp again.csv sales.csv
last=$((rows - 1))
[ "$("$PROGRAM" get sales.rows $last | tail -n 1)" = "$(tail -n 1 sales.csv)" ]

# Only units and discounts are ever missing.
filled=$(awk -F , -v OFS=, '$5 == "" { $5 = -999 } $7 == "" { $7 = -999 } 1' sales.csv | cksum)
[ "$("$PROGRAM" unpack sales.rows --missing -999 | cksum)" = "$filled" ]

cp sales.rows backup.rows

# Twenty updates at once each add to the side table, and none may overwrite another's entry.
updaters=
for i in $(seq 10 29); do
  "$PROGRAM" set sales.rows $((rows - 30 + i)) "sale=-$i" "price=${i}000000000.01" &
  updaters="$updaters $!"
done

for updater in $updaters; do wait "$updater"; done
tail -n 20 sales.csv |
  awk -F , -v OFS=, '{ $1 = -(NR + 9); $6 = (NR + 9) "000000000.01"; print }' > expected
"$PROGRAM" get sales.rows $((rows - 20)) -n 20 | tail -n 20 | diff expected -

# The backup is put back while an unpack is waiting for its reader, so that unpack has to fail.
{ "$PROGRAM" unpack sales.rows 2> error || echo $? > code; } |
  { head -n 2 > start; cp backup.rows sales.rows; cat > /dev/null; }
grep -q changed error
[ "$(cat code)" -eq 2 ]

# A zeroed disk block costs the rows that are named, and the rows on either side can be read.
dd if=/dev/zero of=sales.rows bs=4096 seek=$((reported / 8192)) count=1 conv=notrunc status=none
code=0
"$PROGRAM" unpack sales.rows > again.csv 2> error || code=$?
[ $code -eq 1 ]
cmp -n "$(wc -c < again.csv)" again.csv sales.csv
set -- $(sed -n 's/.* rows \([0-9]*\) to \([0-9]*\): .*/\1 \2/p' error)
[ $(($2 - $1)) -lt 512 ]
"$PROGRAM" get sales.rows 0 -n "$1" > again.csv
"$PROGRAM" get sales.rows $(($2 + 1)) -n $((last - $2)) | tail -n +2 >> again.csv
sed "$(($1 + 2)),$(($2 + 2))d" sales.csv | cmp - again.csv
