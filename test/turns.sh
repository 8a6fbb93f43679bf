#!/bin/sh
# Checks with real locks that readers and updates take turns. src/locks.tests has the exact times.
set -eu

awk -v rows=20000 -f "$(dirname "$0")/sales.awk" > sales.csv
"$PROGRAM" pack -q sales.csv sales.rows

# Three loops each keep the file open for 0.6 s at a time, so that it's never free.
touch reading
trap 'rm -f reading; wait' EXIT
for _ in 1 2 3; do
  while [ -e reading ]; do "$PROGRAM" unpack sales.rows | { sleep 0.6; cat > /dev/null; }; done &
  sleep 0.2
done

for command in 'set sales.rows 1 units=3' 'pack -q sales.csv sales.rows'; do
  timeout 15 "$PROGRAM" $command || { echo "$command: it never got its turn"; exit 1; }
  sleep 1
done

rm reading
wait
