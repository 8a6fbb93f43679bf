#!/bin/sh
# Checks with real locks that readers and updates take turns. src/locks.tests has the exact times.
set -eu

awk -v rows=20000 -f "$(dirname "$0")/sales.awk" > sales.csv
"$PROGRAM" pack -q sales.csv sales.rows

# Three loops each keep the file open for 0.6 s at a time, so that it's never free.
touch reading
trap 'rm -f reading; wait' EXIT
for _ in 1 2 3; do
  while [ -e reading ]; do "$PROGRAM" unpack sales.rows | { sleep 0.6; cat > /dev/null; }; done &
  sleep 0.2
done

for command in 'set sales.rows 1 units=3' 'pack -q sales.csv sales.rows'; do
  timeout 15 "$PROGRAM" $command || { echo "$command: it never got its turn"; exit 1; }
  sleep 1
done

rm reading
wait

# An unpack that's piped into a loop of gets finishes, though an update arrives in the middle of it.
"$PROGRAM" unpack sales.rows | {
  read -r _
  "$PROGRAM" set sales.rows 1 units=4 &
  sleep 0.3
  for row in $(seq 200); do timeout 15 "$PROGRAM" get sales.rows "$row" > /dev/null; done
  tail -n 1 > last
  wait $!
}

[ "$(cat last)" = "$(tail -n 1 sales.csv)" ]
[ "$("$PROGRAM" get sales.rows 1 | tail -n 1 | cut -d , -f 5)" = 4 ]

# An update that's killed or suspended while it waits keeps no reader out.
for signal in KILL STOP; do
  "$PROGRAM" unpack sales.rows | {
    read -r _
    "$PROGRAM" set sales.rows 1 units=5 &
    sleep 0.3
    kill -$signal $!
    code=0
    timeout 15 "$PROGRAM" get sales.rows 0 > /dev/null || code=$?
    kill -KILL $! 2> /dev/null || true
    cat > /dev/null
    [ $code -eq 0 ]
  }
done
