#!/bin/sh
# Stops the built program with real signals while it's saving $ROWS made-up sales.
set -eu

awk -v rows="${ROWS:-1000000}" -f "$(dirname "$0")/sales.awk" > sales.csv
"$PROGRAM" pack sales.csv sales.rows > report
mkdir out

# Starts a command that saves out/saved, and pauses it while less than 8 MB of that is written. A
# script's background job would ignore SIGINT, so that's undone.
pause_while_saving() {
  for _ in $(seq 20); do
    printf NARROW01 > out/saved
    rm -f printed
    env "${handling:---default-signal}" "$PROGRAM" "$@" > printed 2>&1 &
    pid=$!
    until [ -e out/.saved.* ] || [ "$(wc -c < out/saved)" -gt 8 ] || [ -s printed ]; do :; done
    kill -STOP $pid || true
    if [ -n "$(find out -name '.saved.*' -size -8000k)" ]; then return; fi
    kill -CONT $pid || true
    wait $pid
  done

  echo "$*: it was never caught saving"
  exit 1
}

for command in 'pack sales.csv out/saved' 'unpack sales.rows -o out/saved'; do
  for signal in 1 2 15; do
    pause_while_saving $command
    kill -$signal $pid
    kill -CONT $pid 2> /dev/null || true
    code=0
    sent=$(date +%s%3N)
    wait $pid 2> /dev/null || code=$?
    found="exit code $code, files $(ls -A out | xargs), $(head -c 9 out/saved)$(cat printed)"
    if [ "$found" != "exit code $((128 + signal)), files saved, NARROW01" ]; then
      echo "$command, after signal $signal: $found"
      exit 1
    fi

    took=$(($(date +%s%3N) - sent))
    [ $took -lt 3000 ] || { echo "$command took $took ms to end after signal $signal"; exit 1; }
  done
done

# A signal that was ignored at startup, as under nohup, still is.
for command in 'pack sales.csv out/saved' 'unpack sales.rows -o out/saved'; do
  handling=--ignore-signal=INT,HUP pause_while_saving $command
  kill -INT $pid
  kill -HUP $pid
  kill -CONT $pid
  wait $pid
done

cmp out/saved sales.csv

# A signal isn't held up by a pipe that nobody reads.
mkfifo pipe
"$PROGRAM" unpack sales.rows -o pipe &
exec 3< pipe
head -c 1 <&3 > first
kill $!
code=0
wait $! 2> /dev/null || code=$?
[ $code -eq 143 ]
