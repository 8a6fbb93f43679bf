#!/bin/sh
# Tests the output and exit codes of the built program, $PROGRAM. It runs in an empty folder.
set -eu

# Runs a command, saves what it prints in the files out and err, and checks its exit code.
expect_exit() {
  expected_code=$1
  shift
  code=0
  "$@" > out 2> err || code=$?
  if [ "$code" != "$expected_code" ]; then
    echo "$*: expected exit code $expected_code, but got $code: $(cat err)"
    exit 1
  fi
}

expect_text() {
  grep -qF -- "$2" "$1" || { echo "expected '$2' in $1, but got: $(cat "$1")"; exit 1; }
}

printf 'units,price\n3,1.25\n,2.50\n' > in.csv
expect_exit 0 "$PROGRAM" plan in.csv
expect_text out 'plain layout'

# The input is read more than once, so a pipe is refused.
cat in.csv | expect_exit 2 "$PROGRAM" plan /dev/stdin

expect_exit 0 "$PROGRAM" --help
expect_text out usage

# Output that's added to the file being read would spoil it.
expect_exit 0 "$PROGRAM" pack in.csv in.rows
cp in.rows kept.rows
expect_exit 1 sh -c '"$PROGRAM" unpack in.rows >> in.rows'
expect_text err 'standard output is the file'
cmp in.rows kept.rows

# That goes for every command that prints, however the file is named or opened, and even if the
# refusal would go there too.
cp in.csv kept.csv
for kind in csv rows; do ln in.$kind hard.$kind; ln -s in.$kind soft.$kind; done
for command in 'plan $1.csv' 'pack $1.csv new.rows' 'get $1.rows 0' 'get $1.rows 99' \
  'unpack $1.rows' 'unpack $1.rows -o /dev/stdout' 'report $1.rows'; do
  case $command in *.csv*) file=in.csv ;; *) file=in.rows ;; esac
  for name in in hard soft; do
    for redirection in ">> $file" "1<> $file" ">> $file 2>&1"; do
      expect_exit 1 sh -c "\"\$PROGRAM\" $command $redirection" - $name
      cmp in.csv kept.csv
      cmp in.rows kept.rows
      [ ! -e new.rows ]
    done
  done
done

# The word for missing values is taken as its bytes. U+10FEFF is what the runtime would escape the
# first one as.
expect_exit 2 "$PROGRAM" unpack in.rows --missing "$(printf '\377')"
expect_text err --missing
[ ! -s out ]
odd=$(printf '\364\217\273\277%028d' 0)
expect_exit 0 "$PROGRAM" get in.rows 1 --missing "$odd"
[ "$(tail -n 1 out)" = "$odd,2.50" ]
expect_exit 2 sh -c '"$PROGRAM" unpack in.rows --missing N,A >> in.rows 2>&1'
cmp in.rows kept.rows

# Commands that print nothing go ahead, and their messages stay out of the file too.
expect_exit 0 sh -c '"$PROGRAM" unpack in.rows -o again.csv >> in.rows'
cmp again.csv in.csv
expect_exit 0 sh -c '"$PROGRAM" pack -q in.csv quiet.rows >> in.csv'
cmp in.csv kept.csv
expect_exit 1 sh -c '"$PROGRAM" set in.rows 99 units=1 >> in.rows 2>&1'
cmp in.rows kept.rows
expect_exit 0 sh -c '"$PROGRAM" set in.rows 0 units=70000 price=70000 >> in.rows 2>&1'
expect_exit 0 sh -c '"$PROGRAM" set in.rows 1 units=70000 price=70000 >> in.rows 2>&1'
expect_exit 0 "$PROGRAM" report in.rows
expect_text out 'outgrown'
expect_exit 0 "$PROGRAM" get in.rows 1
expect_text out '70000,70000.00'
