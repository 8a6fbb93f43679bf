#!/bin/sh
# Checks that no rows, report, message or help is written to a file that a command uses.
set -eu
. "$(dirname "$0")/helpers.sh"

printf 'a,b\n1,2\n' > f.csv
printf 'a,b\n1\n' > bad.csv
"$PROGRAM" pack -q f.csv f.rows
cp f.rows kept.rows

leaves_rows() {
  expect_exit "$1" "narrow $2 >> f.rows 2>&1"
  cmp -s f.rows kept.rows || { echo "$2: it changed f.rows"; exit 1; }
}

leaves_rows 2 'unpack f.rows --mising NA'
leaves_rows 2 'set f.rows x a=1'
leaves_rows 1 'get f.rows --help'
leaves_rows 2 'unpak f.rows'
leaves_rows 1 'pack bad.csv f.rows'
leaves_rows 2 'unpack f.rows --missing N,A'
leaves_rows 1 'set f.rows 99 a=1'

# Each way to stop or complain is tried with each name for the file, and each way to redirect to it.
# `@` stands for the name. The file has to stay as it was, and the exit code has to be the usual one.
ln f.rows hard
ln -s f.rows soft
spares() {
  for name in f.rows hard soft; do
    command="narrow $(echo "$2" | sed "s/@/$name/")"
    for redirection in '>> f.rows' '2>> f.rows' '>> f.rows 2>&1' '2<> f.rows' '1<> f.rows 2>&1'; do
      case $1:$redirection in help:2*) code=0 ;; help:*) code=1 ;; *) code=$1 ;; esac
      expect_exit "$code" "$command $redirection"
      cmp -s f.rows kept.rows || { echo "$command $redirection: it changed the file"; exit 1; }
    done

    # Any other file still gets the message.
    case $1 in help) code=0 ;; *) code=$1 ;; esac
    expect_exit "$code" "$command > log 2>&1"
    [ -s log ] || { echo "$command: it said nothing"; exit 1; }
  done
}

"$PROGRAM" pack -q f.csv g.rows
for verb in plan pack get set unpack report; do
  spares 2 "$verb @ --wrong"
  spares 2 "$verb --wrong f.csv @"
  spares help "$verb @ --help"
  spares help "$verb -h f.csv @"
done

for arguments in '@' 'wrong @' 'pack @' 'pack f.csv g.rows @' 'get @ 0 --missing' 'get g.rows @' \
  'set @ 0' 'unpack g.rows -o @ --wrong' 'unpack g.rows -o@ --wrong' 'unpack g.rows -o=@' \
  'unpack g.rows --out=@ --wrong' 'unpack g.rows --otu=@' 'unpack g.rows -o @ --missing N,A' \
  'unpack absent -o @' 'pack absent @'; do
  spares 2 "$arguments"
done

for arguments in 'pack bad.csv @' 'unpack f.csv -o @' 'set @ 9 a=1' 'set @ 0 c=1' 'set g.rows 0 @'; do
  spares 1 "$arguments"
done

spares help '--help @'
spares help 'unpack g.rows --out=@ --help'

# A name may have an equals sign of its own.
cp f.csv a=b=c.csv
expect_exit 2 'narrow unpack g.rows --out=a=b=c.csv --wrong 2>> a=b=c.csv'
expect_exit 1 'narrow pack f.csv a=b=c.csv 2>> a=b=c.csv'
cmp a=b=c.csv f.csv

# Help that can't be printed isn't complained of there either.
expect_exit 101 'narrow get f.rows --help > /dev/full 2>> f.rows'
cmp f.rows kept.rows

# A command line that's right names only the files that it uses.
expect_exit 1 'narrow get f.rows 9 --missing log 2> log'
grep -q 'no row 9' log

# The file that's replaced may live on under another name, so it doesn't get the report.
expect_exit 0 'narrow pack f.csv f.rows >> f.rows'
cmp hard kept.rows
cmp f.rows kept.rows

# Output that's added to the file being read would spoil it.
printf 'units,price\n3,1.25\n,2.50\n' > in.csv
"$PROGRAM" pack -q in.csv in.rows
for kind in csv rows; do cp in.$kind kept.$kind; ln in.$kind hard.$kind; ln -s in.$kind soft.$kind; done
expect_exit 1 'narrow unpack in.rows >> in.rows'
expect_text err 'standard output is the file'
cmp in.rows kept.rows

# That goes for every command that prints, however the file is named or opened, and even if the
# refusal would go there too.
for name in in hard soft; do
  for command in "plan $name.csv" "pack $name.csv new.rows" "get $name.rows 0" "get $name.rows 99" \
    "unpack $name.rows" "unpack $name.rows -o /dev/stdout" "report $name.rows"; do
    case $command in *.csv*) file=in.csv ;; *) file=in.rows ;; esac
    for redirection in ">> $file" "1<> $file" ">> $file 2>&1"; do
      expect_exit 1 "narrow $command $redirection"
      cmp in.csv kept.csv
      cmp in.rows kept.rows
      [ ! -e new.rows ]
    done
  done
done

# Commands that print nothing go ahead, and their messages stay out of the file too.
expect_exit 0 'narrow unpack in.rows -o again.csv >> in.rows'
cmp again.csv in.csv
expect_exit 0 'narrow pack -q in.csv quiet.rows >> in.csv'
cmp in.csv kept.csv
cmp in.rows kept.rows
expect_exit 0 'narrow set in.rows 0 units=70000 price=70000 >> in.rows 2>&1'
expect_exit 0 'narrow set in.rows 1 units=70000 price=70000 >> in.rows 2>&1'
expect_exit 0 'narrow report in.rows'
expect_text out 'outgrown'
expect_exit 0 'narrow get in.rows 1'
expect_text out '70000,70000.00'
