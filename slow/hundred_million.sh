#!/bin/sh
# Runs test/large.sh, test/signals.sh and test/text.sh on a hundred million rows, which takes about
# fifteen minutes and 15 GB of disk.
# Set PROGRAM to the absolute path of the built program.
set -eu

tests=$(cd "$(dirname "$0")/../test" && pwd)
folder=$(mktemp -d)
trap 'rm -rf "$folder"' EXIT
cd "$folder"
ROWS=100000000 "$tests/large.sh"
rm ./*
ROWS=100000000 "$tests/signals.sh"
rm -r ./*
ROWS=100000000 "$tests/text.sh"
