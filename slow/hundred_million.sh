#!/bin/sh
# Runs test/large.sh on a hundred million rows, which takes about five minutes and 14 GB of disk.
# Set PROGRAM to the absolute path of the built program.
set -eu

tests=$(cd "$(dirname "$0")/../test" && pwd)
folder=$(mktemp -d)
trap 'rm -rf "$folder"' EXIT
cd "$folder"
ROWS=100000000 "$tests/large.sh"
