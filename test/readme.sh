#!/bin/sh
# Runs the examples in README.md, and checks that they print just what it shows, but for blank lines.
set -eu

narrow() { "$PROGRAM" "$@"; }

sed -n 's/^    //p' "$(dirname "$0")/../README.md" > shown
grep -q '^\$ narrow pack' shown
sed -n 's/^\$ //p' shown | while IFS= read -r command; do
  printf '$ %s\n' "$command"
  eval "$command" 2>&1 < /dev/null || echo "exit code $?"
done | grep . | diff shown -
