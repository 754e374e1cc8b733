#!/bin/sh
# Checks that the built program, $PROGRAM, tells paths apart by their bytes, even if they aren't UTF-8
# and so are printed alike.
set -eu

"$PROGRAM" make "$(dirname "$0")/../examples/viewer.txt" --out demo > /dev/null
first=$(printf 'a\376') second=$(printf 'a\377')
cp demo/monday.dump "$first"
cp demo/monday.dump "$second"

"$PROGRAM" group "$first" "$second" "$first" > printed
grep -q '^2 dumps: ' printed
