#!/bin/sh
# Checks that the built program, $PROGRAM, doesn't follow a link out of a symbol folder.
set -eu

"$PROGRAM" make "$(dirname "$0")/../examples/viewer.txt" --out demo > /dev/null
mkdir symbols
ln -s ../demo/viewer-5f3a91c2.sym symbols/link.sym

code=0
"$PROGRAM" show demo/monday.dump --symbols symbols > printed 2> complaints || code=$?
test "$code" = 1
grep -q '^crashdump: skipped symbols/link.sym: ' complaints
"$PROGRAM" show demo/monday.dump | diff - printed
