#!/bin/sh
# Checks that the built program, $PROGRAM, doesn't follow a link out of a symbol folder.
. "$(dirname "$0")/helpers.sh"

make_into demo < "$(dirname "$0")/../examples/viewer.txt"
mkdir symbols
ln -s ../demo/viewer-5f3a91c2.sym symbols/link.sym

code=0
"$PROGRAM" show demo/monday.dump --symbols symbols > printed 2> complaints || code=$?
test "$code" = 1 || fail "show exited with $code"
expect_lines 1 '^crashdump: skipped symbols/link.sym: ' < complaints
run show demo/monday.dump > expected
expect_same expected printed
