#!/bin/sh
# Checks that the built program, $PROGRAM, tells paths apart by their bytes, even if they aren't UTF-8
# and so are printed alike.
. "$(dirname "$0")/helpers.sh"

make_into demo < "$(dirname "$0")/../examples/viewer.txt"
first=$(printf 'a\376') second=$(printf 'a\377')
cp demo/monday.dump "$first"
cp demo/monday.dump "$second"

run group "$first" "$second" "$first" > printed
expect_lines 1 '^2 dumps: ' < printed
