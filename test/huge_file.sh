#!/bin/sh
# Checks that a file of the wrong kind is skipped like any other, even if it's larger than memory.
. "$(dirname "$0")/helpers.sh"

make_into made <<'END'
module app 01 size 16
dump good
  load app 01 at 0
  thread 1 stack 0x10000000..0x100000000
    stop app+0 frame 8
    fault bad read
END

# This takes the file's first bytes, the kind that's wanted, and the arguments that lead to it.
expect_skipped() {
  printf %s "$1" > huge/file.sym
  dd if=/dev/null of=huge/file.sym bs=1048576 seek=1000000 2> /dev/null ||
    fail "couldn't make a sparse file of 1 TB"
  echo "crashdump: skipped huge/file.sym: this isn't a $2" > expected_complaints
  for command in show group; do
    code=0
    "$PROGRAM" $command $3 made/good.dump > printed 2> complaints || code=$?
    test "$code" = 1 || fail "$command $3 exited with $code"
    expect_same expected_complaints complaints
    run $command made/good.dump > expected
    expect_same expected printed
  done
}

mkdir huge
trap 'rm -r huge' EXIT
for start in '' CDM CSYM; do expect_skipped "$start" 'crash dump' huge/file.sym; done
for start in '' CSY CDMP; do
  expect_skipped "$start" 'symbol file' '--symbols huge/file.sym'
  expect_skipped "$start" 'symbol file' '--symbols huge'
done
