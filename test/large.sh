#!/bin/sh
# Runs a deep stack, a long scan, a huge hole, many dumps, a huge report and a huge file through
# the built program, $PROGRAM.
set -eu

awk 'BEGIN {
  count = 200000
  print "module app 01 size " count * 16
  for (i = 0; i < count; i++) {
    range = i * 16 ".." (i + 1) * 16
    print "function " range " f" i "\nline " range " a.c:" i + 1 "\nframe " range " 8"
  }

  opening = "\nload app 01 at 0\nthread 1 stack 0x10000000..0x100000000"
  print "dump deep" opening
  for (i = 0; i < count - 1; i++) print "call app+" i * 16
  print "stop app+" i * 16 "\nfault overflow"

  print "dump wide" opening "\ncall app+16\nstop 0xf00000 frame 0x4000000\nfault bad jump"
  print "dump hole" opening "\ncall app+16\nstop 0xf00000 frame 0\nregister sp 0\nfault bad jump"
  for (i = 0; i < 500; i++) print "dump many" i opening "\nstop app+" i % 50 * 16 "\nfault bad read"
}' > scenario
"$PROGRAM" make scenario --out made > /dev/null

"$PROGRAM" show made/deep.dump --symbols made > deep
test "$(grep -c ' frame size  ' deep)" = 199999
test "$(tail -n 1 deep)" = '  end of the stack'
"$PROGRAM" show made/deep.dump > scanned
test "$(grep -c ' scan (guess) ' scanned)" = 199999

for name in wide hole; do
  "$PROGRAM" show made/$name.dump --symbols made > $name
  grep -q '#1 .* scan (guess) .* f1 at a.c:2 in app' $name
done
grep -q 'the dump lacks the stack word at 0x10000000' hole

"$PROGRAM" group made/many*.dump --symbols made > groups
test "$(grep -c '^10 dumps: ' groups)" = 50

# This dump has 130 kB, and its report has 1 GB.
awk 'BEGIN {
  for (i = 0; i < 5000; i++) name = name "long_name_"
  print "module " name " 01 size 256\ndump long\nload " name " 01 at 0\nthread 1 stack 0x1000..0x100000"
  for (i = 0; i < 20000; i++) print "call 16 frame 0"
  print "stop 16 frame 0\nfault overflow"
}' > scenario
"$PROGRAM" make scenario --out made > /dev/null
test "$("$PROGRAM" show made/long.dump | grep -c ' scan (guess) ')" = 20000

# A file that's larger than memory, and isn't a dump, is skipped like any other. It has no blocks.
dd if=/dev/null of=core bs=1048576 seek=1000000 2> /dev/null
code=0
"$PROGRAM" group core made/many0.dump > groups 2> complaints || code=$?
rm core
test "$code" = 1
test "$(cat complaints)" = "crashdump: skipped core: this isn't a crash dump"
grep -q '^1 dump: ' groups
