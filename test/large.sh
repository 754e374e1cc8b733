#!/bin/sh
# Runs a deep stack, a long scan, a huge hole, many dumps, long lists, a huge report, a long link and
# a huge file through the built program, $PROGRAM.
set -eu

awk 'BEGIN {
  count = 200000
  print "module app 01 size " count * 16
  for (i = 0; i < count; i++) {
    range = i * 16 ".." (i + 1) * 16
    print "function " range " f" i "\nline " range " a.c:" i + 1 "\nframe " range " 8"
  }

  opening = "\nload app 01 at 0\nthread 1 stack 0x10000000..0x100000000"
  print "dump deep" opening
  for (i = 0; i < count - 1; i++) print "call app+" i * 16
  print "stop app+" i * 16 "\nfault overflow"

  print "dump wide" opening "\ncall app+16\nstop 0xf00000 frame 0x4000000\nfault bad jump"
  print "dump hole" opening "\ncall app+16\nstop 0xf00000 frame 0\nregister sp 0\nfault bad jump"
  for (i = 0; i < 500; i++) print "dump many" i opening "\nstop app+" i % 50 * 16 "\nfault bad read"
}' > scenario
"$PROGRAM" make scenario --out made > /dev/null

"$PROGRAM" show made/deep.dump --symbols made > deep
test "$(grep -c ' frame size  ' deep)" = 199999
test "$(tail -n 1 deep)" = '  end of the stack'
timeout 30 "$PROGRAM" show made/deep.dump --symbols made --fold | cmp - deep
"$PROGRAM" show made/deep.dump > scanned
test "$(grep -c ' scan (guess) ' scanned)" = 199999

for name in wide hole; do
  "$PROGRAM" show made/$name.dump --symbols made > $name
  grep -q '#1 .* scan (guess) .* f1 at a.c:2 in app' $name
done
grep -q 'the dump lacks the stack word at 0x10000000' hole

"$PROGRAM" group made/many*.dump --symbols made > groups
test "$(grep -c '^10 dumps: ' groups)" = 50

# Each frame of the deep stack is tried against a long list, and only f0 isn't on it.
awk 'BEGIN {
  for (i = 1; i < 100000; i++) print "module m" i "*\nfunction g" i "*\nfunction f" i
  print "function f1*"
}' > list
timeout 30 "$PROGRAM" show made/deep.dump --symbols made --shared list > deep
test "$(tail -n 1 deep)" = '  blamed: #199999'
timeout 30 "$PROGRAM" group made/deep.dump made/many*.dump --symbols made --shared list > groups
test "$(grep -c '^11 dumps: f0 at a.c:1 in app$' groups)" = 1
test "$(grep -c '^  no caller outside the shared routines was found$' groups)" = 49

# This dump has 130 kB, and its report has 1 GB.
awk 'BEGIN {
  for (i = 0; i < 5000; i++) name = name "long_name_"
  print "module " name " 01 size 256\ndump long\nload " name " 01 at 0\nthread 1 stack 0x1000..0x100000"
  for (i = 0; i < 20000; i++) print "call 16 frame 0"
  print "stop 16 frame 0\nfault overflow"
}' > scenario
"$PROGRAM" make scenario --out made > /dev/null
test "$("$PROGRAM" show made/long.dump | grep -c ' scan (guess) ')" = 20000
timeout 30 "$PROGRAM" show made/long.dump --fold > folded
test "$(grep -c '^  #' folded)" = 2
grep -qxF '  ... #2 to #20000 repeat #1 (20000 rounds in all)' folded

# This dump has 170 kB, and its group's warnings have 500 MB.
awk 'BEGIN {
  for (i = 0; i < 5000; i++) name = name "long_name_"
  print "module " name " 01 size 0x10000\nmodule app 02 size 256\ndump warned"
  print "load " name " 01 at 0x200000\nload app 02 at 0\nthread 1 stack 0x1000..0x100000"
  print "call 16 frame 4 linked"
  for (i = 0; i < 10000; i++) print "call 0x200000 frame 8 linked"
  print "stop 0x200000 frame 8 linked\nfault overflow"
  for (i = 0; i < 10000; i++) print "write $sp+" 12 * i " " 2097156 + 4 * i
}' > scenario
"$PROGRAM" make scenario --out made > /dev/null
echo 'module long_*' > list
test "$("$PROGRAM" group made/warned.dump --shared list | grep -c '^  calls may be missing')" = 10000

# One link passes 500,000 calls, each of them twice. In the second dump it first crosses a huge hole.
awk 'BEGIN {
  count = 500000
  print "module lib 01 size " count * 4 "\nmodule app 02 size 256"
  for (d = 0; d < 2; d++) {
    print "dump link" d "\nload lib 01 at 0x1000\nload app 02 at 0"
    print "thread 1 stack 0x10000000..0x100000000\ncall 16 frame 0\ncall 0x1000 frame 4 linked"
    for (i = 0; i < 2 * count; i++) print "call lib+" i % count * 4 " frame 0"
    print "stop lib+0 frame 0\nfault overflow" (d ? "\nregister sp 0" : "")
  }
}' > scenario
"$PROGRAM" make scenario --out made > /dev/null
echo 'module lib' > list
for command in 'show --fold' 'group --shared list'; do
  for holes in 0 1; do
    timeout 30 "$PROGRAM" $command made/link$holes.dump > printed
    test "$(grep -c ' the link passes what may be lib+' printed)" = 500000
    test "$(grep -c ' the dump lacks ' printed)" = $holes
  done
done

# A file of the wrong kind is skipped like any other, even if it's larger than memory.
# This takes its first bytes, the kind that's wanted, and the arguments that lead to it.
expect_skipped() {
  printf %s "$1" > huge/file.sym
  dd if=/dev/null of=huge/file.sym bs=1048576 seek=1000000 2> /dev/null  # a hole, with no blocks
  for command in show group; do
    code=0
    "$PROGRAM" $command $3 made/many0.dump > printed 2> complaints || code=$?
    test "$code" = 1 || { echo "$command $3 exited with $code"; exit 1; }
    test "$(cat complaints)" = "crashdump: skipped huge/file.sym: this isn't a $2"
    "$PROGRAM" $command made/many0.dump | diff - printed
  done
}

mkdir huge
trap 'rm -r huge' EXIT
for start in '' CDM CSYM; do expect_skipped "$start" 'crash dump' huge/file.sym; done
for start in '' CSY CDMP; do
  expect_skipped "$start" 'symbol file' '--symbols huge/file.sym'
  expect_skipped "$start" 'symbol file' '--symbols huge'
done
