#!/bin/sh
# Checks that the built program, $PROGRAM, doesn't pay for a long build identifier at every frame.
# Each run needs under a second, and would take minutes if it did.
set -eu

awk 'BEGIN {
  for (i = 0; i < 30; i++) printf "module other%d %02x size 4\nfunction 0..4 f\n", i, i
  for (build = "ab"; length(build) < 32000000; build = build build);
  print "module app " build " size 256"

  print "dump scanned\nload app " build " at 0x1000\nthread 1 stack 0x10000..0x1000000"
  for (i = 0; i < 200000; i++) print "call app+16 frame 0"
  print "stop 0 frame 0\nfault bad jump"
}' > scenario
"$PROGRAM" make scenario --out made > /dev/null

timeout 30 "$PROGRAM" group made/scanned.dump --symbols made > printed
grep -q '^  caller, by scan (guess): app+0x10, build abab' printed
