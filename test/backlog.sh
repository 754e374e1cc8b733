#!/bin/sh
# Checks that symbols which no dump needs don't slow the built program, $PROGRAM, once they're read.
# Each run needs about a second, and would take minutes if they did.
set -eu

# There are 300 builds' symbols for each of 100 modules.
awk 'BEGIN {
  for (i = 0; i < 30000; i++) printf "module app%d %040x size 16\nfunction 0..16 f\n", i % 100, i
}' > scenario
"$PROGRAM" make scenario --out store > /dev/null

# This takes a command line, which has to print the same with those symbols as without them.
expect_quick() {
  "$PROGRAM" "$@" > expected
  timeout 30 "$PROGRAM" "$@" --symbols store > printed || { echo "$1 $2: exit $?"; exit 1; }
  cmp expected printed
}

awk 'BEGIN {
  for (m = 0; m < 200; m++) printf "module libsystem%d ff%038x size 16\n", m, m
  print "dump modules"
  for (m = 0; m < 200; m++) printf "load libsystem%d ff%038x at %d\n", m, m, m * 16
  print "thread 1 stack 0x8000..0x9000\nstop 4 frame 0\nfault abort"
}' > scenario
"$PROGRAM" make scenario --out made > /dev/null

# One dump stands for a backlog of 10,000, which would be slow to make.
expect_quick show $(awk 'BEGIN { for (d = 0; d < 10000; d++) print "made/modules.dump" }')
