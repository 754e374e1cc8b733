#!/bin/sh
# Checks that symbols which no dump needs don't slow the built program, $PROGRAM, once they're read.
# Each run needs about a second, and would take minutes if they did.
. "$(dirname "$0")/helpers.sh"

# There are 300 builds' symbols for each of 100 modules.
awk 'BEGIN {
  for (i = 0; i < 30000; i++) printf "module app%d %040x size 16\nfunction 0..16 f\n", i % 100, i
}' | make_into store

# This takes a command line, which has to print the same with those symbols as without them.
expect_store_is_ignored() {
  run "$@" > expected
  run "$@" --symbols store > printed
  expect_same expected printed
}

awk 'BEGIN {
  for (m = 0; m < 200; m++) printf "module libsystem%d ff%038x size 16\n", m, m
  print "dump modules"
  for (m = 0; m < 200; m++) printf "load libsystem%d ff%038x at %d\n", m, m, m * 16
  print "thread 1 stack 0x8000..0x9000\nstop 4 frame 0\nfault abort"
}' | make_into made

# One dump stands for a backlog of 10,000, which would be slow to make.
expect_store_is_ignored show $(awk 'BEGIN { for (d = 0; d < 10000; d++) print "made/modules.dump" }')

# Each of these dumps has 300,000 of something else that's looked up in the symbols.
awk 'BEGIN {
  count = 300000
  for (m = 0; m < count; m++) printf "module lib%d ff%06x size 16\n", m, m
  print "module wide fe size " count * 4 "\nmodule own fd size 16"
  opening = "\nload wide fe at 0x1000\nload own fd at 0\nthread 0 stack 0x1000000..0x2000000"
  closing = "stop wide+0 frame 0\nfault abort"

  print "dump loads"
  for (m = 0; m < count; m++) printf "load lib%d ff%06x at %d\n", m, m, (count + m) * 16
  print opening "\n" closing

  print "dump threads" opening "\n" closing
  for (i = 1; i <= count; i++) print "thread " i " stack " i * 4 ".." i * 4 + 4 "\nstop 4 frame 0"

  print "dump frames" opening "\ncall own+0 frame 0"
  for (i = 0; i < count; i++) print "call wide+" i * 4 " frame 0"
  print closing

  print "dump warnings" opening "\ncall own+0 frame 0\ncall wide+0 frame 4 linked"
  for (i = 0; i < count; i++) print "call wide+" i * 4 " frame 0"
  print closing
}' | make_into made

echo 'module wide' > list
for name in loads threads frames warnings; do
  expect_store_is_ignored show made/$name.dump --shared list --fold
  expect_store_is_ignored group made/$name.dump --shared list
done
