#!/bin/sh
# Shows a dump of 130 kB, whose report has 1 GB.
. "$(dirname "$0")/helpers.sh"

awk 'BEGIN {
  for (i = 0; i < 5000; i++) name = name "long_name_"
  print "module " name " 01 size 256\ndump long\nload " name " 01 at 0\nthread 1 stack 0x1000..0x100000"
  for (i = 0; i < 20000; i++) print "call 16 frame 0"
  print "stop 16 frame 0\nfault overflow"
}' | make_into made

"$PROGRAM" show made/long.dump | expect_lines 20000 ' scan (guess) '

run show made/long.dump --fold > folded
expect_lines 2 '^  #' < folded
expect_lines 1 '^  \.\.\. #2 to #20000 repeat #1 (20000 rounds in all)$' < folded
