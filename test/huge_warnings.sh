#!/bin/sh
# Groups a dump of 170 kB, whose warnings have 500 MB.
. "$(dirname "$0")/helpers.sh"

awk 'BEGIN {
  for (i = 0; i < 5000; i++) name = name "long_name_"
  print "module " name " 01 size 0x10000\nmodule app 02 size 256\ndump warned"
  print "load " name " 01 at 0x200000\nload app 02 at 0\nthread 1 stack 0x1000..0x100000"
  print "call 16 frame 4 linked"
  for (i = 0; i < 10000; i++) print "call 0x200000 frame 8 linked"
  print "stop 0x200000 frame 8 linked\nfault overflow"
  for (i = 0; i < 10000; i++) print "write $sp+" 12 * i " " 2097156 + 4 * i
}' | make_into made
echo 'module long_*' > list

"$PROGRAM" group made/warned.dump --shared list | expect_lines 10000 '^  calls may be missing'
