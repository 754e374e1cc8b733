#!/bin/sh
# One link passes 500,000 calls, each of them twice. In the second dump it first crosses a huge hole.
. "$(dirname "$0")/helpers.sh"

awk 'BEGIN {
  count = 500000
  print "module lib 01 size " count * 4 "\nmodule app 02 size 256"
  for (d = 0; d < 2; d++) {
    print "dump link" d "\nload lib 01 at 0x1000\nload app 02 at 0"
    print "thread 1 stack 0x10000000..0x100000000\ncall 16 frame 0\ncall 0x1000 frame 4 linked"
    for (i = 0; i < 2 * count; i++) print "call lib+" i % count * 4 " frame 0"
    print "stop lib+0 frame 0\nfault overflow" (d ? "\nregister sp 0" : "")
  }
}' | make_into made
echo 'module lib' > list

for command in 'show --fold' 'group --shared list'; do
  for holes in 0 1; do
    run $command made/link$holes.dump > printed
    expect_lines 500000 ' the link passes what may be lib+' < printed
    expect_lines $holes ' the dump lacks ' < printed
  done
done
