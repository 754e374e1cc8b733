#!/bin/sh
# Checks that the built program, $PROGRAM, doesn't pay for a long build identifier at every frame,
# gap or thread. Each run needs about a second, and would take minutes if it did.
. "$(dirname "$0")/helpers.sh"

awk 'BEGIN {
  count = 200000
  for (i = 0; i < 30; i++) printf "module other%d %02x size 4\nfunction 0..4 f\n", i, i
  for (build = "ab"; length(build) < 32000000; build = build build);
  print "module app " build " size 256"

  opening = "\nload app " build " at 0x1000\nthread 0 stack 0x1000000..0x2000000"
  print "dump scanned" opening
  for (i = 0; i < count; i++) print "call app+16 frame 0"
  print "stop 0 frame 0\nfault bad jump"

  print "dump passed" opening
  for (i = 0; i < count; i++) print "call app+16 frame 4 linked\ncall app+32 frame 0"
  print "stop 0 frame 0\nfault bad jump"

  print "dump blamed\nload other0 00 at 0x2000" opening "\ncall other0+0 frame 4 linked"
  for (i = 0; i < count; i++) print "call app+16 frame 4 linked\ncall app+32 frame 0"
  print "call app+16 frame 4 linked\nstop app+32 frame 0\nfault bad read"

  print "dump threads" opening "\nstop app+16 frame 0\nfault bad read"
  for (i = 1; i <= count; i++) {
    print "thread " i " stack " i * 4 ".." i * 4 + 4 "\nstop app+32 frame 0"
  }
}' | make_into made

# This takes a command, a dump, a pattern, and how many lines have to match it, both with the
# other modules' symbols and without them.
expect_matches() {
  for symbols in '' '--symbols made'; do
    run $1 made/$2.dump $symbols > printed
    expect_lines $4 "$3" < printed
  done
}

expect_matches show scanned ' scan (guess) .* app+0x10$' 200000
expect_matches show passed ' the link passes what may be app+0x10 \| app+0x20$' 400000
expect_matches show threads ' registers .* app+0x20$' 200000
expect_matches group scanned '^  caller, by scan (guess): app+0x10, build abab' 1
expect_matches group passed '^  caller, by scan (guess): app+0x20, build abab' 1

echo 'module app' > list
expect_matches 'show --shared list' blamed '^  blamed: #200001$' 1
expect_matches 'group --shared list' blamed ' the link passes what may be app+0x10, build abab' 1
