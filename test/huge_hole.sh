#!/bin/sh
# Scans across nearly 4 GB of missing memory for a caller.
. "$(dirname "$0")/helpers.sh"
. "$(dirname "$0")/large_app.sh"

{
  large_app
  one_dump hole 'call app+16' 'stop 0xf00000 frame 0' 'register sp 0' 'fault bad jump'
} | make_into made

run show made/hole.dump --symbols made > report
expect_lines 1 '#1 .* scan (guess) .* f1 at a.c:2 in app' < report
expect_lines 1 'the dump lacks the stack word at 0x10000000' < report
