#!/bin/sh
# Scans past 64 MB of locals for a caller.
. "$(dirname "$0")/helpers.sh"
. "$(dirname "$0")/large_app.sh"

{
  large_app
  one_dump wide 'call app+16' 'stop 0xf00000 frame 0x4000000' 'fault bad jump'
} | make_into made

run show made/wide.dump --symbols made > report
expect_lines 1 '#1 .* scan (guess) .* f1 at a.c:2 in app' < report
