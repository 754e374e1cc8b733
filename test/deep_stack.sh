#!/bin/sh
# Shows a stack of 200,000 different frames, by their sizes and by scans.
. "$(dirname "$0")/helpers.sh"
. "$(dirname "$0")/large_app.sh"

{ large_app; deep_dump; } | make_into made

run show made/deep.dump --symbols made > sized
expect_lines 199999 ' frame size  ' < sized
expect_last_line '  end of the stack' < sized

run show made/deep.dump --symbols made --fold > folded
expect_same sized folded

run show made/deep.dump > scanned
expect_lines 199999 ' scan (guess) ' < scanned
