#!/bin/sh
# Groups 500 dumps.
. "$(dirname "$0")/helpers.sh"
. "$(dirname "$0")/large_app.sh"

{ large_app; many_dumps; } | make_into made

run group made/many*.dump --symbols made > groups
expect_lines 50 '^10 dumps: ' < groups
