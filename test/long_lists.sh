#!/bin/sh
# Tries each frame of a deep stack against a long list of shared routines. Only f0 isn't on it.
. "$(dirname "$0")/helpers.sh"
. "$(dirname "$0")/large_app.sh"

{ large_app; deep_dump; many_dumps; } | make_into made
awk 'BEGIN {
  for (i = 1; i < 100000; i++) print "module m" i "*\nfunction g" i "*\nfunction f" i
  print "function f1*"
}' > list

run show made/deep.dump --symbols made --shared list > report
expect_last_line '  blamed: #199999' < report

run group made/deep.dump made/many*.dump --symbols made --shared list > groups
expect_lines 1 '^11 dumps: f0 at a.c:1 in app$' < groups
expect_lines 49 '^  no caller outside the shared routines was found$' < groups
