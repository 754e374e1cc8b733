#!/bin/sh
# Runs README.md's examples through the built program, $PROGRAM, and compares all that it prints.
set -eu
here=$(dirname "$0")

{
  "$PROGRAM" make "$here/../examples/viewer.txt" --out demo
  "$PROGRAM" show demo/*.dump --symbols demo
  "$PROGRAM" group demo/*.dump --symbols demo
  "$PROGRAM" group demo/monday.dump demo/friday.dump --symbols demo \
    --shared "$here/../examples/shared.txt"
  "$PROGRAM" make "$here/../examples/parser.txt" --out parser
  "$PROGRAM" show parser/overflow.dump --symbols parser --fold
} > printed

diff "$here/example.expected" printed
