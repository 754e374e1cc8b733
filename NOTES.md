# Notes

## Open questions
- SPEC.md doesn't say what "the same place" is. It's taken to be the place of the failing
  instruction, whatever called it. So failures in one shared routine, such as an abort, make one
  group.
- SPEC.md leaves the machine, the two file formats and the scenario language to be invented.
  README.md describes the ones that were chosen.

## Rules that must always hold
1. I'm never shown a name, a line or a caller that was worked out from another build's symbols.
2. Every frame tells me truthfully how it was found. A scanned frame is marked as a guess, and so
   is every frame that was reached through it.
3. Memory that the dump doesn't hold is never read as zeros, or as anything else.
4. If the symbols and the stack are all there, I get exactly the calls that were made.
5. No dump or symbol file, however damaged, crashes the reader or keeps it walking forever.
6. Two dumps share a group exactly when they failed in the same place, and no dump is left out.
