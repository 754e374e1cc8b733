# Notes

## Open questions
- SPEC.md leaves the machine, the two file formats and the scenario language to be invented.
  README.md describes the ones that were chosen.

## Rules that must always hold
1. I'm never shown a name, a line or a caller that was worked out from another build's symbols.
2. Every frame tells me truthfully how it was found. A scanned frame is marked as a guess, and so
   is every frame that was reached through it.
3. Memory that the dump doesn't hold is never read as zeros, or as anything else.
4. If the symbols and the stack are all there, I get exactly the calls that were made, on README.md's
   suppositions about real calls and if pc is a multiple of 4.
5. No dump or symbol file, however damaged, crashes the reader or keeps it walking forever.
6. Two dumps share a group exactly when they failed in the same place, with the same doubts. A dump
   that's blamed on a caller of the shared routines counts as having failed there.
7. Whatever the lists of shared routines say, every readable dump is in exactly one group.
8. A blamed dump whose group has no guess and no warning is under the innermost real call that isn't
   shared, on README.md's suppositions about real calls.
9. With `--fold`, every frame is either printed or replaced by exactly one fold line, in order.
10. The blamed frame is always printed.
11. A small dump can't end a whole run. A group's warnings are never cut short, and a long name
    doesn't cost memory again for each of them.
12. If pc isn't a multiple of 4, every caller in that thread is marked as a guess.
13. A link never passes a possible call in a module without naming it, or missing memory without
    saying so.
14. However often I repeat a path, `group` prints the same.

## Other rules
- Calls made from outside every module needn't be found, as such a return address looks like any
  other number. A link or a scan that passes one gives no warning, and a frame size that leads to
  one says that it isn't a return address.
- There's no limit on the size of a file, a name or a build identifier. That leaves an exception to
  rules 5 and 7: a file that starts as the right kind, and doesn't fit in memory, ends the run. And
  every frame, and every call that a link passes, takes time for the length of its names, and at worst
  for that of the symbol files' longest build identifier.
- Lists of shared routines are read before any other file. A list has to be UTF-8, and only its
  first bad line is reported.
- A list's names, a blamed dump's warnings, and the warning lines of frames that may be folded, are
  compared as they're printed, with U+FFFD for each control character.
- Symbols match by build identifier alone, whatever the file or the module is called.
- A dump or symbol file that can't be read is reported and skipped, and the run exits with 1. A
  `--symbols` path that doesn't exist stops the run, and so do two files that disagree about a build,
  even if only on its module's name, or if no dump has that build.
- `group` takes a repeated `--symbols` path once too, so it reports a bad file or an empty folder once.
  `show` reports it each time.
- A link that leads out of a `--symbols` folder isn't followed.
- A return address has to be a multiple of 4, and come right after an instruction in a module. For
  a scan, that instruction also has to be in a function if the module has symbols.
- A link is trusted only if it's aligned, is in the stack at or above sp, isn't at address zero, and
  holds zero or a higher address in the stack.
- A scan names only the first possible call that it passes.
- If a frame size leads to a missing word, and that's also the first that the link or the scan then
  crosses, it's named once.
- If sp is outside the thread's stack, links and scans may use the whole stack.
- A scan crosses missing memory and says so. It stops only at the top of the thread's stack.
- `show` prints the failed thread first. `group` prints the largest group first, and otherwise keeps
  the order of the command line.
- Control characters in names and reasons are printed as U+FFFD.
- `make` writes nothing if the scenario has a mistake. It replaces files of the same names, each one
  atomically, but never the scenario itself.
- A module's or a dump's name in a scenario has only letters, digits, `_`, `-` and `.`, and doesn't
  start with `.`.
