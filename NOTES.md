# Notes

## Rules that must always hold
1. I'm never shown a name, a line or a caller that was worked out from another build's symbols.
2. Every frame tells me truthfully how it was found. A scanned frame is marked as a guess, and so is
   every frame that was reached through it, and every caller in a thread whose pc isn't a multiple
   of 4.
3. Memory that the dump doesn't hold is never read as zeros, or as anything else.
4. If the symbols and the stack are all there, I get exactly the calls that were made, on README.md's
   suppositions about real calls and if pc is a multiple of 4.
5. A link never passes a possible call in a module without naming it, or missing memory without
   saying so.
6. Whatever the lists of shared routines say, every readable dump is in exactly one group, which it
   shares with just those that failed in the same place, with the same doubts. A dump that's blamed
   on a caller of the shared routines counts as having failed there.
7. A blamed dump whose group has no guess and no warning is under the innermost real call that isn't
   shared, on README.md's suppositions about real calls.
8. However often I repeat a path, `group` prints the same.
9. With `--fold`, every frame is either printed or replaced by exactly one fold line, in order, and
   the blamed frame is always printed.
10. No dump or symbol file, however damaged, crashes the reader or keeps it walking forever, and a
    small dump can't end a whole run: a group's warnings are never cut short, but a long name doesn't
    cost memory again for each of them. The one exception, to this rule and to rule 6, is that a file
    which starts as the right kind, and doesn't fit in memory, ends the run.

## Other rules

### Reading the inputs
- Lists of shared routines are read before any other file. A list has to be UTF-8, and only its
  first bad line is reported.
- Symbols match by build identifier alone, whatever the file or the module is called.
- A dump or symbol file that can't be read is reported and skipped, and the run exits with 1. A
  `--symbols` path that doesn't exist stops the run, and so do two files that disagree about a build,
  even if only on its module's name, or if no dump has that build.
- If a `--symbols` path is repeated, `group` reports its bad file or empty folder once, and `show`
  each time.
- A link that leads out of a `--symbols` folder isn't followed.

### Walking a stack
- A return address has to be a multiple of 4, and come right after an instruction in a module. So a
  frame size that leads to a call from outside every module says that it isn't a return address. For
  a scan, the instruction also has to be in a function if the module has symbols.
- A link is trusted only if it's aligned, is in the stack at or above sp, isn't at address zero, and
  holds zero or a higher address in the stack.
- If sp is outside the thread's stack, links and scans may use the whole stack.
- A scan gives up only at the top of the thread's stack, and names only the first possible call that
  it passes.
- If a frame size leads to a missing word, and that's also the first that the link or the scan then
  crosses, it's named once.
- Every frame, and every call that a link passes, takes time for the length of its names, and at worst
  for that of the symbol files' longest build identifier.

### Printing
- `show` prints the failed thread first. `group` prints the largest group first, and otherwise keeps
  the order of the command line.
- Control characters in names and reasons are printed as U+FFFD. A list's names, a blamed dump's
  warnings, and the warning lines of frames that may be folded, are compared as they're printed.
- The warnings of a dump that's grouped outside every module are compared by the places that they
  name, so two such groups can be printed alike.

### Making files
- `make` writes nothing if the scenario has a mistake. It replaces files of the same names, each one
  atomically, but never the scenario itself.
- A module's or a dump's name in a scenario has only letters, digits, `_`, `-` and `.`, and doesn't
  start with `.`.
