# crashdump

`crashdump` helps a support engineer find out where a program crashed, and which crashes are the same.
It reads the crash dumps and symbol files of an invented machine, rebuilds each thread's call stack
with function names and lines, and groups the dumps that failed in the same place. Since the machine
isn't real, it also makes both kinds of file from text scenarios.

It says how it found each frame, marks its guesses, and never uses another build's symbols. The last
section, "What's proved and what's tested", says how far you can rely on that.

## Getting started

Run `stet build` in this folder, which writes the program to tmp/main. Then use `make` to create some
dumps and symbol files, here for five crashes of a picture viewer:

    $ tmp/main make examples/viewer.txt --out tmp/demo
    wrote viewer-5f3a91c2.sym
    wrote codec-77aa02.sym
    wrote monday.dump
    wrote tuesday.dump
    wrote wednesday.dump
    wrote thursday.dump
    wrote friday.dump

`show` prints the calls of each thread in a dump, innermost first:

    $ tmp/main show tmp/demo/monday.dump --symbols tmp/demo
    tmp/demo/monday.dump: bad write at 0x0, in thread 1

    Modules
      0x00400000  viewer, build 5f3a91c2: symbols match
      0x00500000  codec, build 77aa01: no symbols (ignored those for build 77aa02)

    Thread 1 (failed)
      pc=0x00400410 sp=0x0007ff58 fp=0x0007ffc0 r0=0x00000000 r1=0x00000000 r2=0x00000000 r3=0x00000000
      #0   0x00400410  registers           copy_pixels at pixels.c:9 in viewer
      #1   0x00400330  frame size          scale_rows at scale.c:54 in viewer
      #2   0x00400250  frame link          open_picture at picture.c:38 in viewer
      #3   0x00400120  frame size          main at main.c:12 in viewer
      end of the stack

    Thread 2
      pc=0x005001c8 sp=0x0006ffc8 fp=0x00000000 r0=0x00000000 r1=0x00000000 r2=0x00000000 r3=0x00000000
      #0   0x005001c8  registers           codec+0x1c8
      #1   0x00400410  scan (guess)        copy_pixels at pixels.c:9 in viewer
      #2   0x00500040  frame size (guess)  codec+0x40
      no caller could be found

Thread 1 failed in `copy_pixels`, at line 9 of pixels.c. There are no symbols for this build of
`codec`, so thread 2's callers are only guesses.

`group` lists the dumps that failed in each place, with the largest group first:

    $ tmp/main group tmp/demo/*.dump --symbols tmp/demo
    3 dumps: copy_pixels at pixels.c:9 in viewer
      tmp/demo/friday.dump: bad read at 0x41414141
      tmp/demo/monday.dump: bad write at 0x0
      tmp/demo/tuesday.dump: bad write at 0x4

    1 dump: 0x00000000, outside every module
      caller, by scan (guess): open_picture at picture.c:38 in viewer
      tmp/demo/thursday.dump: bad jump

    1 dump: codec+0x2a0, build 77aa01
      tmp/demo/wednesday.dump: division by zero

`--symbols` takes a symbol file or a folder of .sym files, and can be repeated. Subfolders aren't
searched. For a folder with no name that ends in `.sym`, `crashdump: FOLDER has no .sym files` is
printed on standard error, and the run goes on with the same output and exit code.

The exit code is 1 if a file couldn't be read or written, or a scenario or a list has a mistake, and
2 for a wrong command line. It's 101 if standard output couldn't be written, 141 if that's a closed
pipe, and 102 if memory ran out.

## Reading a stack

Each frame's line has its number, its address, how it was found and its place in the code. Frame 0 is
where the thread stopped, and each later address is that of a call instruction. A caller is found by
the first of these methods that works:

| Method | How |
|-|-|
| `frame size` | Symbols for the module's exact build give the distance to the return address. |
| `frame link` | fp points to a saved link, with a return address above it. |
| `scan (guess)` | It's the next word on the stack that could be a return address. It may be stale. |

If pc is outside every module, or isn't a multiple of 4, the thread has probably made a wild jump and
has no frame there. Its caller is then only looked for by a scan.

Every frame below a scanned one is marked `(guess)` too. A *warning* is a line that begins
`calls may be missing`. It says why a frame size led nowhere, or where a link or a scan crossed
missing memory or passed a possible call in a module. A stack ends with `end of the stack` if the
walk reached its outermost frame, and otherwise with `no caller could be found`.

A warning about the frame size comes first. If a link crosses missing memory, it then names the first
missing word. After that it names every possible call in a module that it passes, in a function or
not, from the innermost outward, and each address once.

## Repeated calls

A stack overflow can have thousands of frames. `show --fold` prints those that repeat just once:

    $ tmp/main make examples/parser.txt --out tmp/parser
    wrote parser-3c07.sym
    wrote overflow.dump
    $ tmp/main show tmp/parser/overflow.dump --symbols tmp/parser --fold
    tmp/parser/overflow.dump: stack overflow, in thread 1

    Modules
      0x00020000  parser, build 3c07: symbols match

    Thread 1 (failed)
      pc=0x00020120 sp=0x00008f88 fp=0x00008f8c r0=0x00000000 r1=0x00000000 r2=0x00000000 r3=0x00000000
      #0   0x00020120  registers           value at value.c:20 in parser
      #1   0x00020210  frame size          list at list.c:30 in parser
      #2   0x00020110  frame size          value at value.c:20 in parser
      ... #3 to #8 repeat #1 to #2 (4 rounds in all)
      #9   0x00020010  frame size          main at main.c:10 in parser
      end of the stack

A *round* is one to eight consecutive frames. The frames right after it *repeat* it if they have the
same addresses and the same warning lines, in the same order. They also need the same methods and
`(guess)` marks, so a fold never hides how a frame was found.

Each thread is folded outward from frame 0. A round that comes three or more times in a row is printed
once, and one line replaces all its whole repeats. If several lengths qualify, the one whose rounds
cover the most frames is taken, and the shortest on a tie. Frames keep their numbers, and a blamed
frame (see "Shared routines") is always printed. `group` doesn't take `--fold`.

## Groups

Two dumps failed in the same place if their failed threads stopped at:

- the same module name, function, file and line, in any build; or
- where no line is known, the same offset in the same module and build; or
- outside every module, the same address, with the same guessed caller and the same warnings.

Those warnings begin `calls may be missing`. They say that the scan for the caller crossed missing
memory, or name the first possible call that it passed.

`group` takes a path that's repeated letter for letter just once, where it first comes, and reports an
unreadable one once. Different paths are different dumps, even if they lead to one file, as `a.dump`
and `./a.dump` do. `show` prints a dump each time that it's named.

## Shared routines

Unrelated bugs can fail in one routine, such as abort, and one bug can fail at several places in a
library. To group dumps under the code that called such routines, list them, as examples/shared.txt
does:

    module codec
    function copy_*

`group` and `show` take `--shared FILE`, which can be repeated. The lists add up. These two dumps
both stopped in `copy_pixels`, and would otherwise make one group:

    $ tmp/main group tmp/demo/monday.dump tmp/demo/friday.dump --symbols tmp/demo \
        --shared examples/shared.txt
    1 dump: scale_rows at scale.c:54 in viewer
      tmp/demo/monday.dump: bad write at 0x0
        stopped: copy_pixels at pixels.c:9 in viewer

    1 dump: main at main.c:12 in viewer
      calls may be missing: a frame size leads nowhere
      tmp/demo/friday.dump: bad read at 0x41414141
        stopped: copy_pixels at pixels.c:9 in viewer

Each line of a list is `module NAME` or `function NAME`. Blank lines, indentation, comments and names
with spaces are as in scenarios. NAME matches a whole name, and case matters. A final `*` matches
any ending, even an empty one, and any other `*` is an ordinary character. A list that can't be read,
or has any other line, stops the run before anything is printed on standard output.

A frame is *shared* if a line matches its module's name, or the function name that `show` gives it.
If the failed thread stopped in a shared frame, or outside every module with a shared frame as its
guessed caller, the dump is *blamed* on the first later frame that isn't shared. That frame's place
heads its group, and `stopped:` gives frame 0's. Any other dump is grouped as in "Groups".

If the blamed frame is a guess, the heading is like `2 dumps (guess): PLACE`. The warnings between
frame 0 and the blamed frame go under the heading in `show`'s order, with no line repeated. Each is
`calls may be missing:` and one of:

- `the dump lacks part of the stack`
- `the link passes what may be PLACE (guess)`
- `the scan passes what may be PLACE (guess)`
- `a frame size leads nowhere`, if it led out of the stack or to something that isn't a return address

Blamed dumps share a group exactly when their blamed frames have the same place, both or neither are
guesses, and they have the same warnings in the same order. A dump that stopped at that very place
joins those with no guess and no warning. If the walk has no frame to blame, the dump is grouped as
in "Groups", and its group says `no caller outside the shared routines was found`.

With `--shared`, `show` adds `blamed: #N` after the failed thread's stack. N is the frame whose place
heads the dump's group, so it's 0 unless a caller is blamed.

## Caveats

- A call that was made from outside every module isn't found, and a link or a scan passes it with no
  warning. So its caller can be blamed in its place.
- A wild jump to a multiple of 4 in a module can't be told from an ordinary stop. The frame size or
  link that's then used can skip the real caller, and another can be blamed with no guess or warning.
- A list can't name just `operator*`, since its final star matches any ending.
- A group's count has commas from 1,000 on, as in `20,000 dumps:`.
- Every symbol file is held in memory, whether or not a dump needs it. A dump takes about twice its
  size, and more if it's mostly frames or possible calls.
- The reader sets no limit on the size of a file, a name or a build identifier. A file that doesn't
  fit in memory ends the run, and long names take time at every frame. A group's warnings are never
  cut short, so a small dump can print a lot, but a long name doesn't cost memory again for each
  warning.
- `make` leaves older files in `--out`, and can stop partway if a file can't be written. Either way,
  the folder can end up with files from two versions of a scenario.
- `make` names a symbol file after its module's name and build, so those have to fit in a file's name.
- An `--out` path with `..` after a missing folder is refused with `access is denied`.

## The machine

The machine is little-endian, and its addresses, registers and instructions all have 32 bits. An
instruction starts at a multiple of 4. The registers are pc, sp, fp and r0 to r3.

The stack grows down, and its top word is a zero. A call pushes the address of the next instruction,
and the function's *frame* goes below that. A *linked* frame saves the caller's fp in its top word and
points fp at it. Any other frame leaves fp alone.

A .dump or .sym file is `CDMP` or `CSYM`, a record in Stet's binary format (src/dump.stet and
src/symbols.stet), and a little-endian CRC-32 of all that.

## Scenarios

examples/viewer.txt is a whole scenario. Each line is a statement, indentation doesn't matter, and a
word that starts with `#` begins a comment. Numbers are decimal or `0x` hex, and a RANGE such as
`0x10..0x20` leaves out its end. A BUILD or BYTES is pairs of hex digits.

| Statement | Meaning |
|-|-|
| **`module NAME BUILD size N`** | Defines a module. If any of the next three follow, it gets the file NAME-BUILD.sym. |
| `function RANGE NAME` | Names the code at these offsets. The name may have spaces. |
| `line RANGE FILE:LINE` | Gives its source line. |
| `frame RANGE SIZE [linked]` | Gives its frame's size in bytes, counting the link but not the return address. |
| **`dump NAME`** | Starts the file NAME.dump. |
| `load NAME BUILD at N` | Loads a module that was defined above. |
| `memory ADDRESS BYTES...` | Adds a piece of memory. |
| **`thread N stack RANGE`** | Starts a thread, after the dump's loads and memory. The dump gets the part of the stack that's in use. |
| `call ADDRESS [frame SIZE [linked]]` | A call instruction, outermost first. `frame` is for code whose module doesn't give one, or overrides it. |
| `stop ADDRESS [frame SIZE [linked]]` | Where the thread stopped. The statements below come after it. |
| `fault REASON` | Makes this the thread that failed. A dump has exactly one. |
| `register NAME VALUE` | Sets a register. |
| `write ADDRESS VALUE...` | Overwrites words of the thread's frames. Locals otherwise hold 0xa5a5a5a5. |
| `omit RANGE` | Leaves these bytes of the stack out of the dump. |

In a dump, an ADDRESS, a VALUE or an end of `omit`'s range can be a number or `MODULE+N`. After
`stop` it can also be `$sp+N`, which counts from where the calls left sp.

## What's proved and what's tested

These five promises are proved for every dump and every set of symbols:

1. No function, line or frame size is ever taken from another build's symbols.
2. Memory that the dump doesn't hold is never read, as zeros or as anything else.
3. Each frame was found in the way that it says. It's a guess exactly when it or an earlier frame was
   found by a scan.
4. Each dump that's grouped is in exactly one group, with all the others that have the same place and
   the same doubts, and no more.
5. No damaged file can make `show` or `group` panic, and decoding a file and walking a stack always
   end. A run can still run out of memory, and no time limit is proved.

One more is proved only for a stack that hasn't been overwritten, on the suppositions under "Real
calls":

6. A frame that isn't a guess is a call that was really made, and no call is skipped between two such
   frames without a warning.

The proofs are about the stacks and groups that the program works out. Finding the files, reading the
lists and printing the results are only tested, and so is `make`. To check it all, run
`stet prove --thorough` and then `stet test --thorough --scripts`.

### Real calls

These are proved of the calls that were really made, whatever their locals hold:

- Promise 6 holds however many symbols or bytes are missing. There's also a warning if a call is
  skipped between a frame that isn't a guess and the end of the stack.
- If pc is a multiple of 4, the stack is all there, and every frame is in a module and has a known
  size or a link at an address other than zero, the walk gives exactly those calls, with no guesses.
- A blamed dump with no guess and no warning is under the innermost real call that isn't shared.

All three suppose that:

- the stack was laid out as "The machine" says, and the thread began with fp at zero;
- no register, return address or link was overwritten;
- every call was made from a module, and the symbols' frames are right, which they needn't be after a
  wild jump; and
- if the stack overflowed, only the innermost frame's locals are below it.

If any of that is false, a frame that isn't a guess can be wrong, or skip a call with no warning.

### The rest of what's proved

These are proved of every stack:

- An address gets the function and the line whose ranges have it, whenever its build's symbols have
  any.
- Every caller comes from a word of the thread's own stack, and so does the zero that ends it.
- A caller is found by the first method that works, and a scan takes the nearest return address.
  NOTES.md says which links and addresses count. A walk gives up only if no method works, and reaches
  the end of the stack only if its last frame's size or link leads to the top word.
- If pc isn't a multiple of 4, frame 0's caller is only looked for by a scan, so every caller is a
  guess.
- A frame gets a warning if its size leads nowhere. A link or a scan names the first missing word that
  it crosses. A link names every possible call in a module that it passes, and a scan at least one.
- What a warning says about the dump is true, though the call that it names may be stale.
- Each method's label names that method, and says `(guess)` for a guess.
- Folding keeps each frame or counts it in exactly one fold, in order, and always keeps the blamed
  frame. A fold has at least three whole rounds of at most eight frames. A replaced frame has the
  address, method and guess mark of the frame a round before it, and warnings that are worded alike.

These are proved of every group:

- Two addresses have the same place exactly when "Groups" says so.
- Unless it's blamed on a caller, a dump's place is where its failed thread stopped. If that's outside
  every module, its guessed caller is the walk's second frame, and its warnings are the first frame's.
- A list's NAME matches just that name, or with a final `*`, just the names that start that way.
- Given which frames are shared, a dump is blamed exactly when "Shared routines" says so, and on
  that frame. It then has that frame's place and guess mark. It has every warning from the frames on
  the way there, with none repeated, and has none if they have none.
- The doubts in promise 4 are the guess mark, the guessed caller and the warnings. Blamed dumps'
  warnings are the same exactly when they're worded alike, and others' when they name the same places.
- Grouping always ends, and the largest group comes first.

### What's only tested

- Every frame, guess mark, warning, fold and readable dump reaches the printed text, and the rest of
  that text is right.
- Warnings are worded as this page says. Blamed dumps and folds compare warnings by their wording, so
  it isn't proved that they tell different warnings apart.
- Scans find the real calls when there are no stale addresses, except that a call in none of its
  module's functions is only named in a warning. A scan names the first call that it passes.
- A link's warnings come in order and once each. A blamed dump's come in order, and each is from a
  frame on the way to the blamed one.
- Every round that qualifies is folded, by the right length.
- Groups of one size keep the command line's order, and `group` takes a repeated path once.
- Lists are read correctly, and a frame is looked up by its module's and its function's printed names.
- Scenarios make the files that they describe, with stacks laid out as "Real calls" supposes. Those
  files are found and read back, and a folder that has none is reported.
- Neither a report nor the text of its warnings or a group's is held in memory, and a huge file of the
  wrong kind is skipped.
- A long build identifier in a dump doesn't slow down each frame, and once they're read, symbol files
  that no dump needs don't slow down a run.

A file's checksum, and its rules such as that a table's ranges or two threads' stacks don't overlap,
are checked whenever it's read.
