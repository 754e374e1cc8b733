# crashdump

Reads an invented machine's crash dumps and symbol files, rebuilds each thread's call stack with
function names and lines, and groups the dumps that failed in the same place. It also creates both
kinds of file from text scenarios.

Build it with `stet build`, which writes tmp/main. Then:

    tmp/main make examples/viewer.txt --out tmp/demo
    tmp/main show tmp/demo/monday.dump --symbols tmp/demo
    tmp/main group tmp/demo/*.dump --symbols tmp/demo

`--symbols` takes a symbol file or a folder of .sym files, and can be repeated. The exit code is 1
if a file couldn't be read or written, or a scenario has a mistake, and 2 for a wrong command line.
It's 101 if standard output couldn't be written, 141 if that's a closed pipe, and 102 if memory ran
out.

## Reading a stack

    #0   0x00400410  registers           copy_pixels at pixels.c:9 in viewer
    #1   0x00400330  frame size          scale_rows at scale.c:54 in viewer
    #2   0x00400250  frame link          open_picture at picture.c:38 in viewer
    #3   0x00400120  frame size          main at main.c:12 in viewer
    end of the stack

Frame 0 is where the thread stopped, and each later address is that of a call instruction. A caller
is found by the first of these that works:

| Method | How |
|-|-|
| `frame size` | Symbols for the module's exact build give the distance to the return address. |
| `frame link` | fp points to a saved link, with a return address above it. |
| `scan (guess)` | It's the next word on the stack that could be a return address. It may be stale. |

Every frame below a scanned one is marked `(guess)` too. A line that begins `calls may be missing`
says why a frame size led nowhere, or where a link or a scan crossed missing memory or passed a
possible call in a module. A stack ends with `end of the stack` if the walk reached its outermost
frame, and otherwise with `no caller could be found`.

## Groups

Two dumps failed in the same place if their failed threads stopped at:

- the same module name, function, file and line, in any build; or
- where no line is known, the same offset in the same module and build; or
- outside every module, the same address, with the same guessed caller and the same warnings.

Those warnings begin `calls may be missing`. They say that the scan for the caller crossed missing
memory, or name the first possible call that it passed.

## The machine

It's little-endian, and addresses, registers and instructions all have 32 bits. The registers are
pc, sp, fp and r0 to r3. The stack grows down, and its top word is a zero. A call pushes the address
of the next instruction, and the function's *frame* goes below that. A *linked* frame saves the
caller's fp in its top word and points fp at it. Any other frame leaves fp alone.

A .dump or .sym file is `CDMP` or `CSYM`, a record in Stet's binary format (src/dump.stet and
src/symbols.stet), and a little-endian CRC-32 of all that.

## Scenarios

examples/viewer.txt is a whole one. Each line is a statement, indentation doesn't matter, and a word
that starts with `#` begins a comment. Numbers are decimal or `0x` hex, and a RANGE such as
`0x10..0x20` leaves out its end. A BUILD or BYTES is pairs of hex digits.

| Statement | Meaning |
|-|-|
| **`module NAME BUILD size N`** | Defines a module. If any of the next three follow, it gets the file NAME-BUILD.sym. |
| `function RANGE NAME` | Names the code at these offsets. The name may have spaces. |
| `line RANGE FILE:LINE` | Gives its source line. |
| `frame RANGE SIZE [linked]` | Gives its frame's size in bytes, counting the link but not the return address. |
| **`dump NAME`** | Starts the file NAME.dump. |
| `load NAME BUILD at N` | Loads a module that was defined above. |
| `memory ADDRESS BYTES...` | Adds a piece of memory. |
| **`thread N stack RANGE`** | Starts a thread, after the dump's loads and memory. The dump gets the part of the stack that's in use. |
| `call ADDRESS [frame SIZE [linked]]` | A call instruction, outermost first. `frame` is for code whose module doesn't give one, or overrides it. |
| `stop ADDRESS [frame SIZE [linked]]` | Where the thread stopped. The statements below come after it. |
| `fault REASON` | Makes this the thread that failed. A dump has exactly one. |
| `register NAME VALUE` | Sets a register. |
| `write ADDRESS VALUE...` | Overwrites words of the thread's frames. Locals otherwise hold 0xa5a5a5a5. |
| `omit RANGE` | Leaves these bytes of the stack out of the dump. |

In a dump, an ADDRESS, a VALUE or an end of `omit`'s range can be a number or `MODULE+N`. After
`stop` it can also be `$sp+N`, which counts from where the calls left sp.

## What's proved and what's tested

Proved, for every dump and set of symbols:

- A function, a line or a frame size is only ever taken from symbols whose build identifier equals
  the module's. An address gets the function and the line whose ranges have it, whenever there are
  any.
- Reading a word gives an answer only if the dump holds all four of its bytes. Every caller comes
  from such a word, inside the thread's own stack, and so does the zero that ends a stack.
- Each frame was found as it says, and by the first method that works: its callee's frame size, then
  a link that NOTES.md's rules trust, then the nearest plausible word. A walk gives up only if none
  works, and reaches the end of the stack only if its last frame's size or link leads to the top word.
- A walk reports a gap wherever a frame size leads nowhere, or a link or a scan crosses missing
  memory or passes a return address into any module. What a gap says about the dump is true, though
  the call that it names may be stale.
- A frame is a guess exactly when it or an earlier one was scanned. Each method's label names that
  method, and says `(guess)` for a guess.
- Decoding a file, walking a stack and grouping always end, though no time limit is proved. `show`
  and `group` never panic, though they can run out of memory, since they hold a whole file once its
  first four bytes are right.
- Two addresses have the same place exactly when "Groups" says so. A dump's place is where its failed
  thread stopped. Its guessed caller is that walk's second frame, and its warnings are the first
  frame's gaps.
- Grouping puts each dump that it's given in exactly one group, with all the others that have its
  place, guessed caller and warnings, and no more. The largest group comes first.

Proved of the calls that were really made (src/unwind_truth.stet), whatever their locals hold:

- However many symbols or bytes are missing, a frame that isn't a guess is a real call. If a call is
  skipped between two such frames, or between one and the end of the stack, a gap is reported there.
- If the stack is all there, and every frame is in a module and has a known size or a link at an
  address other than zero, the walk gives exactly the calls that were made, with no guesses.

Those two suppose that the stack was laid out as "The machine" says, that no register, return address
or link was overwritten, that every call was made from a module, and that the symbols' frames are
right. The stack may have overflowed, if only the innermost frame's locals are below it. Otherwise a
frame that isn't a guess can be wrong, or skip a call with no warning.

Only tested:

- That scenarios lay out stacks as those proofs suppose.
- That scans find the real calls when there are no stale addresses. A call that's in none of its
  module's functions is only named in a gap.
- Which calls a gap names when a link or a scan passes several, and the order of groups of one size.
- That every frame, gap and readable dump reaches the printed text, the rest of that text, and that
  a report is printed without being held in memory.
- That a huge file of the wrong kind is skipped, and that a long build identifier in a dump doesn't
  slow down each frame.
- The rest of scenarios, writing and reading back the files, and finding them.

A file's checksum, and its rules such as that a table's ranges or two threads' stacks don't overlap,
are checked whenever it's read.
