# crashdump

Reads an invented machine's crash dumps and symbol files, rebuilds each thread's call stack with
function names and lines, and groups the dumps that failed in the same place. It also creates both
kinds of file from text scenarios.

Build it with `stet build`, which writes tmp/main. Then:

    tmp/main make examples/viewer.txt --out tmp/demo
    tmp/main show tmp/demo/monday.dump --symbols tmp/demo
    tmp/main group tmp/demo/*.dump --symbols tmp/demo

`--symbols` takes a symbol file or a folder of .sym files, and can be repeated. The exit code is 1
if a file couldn't be read or written, or a scenario has a mistake, and 2 for a wrong command line.

## Reading a stack

    #0   0x00400410  registers           copy_pixels at pixels.c:9 in viewer
    #1   0x00400330  frame size          scale_rows at scale.c:54 in viewer
    #2   0x00400250  frame link          open_picture at picture.c:38 in viewer
    #3   0x00400120  frame size          main at main.c:12 in viewer
    end of the stack

Frame 0 is where the thread stopped, and each later address is that of a call instruction. A caller
is found by the first of these that works:

| Method | How |
|-|-|
| `frame size` | Symbols for the module's exact build give the distance to the return address. |
| `frame link` | fp points to a saved link, with a return address above it. |
| `scan (guess)` | It's the next word on the stack that could be a return address. It may be stale. |

Every frame below a scanned one is marked `(guess)` too. A line that begins `calls may be missing`
says where the walk met missing memory or damage, or where a link led past a possible call. A stack
ends with `end of the stack` if the walk reached its outermost frame, and otherwise with
`no caller could be found`.

## Groups

Two dumps failed in the same place if their failed threads stopped at:

- the same module name, function, file and line, in any build; or
- where no line is known, the same offset in the same module and build; or
- outside every module, the same address, with the same guessed caller.

## The machine

It's little-endian, and addresses, registers and instructions all have 32 bits. The registers are
pc, sp, fp and r0 to r3. The stack grows down, and its top word is a zero. A call pushes the address
of the next instruction, and the function's *frame* goes below that. A *linked* frame saves the
caller's fp in its top word and points fp at it. Any other frame leaves fp alone.

A .dump or .sym file is `CDMP` or `CSYM`, a record in Stet's binary format (src/dump.stet and
src/symbols.stet), and a little-endian CRC-32 of all that.

## Scenarios

examples/viewer.txt is a whole one. Each line is a statement, indentation doesn't matter, and a word
that starts with `#` begins a comment. Numbers are decimal or `0x` hex, and a RANGE such as
`0x10..0x20` leaves out its end. A BUILD or BYTES is pairs of hex digits.

| Statement | Meaning |
|-|-|
| **`module NAME BUILD size N`** | Defines a module. If any of the next three follow, it gets the file NAME-BUILD.sym. |
| `function RANGE NAME` | Names the code at these offsets. The name may have spaces. |
| `line RANGE FILE:LINE` | Gives its source line. |
| `frame RANGE SIZE [linked]` | Gives its frame's size in bytes, counting the link but not the return address. |
| **`dump NAME`** | Starts the file NAME.dump. |
| `load NAME BUILD at N` | Loads a module that was defined above. |
| `memory ADDRESS BYTES...` | Adds a piece of memory. |
| **`thread N stack RANGE`** | Starts a thread, after the dump's loads and memory. The dump gets the part of the stack that's in use. |
| `call ADDRESS [frame SIZE [linked]]` | A call instruction, outermost first. `frame` is for code whose module doesn't give one, or overrides it. |
| `stop ADDRESS [frame SIZE [linked]]` | Where the thread stopped. The statements below come after it. |
| `fault REASON` | Makes this the thread that failed. A dump has exactly one. |
| `register NAME VALUE` | Sets a register. |
| `write ADDRESS VALUE...` | Overwrites words of the thread's frames. Locals otherwise hold 0xa5a5a5a5. |
| `omit RANGE` | Leaves these bytes of the stack out of the dump. |

In a dump, an ADDRESS, a VALUE or an end of `omit`'s range can be a number or `MODULE+N`. After
`stop` it can also be `$sp+N`, which counts from where the calls left sp.

## What's proved and what's tested

Proved, for every dump and set of symbols:

- A function, a line or a frame size is only ever taken from symbols whose build identifier equals
  the module's, and from the range that has the address.
- Reading a word gives an answer only if the dump holds all four of its bytes. Every caller comes
  from such a word, inside the thread's own stack, and so does the zero that ends a stack.
- A frame that says `frame size` or `frame link` is where that size or link leads. Wherever a frame
  size leads to a return address, that's the next frame.
- A frame is a guess exactly when it or an earlier one was scanned, and the label for a scan says
  `(guess)`.
- A walk always ends, and `show` and `group` never panic, though they can run out of memory.
- Grouping puts each dump that it's given in exactly one group, with all the others that have its
  place and no more. One instruction of a module is one place, wherever the module was loaded.

Only tested:

- That a walk gives the calls that were really made, and says so wherever a frame that isn't a guess
  skips one. Generated call chains, with stale addresses and holes, are compared with their walks.
- When a link is trusted, and what a scan counts as plausible.
- That different lines and offsets are different places, and which caller is guessed for a group.
- Scenarios, writing and reading back the files, finding them, and the printed text.

A file's checksum, and its rules such as that ranges don't overlap, are checked whenever it's read.
