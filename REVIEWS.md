# Reviews

## 2027-01-06, at 9b753e7

One bug was found, in speed. No wrong stack, group or fold turned up, and no panic.

### Tried
- 30,000 random dumps against a separate model of README.md's and NOTES.md's rules, with holes, stale
  and overwritten words, partial symbols, other builds and repeating calls. Every frame, warning,
  fold, blame and group agreed.
- 60,000 dumps and 5,000 symbol files that were damaged and then given a right checksum. Each dump
  was either skipped or grouped, and nothing crashed or hung.
- Pipes, links, folders given as files, names that aren't UTF-8, lists with a byte-order mark or
  CR LF, a report piped back in, and reading files while two runs of `make` replace them.
- 60,000 dumps in one `group` (0.5 s), a million frames with `--fold` (0.1 s), and the last ticket's
  dump of 170 kB (5 MB of memory).

### Bugs
1. **`show` takes minutes over many dumps if the symbol folder is large, even if none of its files
   applies.** The input is 300 builds' symbols for each of 100 modules, and 10,000 dumps that each
   load 200 system libraries with no symbols:

       awk 'BEGIN {
         for (i = 0; i < 30000; i++) printf "module app%d %040x size 16\nfunction 0..16 f\n", i % 100, i
         for (m = 0; m < 200; m++) printf "module libsystem%d ff%038x size 16\n", m, m
         for (d = 0; d < 10000; d++) {
           print "dump d" d
           for (m = 0; m < 200; m++) printf "load libsystem%d ff%038x at %d\n", m, m, m * 16
           print "thread 1 stack 0x8000..0x9000\nstop 4 frame 0\nfault abort"
         }
       }' > tmp/store.txt
       tmp/main make tmp/store.txt --out tmp/store > /dev/null
       tmp/main show tmp/store/*.dump --symbols tmp/store | md5sum

   It should take about a second: without `--symbols` the same bytes are printed in 0.6 s, and
   `group` reads all the same files in 0.5 s. It took 181 s. One dump takes 0.2 s, so this only hurts
   someone who prints a whole backlog, as for a search.

### For the owner to decide
These follow from a claim, README.md or NOTES.md, but could hurt a user. The first four use this
scenario, with `;` for a new line and a `fault` at the end, and a list that says `module lib`:

    module app 01 size 0x400
      function 0x000..0x100 main
      function 0x100..0x200 work
      function 0x300..0x400 operator*=
      frame 0..0x400 8 linked
    module lib 02 size 0x100
    dump d
      load app 01 at 0x1000
      load lib 02 at 0x2000
      thread 1 stack 0x8000..0x9000

1. **Should a link say what lies beyond the first call that it passes?** With `call app+0x10;
   call app+0x110; call lib+0x20 frame 0; stop lib+0x10 frame 0`, the dump is blamed on `main`, and
   its one warning names `lib+0x20`. The real caller, `work`, is never mentioned, and the dump shares
   a group with one in which `main` did call `lib`. Adding `omit $sp+4..$sp+8` changes nothing: the
   link crosses missing memory, and no line says so.
2. **Is a call from outside every module still to pass in silence?** With `call app+0x10;
   call 0x5000 frame 8 linked; stop lib+0x10 frame 0`, `main` is blamed with no guess and no warning.
   An earlier ticket accepted this.
3. **Should an overwritten return address raise any doubt?** With `call app+0x10;
   stop lib+0x10 frame 4 linked; write $sp+4 app+0x114`, `work` is blamed with no guess and no
   warning, though it never ran. A reader often couldn't tell.
4. **Should a list be able to name just `operator*`?** `function operator*` also makes `operator*=`
   shared, so with `call app+0x10; stop app+0x310`, a failure there is blamed on `main`.
5. **May one file hold up a whole batch?** An earlier ticket ruled out size limits.
   - A dump of 1 MB, with a module name of 500 kB and 42,000 warnings, makes `group --shared` print
     21 GB in 38 s, though in only 19 MB of memory.
   - A sparse file of 1 TB that starts with `CDMP` isn't skipped. That run was stopped after 4 s,
     before it could run out of memory.
   - Two symbol files for one build that differ only in the module's name stop the run, even if no
     dump has that build.
6. **Should a dump that's named twice count twice?** `group a.dump a.dump` says `2 dumps`, so file
   patterns that overlap can change which group comes first.

## 2027-01-06, at 69f17c0

This one looked where the last didn't: at `make`, scenarios, paths and large symbol files. One small
bug was found, in `make`. No wrong stack or panic turned up. The bug above is still open.

### Tried
- `--out` folders with a link, a folder or the scenario itself in a file's place, and `make` with
  its standard output full or closed. No link's target or scenario was overwritten.
- Symbol folders with a pipe, links of three kinds and 14 odd names, paths with `..` after a link,
  and 400 folders with only 64 open files allowed.
- A symbol file of a million lines, and dumps with 200,000 threads, 100,000 holes or 100,000 modules.
  Each was made, and shown, in half a second or less.

### Bugs
1. **`make` refuses an `--out` path that has `..` after a missing folder.** With no folder `new`:

       tmp/main make examples/viewer.txt --out new/../new2/a/b

   It should write to new2/a/b, since the folder is to be "created if it's missing", and `mkdir -p`
   takes such a path. It exits with 1 and says `access is denied`, in a folder that the user may
   write, after `Limits: denied a read of "new/../new2/a", which package.stet doesn't list`. That
   sends the user looking for a problem with permissions, but nothing is lost.

### For the owner to decide
1. **Should a name be able to hold ` #`?** It begins a comment, as README.md says, so functions named
   `closure #1 in save` and `closure #1 in abort` both become `closure`, with no message. If they're
   on one source line, their dumps share a group. `fault item #3 is bad` becomes `item`.
2. **Should symbols that no dump needs take memory?** A dump of 181 bytes takes 178 MB to show with
   its own symbol file of 61 MB, and 2.3 GB with 19 other builds beside it. At that rate, 200 builds
   would need 23 GB, which wasn't run. The caveats only speak of one file that doesn't fit.
3. **Should `MODULE+N` have to be inside the module?** With `app` of size 0x400 and `lib` loaded right
   after it, `stop app+0x410` is accepted, and the dump fails in `lib+0x10`.
4. **Should a list whose lines end in a lone CR be refused?** `module codec\rfunction copy_*\r` is
   accepted, but monday.dump stays under `copy_pixels`, with no message.
5. **May `make` stop partway?** If `--out` has a folder, or a link to a file beside it, called
   tuesday.dump, it writes three of examples/viewer.txt's seven files and exits with 1. So a second
   run can leave old dumps beside new symbols.
6. **Should the caveats give `make`'s limits?** They say that names and build identifiers have none.
   - `module app` with symbols and a build identifier of 124 bytes has too long a file name, and
     `make` says `the path or the operation is invalid`. It writes nothing.
   - `stop 0 frame 0x40000000`, with all of that frame omitted, takes 2 GB to make 101 bytes.

## 2027-01-07, at 932c3af

This one looked at the ends of the address space, mistaken scenarios, older files, very large dumps,
and how the command is run. No new bug was found. The two bugs above are still open.

### Tried
- 6,000 random chains of calls, each laid out in four ways, with stacks and modules near 0, 2^31 and
  2^32, holes that split words, partial symbols, and symbols for builds that differ by a zero byte.
  Every frame was a real call, and a walk that missed any had a warning. Neither the layout nor the
  order of the dumps changed a stack, a blame or a group's members.
- 30,000 scenarios with extreme numbers, odd characters, and lost or repeated lines. Each was either
  refused with a line number and nothing written, or made into files that `show` and `group` read.
- Builds from d88d1c3 and 1d37a3f, which make examples/viewer.txt's files byte for byte as today's does.
- A dump of 2 GB (8 s), 500 dumps of 20 MB in one `group` (42 MB of memory), and 20,000 dumps reached
  through links, or each with its own `--symbols` folder (1.3 s at most).
- A stack of 262,000 shared frames, against a list with 300 lengths of prefix (1.7 s). With 2,000
  lengths and a name of 2 kB it takes 68 s, but no real list is likely to have so many.
- Signals, a dump that trickles through a pipe for a minute, a slow reader of a non-blocking pipe,
  standard error full, closed or merged, a deleted working folder, and paths with `/./` in them.

### For the owner to decide
1. **Should a wild jump into a module raise any doubt?** Here a bad pointer in `work` lands in the
   middle of `copy`, which so never made its frame. With a list that says `function copy`, `main` is
   blamed with no guess and no warning, and `work` is never mentioned. README.md's suppositions
   leave this out, but a reader could tell here, as pc isn't a multiple of 4.

       module app 01 size 0x400
         function 0x000..0x100 main
         function 0x100..0x200 work
         function 0x200..0x300 copy
         frame 0x000..0x100 8 linked
         frame 0x100..0x200 4
         frame 0x200..0x300 8
       dump d
         load app 01 at 0x1000
         thread 1 stack 0x8000..0x9000
           call app+0x10
           call app+0x110
           stop app+0x211 frame 0
           fault bad jump

2. **Should a `--symbols` folder with no .sym files pass in silence?** If the symbols are one folder
   further down, `group` says nothing and exits with 0. No `function` line of a list then matches, so
   with examples/shared.txt, monday, tuesday and friday are each grouped under their own offset in
   `copy_pixels`, and no caller is blamed.
3. **Should `make` say when it leaves an older run's symbols in `--out`?** Take away a module's
   `function` and `frame` lines and make it again, and `show` still says `symbols match`, and walks by
   the old sizes. Rename the module instead, and every `show` or `group` with that folder stops,
   because two files disagree, until the old one is deleted by hand.
4. **Should the caveats say how much memory a dump needs?** They only speak of a file that doesn't
   fit. A dump of 2 GB takes 4 GB, and one of 8 MB that's all frames takes 123 MB, even with `--fold`.
5. **Should a group's count have commas?** A heading says `20,000 dumps:`, while a fold line says
   `2097151 rounds`. README.md doesn't mention it, and a script that looks for `^[0-9]+ dumps` misses
   just the largest groups.
