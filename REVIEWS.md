# Reviews

## 2027-01-06, at 9b753e7

One bug was found, in speed. No wrong stack, group or fold turned up, and no panic.

### Tried
- 30,000 random dumps against a separate model of README.md's and NOTES.md's rules, with holes, stale
  and overwritten words, partial symbols, other builds and repeating calls. Every frame, warning,
  fold, blame and group agreed.
- 60,000 dumps and 5,000 symbol files that were damaged and then given a right checksum. Each dump
  was either skipped or grouped, and nothing crashed or hung.
- Pipes, links, folders given as files, names that aren't UTF-8, lists with a byte-order mark or
  CR LF, a report piped back in, and reading files while two runs of `make` replace them.
- 60,000 dumps in one `group` (0.5 s), a million frames with `--fold` (0.1 s), and the last ticket's
  dump of 170 kB (5 MB of memory).

### Bugs
1. **`show` takes minutes over many dumps if the symbol folder is large, even if none of its files
   applies.** The input is 300 builds' symbols for each of 100 modules, and 10,000 dumps that each
   load 200 system libraries with no symbols:

       awk 'BEGIN {
         for (i = 0; i < 30000; i++) printf "module app%d %040x size 16\nfunction 0..16 f\n", i % 100, i
         for (m = 0; m < 200; m++) printf "module libsystem%d ff%038x size 16\n", m, m
         for (d = 0; d < 10000; d++) {
           print "dump d" d
           for (m = 0; m < 200; m++) printf "load libsystem%d ff%038x at %d\n", m, m, m * 16
           print "thread 1 stack 0x8000..0x9000\nstop 4 frame 0\nfault abort"
         }
       }' > tmp/store.txt
       tmp/main make tmp/store.txt --out tmp/store > /dev/null
       tmp/main show tmp/store/*.dump --symbols tmp/store | md5sum

   It should take about a second: without `--symbols` the same bytes are printed in 0.6 s, and
   `group` reads all the same files in 0.5 s. It took 181 s. One dump takes 0.2 s, so this only hurts
   someone who prints a whole backlog, as for a search.

### For the owner to decide
These follow from a claim, README.md or NOTES.md, but could hurt a user. The first four use this
scenario, with `;` for a new line and a `fault` at the end, and a list that says `module lib`:

    module app 01 size 0x400
      function 0x000..0x100 main
      function 0x100..0x200 work
      function 0x300..0x400 operator*=
      frame 0..0x400 8 linked
    module lib 02 size 0x100
    dump d
      load app 01 at 0x1000
      load lib 02 at 0x2000
      thread 1 stack 0x8000..0x9000

1. **Should a link say what lies beyond the first call that it passes?** With `call app+0x10;
   call app+0x110; call lib+0x20 frame 0; stop lib+0x10 frame 0`, the dump is blamed on `main`, and
   its one warning names `lib+0x20`. The real caller, `work`, is never mentioned, and the dump shares
   a group with one in which `main` did call `lib`. Adding `omit $sp+4..$sp+8` changes nothing: the
   link crosses missing memory, and no line says so.
2. **Is a call from outside every module still to pass in silence?** With `call app+0x10;
   call 0x5000 frame 8 linked; stop lib+0x10 frame 0`, `main` is blamed with no guess and no warning.
   An earlier ticket accepted this.
3. **Should an overwritten return address raise any doubt?** With `call app+0x10;
   stop lib+0x10 frame 4 linked; write $sp+4 app+0x114`, `work` is blamed with no guess and no
   warning, though it never ran. A reader often couldn't tell.
4. **Should a list be able to name just `operator*`?** `function operator*` also makes `operator*=`
   shared, so with `call app+0x10; stop app+0x310`, a failure there is blamed on `main`.
5. **May one file hold up a whole batch?** An earlier ticket ruled out size limits.
   - A dump of 1 MB, with a module name of 500 kB and 42,000 warnings, makes `group --shared` print
     21 GB in 38 s, though in only 19 MB of memory.
   - A sparse file of 1 TB that starts with `CDMP` isn't skipped. That run was stopped after 4 s,
     before it could run out of memory.
   - Two symbol files for one build that differ only in the module's name stop the run, even if no
     dump has that build.
6. **Should a dump that's named twice count twice?** `group a.dump a.dump` says `2 dumps`, so file
   patterns that overlap can change which group comes first.
