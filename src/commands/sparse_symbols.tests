// Symbols that say little: a function with no lines, a line in no function, and unlinked frames.
import server/scenarios { CommandResult, run_command, write_file }
import /src/main { failure, run_on, with_tool }

const scenario = """
  module app a1 size 0x1000
    function 0x0..0x100 main
    line 0x0..0x100 main.c:10
    frame 0x0..0x100 8 linked
    function 0x100..0x200 save
    line 0x100..0x200 save.c:20
    frame 0x100..0x200 8
    function 0x200..0x300 flush   # has no lines
    frame 0x200..0x300 4
    line 0x300..0x400 gen.c:30    # is in no function
    frame 0x300..0x400 4
  module app a2 size 0x1000
    function 0x500..0x600 save
    line 0x500..0x600 save.c:20
    frame 0x500..0x600 16
    function 0x200..0x300 flush
    frame 0x200..0x300 4
  module lib b1 size 0x100
  module lib b2 size 0x100
    function 0x0..0x100 newer
    frame 0x0..0x100 64
  dump threads
    load app a1 at 0x20000
    load lib b1 at 0x30000
    thread 7 stack 0x6000..0x7000
      call lib+0x20 frame 4
      stop lib+0x10 frame 4
    thread 3 stack 0x8000..0x9000
      call app+0x10
      call app+0x310
      call app+0x210
      stop app+0x110
      fault bad read at 0x8
      register r1 0xbeef
  dump smashed
    load app a1 at 0x20000
    thread 1 stack 0x8000..0x9000
      call app+0x10
      call app+0x210
      stop app+0x120
      fault bad write
      register fp 0
      write $sp+8 0x41414141
  dump short
    load app a1 at 0x20000
    thread 1 stack 0x8000..0x9000
      stop app+0x110 frame 0
      fault bad read
  dump moved
    load app a2 at 0x70000
    thread 1 stack 0x8000..0x9000
      stop app+0x540
      fault bad write
  dump flush1
    load app a1 at 0x20000
    thread 1 stack 0x8000..0x9000
      stop app+0x210
      fault abort
  dump flush2
    load app a2 at 0x20000
    thread 1 stack 0x8000..0x9000
      stop app+0x210
      fault abort
  dump null
    load app a1 at 0x20000
    thread 1 stack 0x8000..0x9000
      call app+0x10
      stop 0 frame 0
      fault bad jump
  dump passed
    load app a1 at 0x20000
    thread 1 stack 0x8000..0x9000
      call app+0x10
      call app+0x310
      stop 0 frame 0
      fault bad jump
  dump both
    load app a1 at 0x20000
    thread 1 stack 0x8000..0x9000
      call app+0x10
      call app+0x310
      call app+0x210
      stop 0 frame 0
      fault bad jump
      omit $sp+0..$sp+4
  """

// Starts with the scenario in s.txt, and with its dumps and symbols in o/.
fn with_sparse_symbols(scene: fn()) {
  stdout = """
    wrote app-a1.sym
    wrote app-a2.sym
    wrote lib-b2.sym
    wrote threads.dump
    wrote smashed.dump
    wrote short.dump
    wrote moved.dump
    wrote flush1.dump
    wrote flush2.dump
    wrote null.dump
    wrote passed.dump
    wrote both.dump

    """

  with_tool(() => {
    write_file("s.txt", scenario)
    expect run_command("make s.txt --out o") == CommandResult { stdout }
    scene()
  })
}

test "show names each frame by as much as its symbols say" with scenarios {
  stdout = """
    o/threads.dump: bad read at 0x8, in thread 3

    Modules
      0x00020000  app, build a1: symbols match
      0x00030000  lib, build b1: no symbols (ignored those for build b2)

    Thread 3 (failed)
      pc=0x00020110 sp=0x00008fd8 fp=0x00008ff8 r0=0x00000000 r1=0x0000beef r2=0x00000000 r3=0x00000000
      #0   0x00020110  registers           save at save.c:20 in app
      #1   0x00020210  frame size          flush in app+0x210
      #2   0x00020310  frame size          gen.c:30 in app
      #3   0x00020010  frame size          main at main.c:10 in app
      end of the stack

    Thread 7
      pc=0x00030010 sp=0x00006ff0 fp=0x00000000 r0=0x00000000 r1=0x00000000 r2=0x00000000 r3=0x00000000
      #0   0x00030010  registers           lib+0x10
      #1   0x00030020  scan (guess)        lib+0x20
      no caller could be found

    """

  with_sparse_symbols(() => {
    expect run_on("show", ["threads"]) == CommandResult { stdout }
  })
}

test "show says why a frame size led nowhere, and what a scan passed" with scenarios {
  stdout = """
    o/smashed.dump: bad write, in thread 1

    Modules
      0x00020000  app, build a1: symbols match

    Thread 1 (failed)
      pc=0x00020120 sp=0x00008fe0 fp=0x00000000 r0=0x00000000 r1=0x00000000 r2=0x00000000 r3=0x00000000
      #0   0x00020120  registers           save at save.c:20 in app
           calls may be missing: 0x41414141, at 0x00008fe8, isn't a return address
      #1   0x00020010  scan (guess)        main at main.c:10 in app
      end of the stack

    o/short.dump: bad read, in thread 1

    Modules
      0x00020000  app, build a1: symbols match

    Thread 1 (failed)
      pc=0x00020110 sp=0x00008ffc fp=0x00000000 r0=0x00000000 r1=0x00000000 r2=0x00000000 r3=0x00000000
      #0   0x00020110  registers           save at save.c:20 in app
           calls may be missing: the frame size leads out of the stack
      no caller could be found

    o/both.dump: bad jump, in thread 1

    Modules
      0x00020000  app, build a1: symbols match

    Thread 1 (failed)
      pc=0x00000000 sp=0x00008fe0 fp=0x00008ff8 r0=0x00000000 r1=0x00000000 r2=0x00000000 r3=0x00000000
      #0   0x00000000  registers           0x00000000, outside every module
           calls may be missing: the dump lacks the stack word at 0x00008fe0
           calls may be missing: the scan passes what may be gen.c:30 in app (guess)
      #1   0x00020010  scan (guess)        main at main.c:10 in app
      end of the stack

    """

  with_sparse_symbols(() => {
    expect run_on("show", ["smashed", "short", "both"]) == CommandResult { stdout }
  })
}

test "group tells builds apart without a line, and null calls by their warnings" with scenarios {
  stdout = """
    3 dumps: save at save.c:20 in app
      o/threads.dump: bad read at 0x8
      o/moved.dump: bad write
      o/smashed.dump: bad write

    1 dump: 0x00000000, outside every module
      caller, by scan (guess): main at main.c:10 in app
      o/null.dump: bad jump

    1 dump: flush in app+0x210, build a1
      o/flush1.dump: abort

    1 dump: 0x00000000, outside every module
      calls may be missing: the scan passes what may be gen.c:30 in app (guess)
      caller, by scan (guess): main at main.c:10 in app
      o/passed.dump: bad jump

    1 dump: 0x00000000, outside every module
      calls may be missing: the dump lacks part of the stack
      calls may be missing: the scan passes what may be gen.c:30 in app (guess)
      caller, by scan (guess): main at main.c:10 in app
      o/both.dump: bad jump

    1 dump: flush in app+0x210, build a2
      o/flush2.dump: abort

    """

  with_sparse_symbols(() => {
    dumps: List<Str> = ["null", "flush1", "passed", "threads", "both", "flush2", "moved", "smashed"]
    expect run_on("group", dumps) == CommandResult { stdout }
  })
}

test "two builds' dumps share a group, with a skipped file between them" with scenarios {
  stdout = """
    2 dumps: save at save.c:20 in app
      o/short.dump: bad read
      o/moved.dump: bad write

    """

  with_sparse_symbols(() => {
    expect run_command("group o/short.dump s.txt o/moved.dump --symbols o")
      == CommandResult { ..failure("skipped s.txt: this isn't a crash dump"), stdout }
  })
}

test "a file with fewer symbols for the same build disagrees" with scenarios {
  with_sparse_symbols(() => {
    write_file("other.txt", "module app a1 size 0x1000\n  function 0x0..0x100 start\n")
    expect run_command("make other.txt --out other")
      == CommandResult { stdout: "wrote app-a1.sym\n" }
    expect run_on("show", ["short"], "--symbols other")
      == failure("o/app-a1.sym and other/app-a1.sym disagree about build a1")
  })
}
