// Callers that a frame size or a link could hide.
import server/scenarios { CommandResult, write_file }
import /src/main { Sketch, run_on, with_dumps }

const hiding_dumps: List<Sketch> = [
  Sketch(
    "wild",
    [:app, :lib],
    "call app+0x10; call app+0x510; stop app+0x611 frame 0; fault bad jump",
  ),
  Sketch(
    "wildlib",
    [:app, :lib],
    "call app+0x10; call app+0x110; stop lib+0x12 frame 0; fault bad jump",
  ),
  Sketch("plain", [:app, :lib], "call app+0x10; call app+0x510; stop app+0x610; fault bad write"),
  Sketch(
    "save",
    [:app, :lib],
    "call app+0x10; call app+0x110; call lib+0x20 frame 0; stop lib+0x10 frame 0; fault abort",
  ),
  Sketch(
    "load",
    [:app, :lib],
    "call app+0x10; call app+0x210; call lib+0x20 frame 0; stop lib+0x10 frame 0; fault abort",
  ),
  Sketch(
    "hole",
    [:app, :lib],
    "call app+0x10; call app+0x110; call lib+0x20 frame 0; stop lib+0x10 frame 0;"
      + "fault abort; omit $sp+4..$sp+8",
  ),
  Sketch(
    "many",
    [:app, :lib],
    "call app+0x10; call app+0x110; call app+0xf10 frame 0; call lib+0x20 frame 0;"
      + "call lib+0x20 frame 0; stop lib+0x10 frame 0; fault abort",
  ),
]

// Starts with those dumps, and with a list.
fn with_hidden_callers(scene: fn()) {
  with_dumps(hiding_dumps, () => {
    write_file("shared.txt", "module lib\nfunction copy\n")
    scene()
  })
}

test "show scans for the caller of a wild jump into a module" with scenarios {
  stdout = """
    o/wild.dump: bad jump, in thread 1

    Modules
      0x00020000  app, build a1: symbols match
      0x00030000  lib, build b1: no symbols

    Thread 1 (failed)
      pc=0x00020611 sp=0x00008fe8 fp=0x00008ff8 r0=0x00000000 r1=0x00000000 r2=0x00000000 r3=0x00000000
      #0   0x00020611  registers           copy at copy.c:50 in app
      #1   0x00020510  scan (guess)        work at work.c:40 in app
      #2   0x00020010  frame size (guess)  main at main.c:10 in app
      end of the stack
      blamed: #1

    o/wildlib.dump: bad jump, in thread 1

    Modules
      0x00020000  app, build a1: symbols match
      0x00030000  lib, build b1: no symbols

    Thread 1 (failed)
      pc=0x00030012 sp=0x00008fe4 fp=0x00008fec r0=0x00000000 r1=0x00000000 r2=0x00000000 r3=0x00000000
      #0   0x00030012  registers           lib+0x12
      #1   0x00020110  scan (guess)        save at save.c:20 in app
      #2   0x00020010  frame size (guess)  main at main.c:10 in app
      end of the stack
      blamed: #1

    """

  with_hidden_callers(() => {
    expect run_on("show", ["wild", "wildlib"], "--shared shared.txt") == CommandResult { stdout }
  })
}

test "a wild jump into a shared routine is blamed on its caller, as a guess" with scenarios {
  stdout = """
    1 dump (guess): work at work.c:40 in app
      o/wild.dump: bad jump
        stopped: copy at copy.c:50 in app

    1 dump: work at work.c:40 in app
      o/plain.dump: bad write
        stopped: copy at copy.c:50 in app

    1 dump (guess): save at save.c:20 in app
      o/wildlib.dump: bad jump
        stopped: lib+0x12, build b1

    """

  with_hidden_callers(() => {
    expect run_on("group", ["wild", "plain", "wildlib"], "--shared shared.txt")
      == CommandResult { stdout }
  })
}

test "a wild jump has the place that it landed in" with scenarios {
  stdout = """
    2 dumps: copy at copy.c:50 in app
      o/wild.dump: bad jump
      o/plain.dump: bad write

    """

  with_hidden_callers(() => {
    expect run_on("group", ["wild", "plain"]) == CommandResult { stdout }
  })
}

test "show names every call that a link passes, after any missing memory" with scenarios {
  stdout = """
    o/save.dump: abort, in thread 1

    Modules
      0x00020000  app, build a1: symbols match
      0x00030000  lib, build b1: no symbols

    Thread 1 (failed)
      pc=0x00030010 sp=0x00008fe0 fp=0x00008fec r0=0x00000000 r1=0x00000000 r2=0x00000000 r3=0x00000000
      #0   0x00030010  registers           lib+0x10
           calls may be missing: the link passes what may be lib+0x20 (guess)
           calls may be missing: the link passes what may be save at save.c:20 in app (guess)
      #1   0x00020010  frame link          main at main.c:10 in app
      end of the stack

    o/hole.dump: abort, in thread 1

    Modules
      0x00020000  app, build a1: symbols match
      0x00030000  lib, build b1: no symbols

    Thread 1 (failed)
      pc=0x00030010 sp=0x00008fe0 fp=0x00008fec r0=0x00000000 r1=0x00000000 r2=0x00000000 r3=0x00000000
      #0   0x00030010  registers           lib+0x10
           calls may be missing: the dump lacks the stack word at 0x00008fe4
           calls may be missing: the link passes what may be lib+0x20 (guess)
      #1   0x00020010  frame link          main at main.c:10 in app
      end of the stack

    o/many.dump: abort, in thread 1

    Modules
      0x00020000  app, build a1: symbols match
      0x00030000  lib, build b1: no symbols

    Thread 1 (failed)
      pc=0x00030010 sp=0x00008fd8 fp=0x00008fec r0=0x00000000 r1=0x00000000 r2=0x00000000 r3=0x00000000
      #0   0x00030010  registers           lib+0x10
           calls may be missing: the link passes what may be lib+0x20 (guess)
           calls may be missing: the link passes what may be app+0xf10 (guess)
           calls may be missing: the link passes what may be save at save.c:20 in app (guess)
      #1   0x00020010  frame link          main at main.c:10 in app
      end of the stack

    """

  with_hidden_callers(() => {
    expect run_on("show", ["save", "hole", "many"]) == CommandResult { stdout }
  })
}

test "dumps whose links pass different calls, or missing memory, are kept apart" with scenarios {
  stdout = """
    1 dump: main at main.c:10 in app
      calls may be missing: the link passes what may be lib+0x20, build b1 (guess)
      calls may be missing: the link passes what may be save at save.c:20 in app (guess)
      o/save.dump: abort
        stopped: lib+0x10, build b1

    1 dump: main at main.c:10 in app
      calls may be missing: the link passes what may be lib+0x20, build b1 (guess)
      calls may be missing: the link passes what may be load at load.c:30 in app (guess)
      o/load.dump: abort
        stopped: lib+0x10, build b1

    1 dump: main at main.c:10 in app
      calls may be missing: the dump lacks part of the stack
      calls may be missing: the link passes what may be lib+0x20, build b1 (guess)
      o/hole.dump: abort
        stopped: lib+0x10, build b1

    """

  with_hidden_callers(() => {
    expect run_on("group", ["save", "load", "hole"], "--shared shared.txt")
      == CommandResult { stdout }
  })
}
