// How --shared blames a dump on the code that called the shared routines.
import server/scenarios { CommandResult, write_file }
import /src/main { Sketch, failure, run_on, with_dumps }

const libc_dumps: List<Sketch> = [
  Sketch(
    "save_aborts",
    [:libc, :app],
    "call app+0x10; call app+0x110; stop libc+0x10; fault abort",
  ),
  Sketch(
    "load_fails_check",
    [:libc, :app],
    "call app+0x10; call app+0x210; call app+0x310; stop libc+0x10; fault abort;"
      + "thread 2 stack 0x6000..0x7000; call app+0x10; stop libc+0x110",
  ),
  Sketch(
    "later_save_copies",
    [:libc, :later_app],
    "call app+0x10; call app+0x520; stop libc+0x110; fault bad write",
  ),
  Sketch("save_itself", [:libc, :app], "call app+0x10; stop app+0x120; fault bad read"),
  Sketch(
    "load_runs_out",
    [:libc, :app],
    "call app+0x10; call app+0x210; stop app+0x410; fault out of memory",
  ),
  Sketch(
    "bare_abort",
    [:bare_libc, :app],
    "call app+0x10; call app+0x110; stop libc+0x10 frame 8 linked; fault abort",
  ),
  Sketch(
    "link_passes_save",
    [:bare_libc, :app],
    "call app+0x10; call app+0x110; stop libc+0x110 frame 0; fault bad write",
  ),
  Sketch(
    "link_passes_load",
    [:bare_libc, :app],
    "call app+0x10; call app+0x210; stop libc+0x110 frame 0; fault bad write",
  ),
  Sketch(
    "link_passes_save_too",
    [:bare_libc, :app],
    "call app+0x10; call app+0x110; stop libc+0x120 frame 0; fault bad read",
  ),
  Sketch(
    "scan_finds_save",
    [:bare_libc, :app],
    "call app+0x10; call app+0x110; stop libc+0x110 frame 0; fault bad write; register fp 0",
  ),
  Sketch(
    "return_missing",
    [:libc, :app],
    "call app+0x10; call app+0x110; stop libc+0x110; fault bad write; omit $sp+0..$sp+4",
  ),
  Sketch(
    "return_smashed",
    [:libc, :app],
    "call app+0x10; call app+0x110; stop libc+0x110; fault bad write; write $sp+0 0x41414141",
  ),
  Sketch(
    "qsort_calls_null",
    [:libc, :app],
    "call app+0x10; call app+0x110; call libc+0x210; stop 0 frame 0; fault bad jump",
  ),
  Sketch(
    "save_calls_null",
    [:libc, :app],
    "call app+0x10; call app+0x110; stop 0 frame 0; fault bad jump",
  ),
  Sketch("only_libc_aborts", [:libc, :app], "call libc+0x210; stop libc+0x10; fault abort"),
  Sketch("only_libc_calls_null", [:libc, :app], "call libc+0x210; stop 0 frame 0; fault bad jump"),
  Sketch(
    "link_passes_two",
    [:bare_libc, :app],
    "call app+0x10; call app+0x110; call libc+0x210 frame 0; stop libc+0x110 frame 0;"
      + "fault bad read",
  ),
]

// Starts with those dumps, and with two lists.
fn with_lists(scene: fn()) {
  with_dumps(libc_dumps, () => {
    write_file("system.txt", "# The system's library\nmodule libc\n")
    write_file("ours.txt", "function check_*   # every check\n\n  function operator new\n")
    scene()
  })
}

test "show says which frame of the failed thread is blamed" with scenarios {
  stdout = """
    o/load_fails_check.dump: abort, in thread 1

    Modules
      0x00010000  libc, build c1: symbols match
      0x00020000  app, build a1: symbols match

    Thread 1 (failed)
      pc=0x00010010 sp=0x00008fd0 fp=0x00008fd4 r0=0x00000000 r1=0x00000000 r2=0x00000000 r3=0x00000000
      #0   0x00010010  registers           abort at abort.c:5 in libc
      #1   0x00020310  frame size          check_failed at check.c:40 in app
      #2   0x00020210  frame size          load at load.c:30 in app
      #3   0x00020010  frame size          main at main.c:10 in app
      end of the stack
      blamed: #2

    Thread 2
      pc=0x00010110 sp=0x00006ff0 fp=0x00006ff8 r0=0x00000000 r1=0x00000000 r2=0x00000000 r3=0x00000000
      #0   0x00010110  registers           memcpy at memcpy.c:7 in libc
      #1   0x00020010  frame size          main at main.c:10 in app
      end of the stack

    o/only_libc_aborts.dump: abort, in thread 1

    Modules
      0x00010000  libc, build c1: symbols match
      0x00020000  app, build a1: symbols match

    Thread 1 (failed)
      pc=0x00010010 sp=0x00008fe0 fp=0x00008fe4 r0=0x00000000 r1=0x00000000 r2=0x00000000 r3=0x00000000
      #0   0x00010010  registers           abort at abort.c:5 in libc
      #1   0x00010210  frame size          qsort at qsort.c:9 in libc
      end of the stack
      blamed: #0

    """

  with_lists(() => {
    expect run_on(
      "show",
      ["load_fails_check", "only_libc_aborts"],
      "--shared system.txt --shared ours.txt",
    ) == CommandResult { stdout }
  })
}

test "an empty list still makes show say so" with scenarios {
  with_lists(() => {
    write_file("empty.txt", "")
    stdout = run_on("show", ["save_aborts"]).stdout + "  blamed: #0\n"
    expect run_on("show", ["save_aborts"], "--shared empty.txt") == CommandResult { stdout }
  })
}

test "a list that's wrong or can't be read stops the run" with scenarios {
  with_lists(() => {
    write_file("bad.txt", "module libc\n\nroutine abort\n")
    write_file("latin.txt", concat(["function caf", [u8(0xe9)]]))
    for (list, message) in [
      ("bad.txt", "line 3: expected module or function, but found 'routine'"),
      ("absent.txt", "no such file or folder"),
      ("latin.txt", "it isn't UTF-8 text"),
      ("o", "it's a folder"),
    ] {
      for command in ["show", "group"] {
        expect run_on(command, ["save_aborts"], "--shared system.txt --shared {list}")
          == failure("{list}: {message}")
      }
    }
  })
}

test "group puts each dump under the code that called the shared routines" with scenarios {
  stdout = """
    4 dumps: save at save.c:20 in app
      o/save_aborts.dump: abort
        stopped: abort at abort.c:5 in libc
      o/later_save_copies.dump: bad write
        stopped: memcpy at memcpy.c:7 in libc
      o/save_itself.dump: bad read
      o/bare_abort.dump: abort
        stopped: libc+0x10, build c2

    2 dumps: load at load.c:30 in app
      o/load_fails_check.dump: abort
        stopped: abort at abort.c:5 in libc
      o/load_runs_out.dump: out of memory
        stopped: operator new at new.c:50 in app

    """

  with_lists(() => {
    dumps: List<Str> = [
      "load_fails_check", "save_aborts", "later_save_copies", "save_itself", "load_runs_out",
      "bare_abort",
    ]
    expect run_on("group", dumps, "--shared system.txt --shared ours.txt")
      == CommandResult { stdout }
  })
}

test "a guess or a warning keeps a blamed dump apart" with scenarios {
  stdout = """
    2 dumps: main at main.c:10 in app
      calls may be missing: the link passes what may be save at save.c:20 in app (guess)
      o/link_passes_save.dump: bad write
        stopped: libc+0x110, build c2
      o/link_passes_save_too.dump: bad read
        stopped: libc+0x120, build c2

    1 dump: save at save.c:20 in app
      o/save_aborts.dump: abort
        stopped: abort at abort.c:5 in libc

    1 dump (guess): save at save.c:20 in app
      o/scan_finds_save.dump: bad write
        stopped: libc+0x110, build c2

    1 dump: main at main.c:10 in app
      calls may be missing: the link passes what may be load at load.c:30 in app (guess)
      o/link_passes_load.dump: bad write
        stopped: libc+0x110, build c2

    1 dump: main at main.c:10 in app
      calls may be missing: the link passes what may be libc+0x210, build c2 (guess)
      calls may be missing: the link passes what may be save at save.c:20 in app (guess)
      o/link_passes_two.dump: bad read
        stopped: libc+0x110, build c2

    1 dump: main at main.c:10 in app
      calls may be missing: the dump lacks part of the stack
      o/return_missing.dump: bad write
        stopped: memcpy at memcpy.c:7 in libc

    1 dump: main at main.c:10 in app
      calls may be missing: a frame size leads nowhere
      o/return_smashed.dump: bad write
        stopped: memcpy at memcpy.c:7 in libc

    """

  with_lists(() => {
    dumps: List<Str> = [
      "save_aborts", "scan_finds_save", "link_passes_save", "link_passes_load",
      "link_passes_save_too", "link_passes_two", "return_missing", "return_smashed",
    ]
    expect run_on("group", dumps, "--shared system.txt") == CommandResult { stdout }
  })
}

test "group looks past a null call from a shared routine, and says if there's no caller"
    with scenarios {
  stdout = """
    2 dumps (guess): save at save.c:20 in app
      o/qsort_calls_null.dump: bad jump
        stopped: 0x00000000, outside every module
      o/scan_finds_save.dump: bad write
        stopped: libc+0x110, build c2

    1 dump: 0x00000000, outside every module
      caller, by scan (guess): save at save.c:20 in app
      o/save_calls_null.dump: bad jump

    1 dump: abort at abort.c:5 in libc
      no caller outside the shared routines was found
      o/only_libc_aborts.dump: abort

    1 dump: 0x00000000, outside every module
      caller, by scan (guess): qsort at qsort.c:9 in libc
      no caller outside the shared routines was found
      o/only_libc_calls_null.dump: bad jump

    1 dump: save at save.c:20 in app
      o/save_aborts.dump: abort
        stopped: abort at abort.c:5 in libc

    """

  with_lists(() => {
    dumps: List<Str> = [
      "save_calls_null", "qsort_calls_null", "scan_finds_save", "only_libc_aborts",
      "only_libc_calls_null", "save_aborts",
    ]
    expect run_on("group", dumps, "--shared system.txt") == CommandResult { stdout }
  })
}

test "a list's names match whole, and only their own kind" with scenarios {
  stdout = """
    1 dump: save at save.c:20 in app
      o/save_aborts.dump: abort
        stopped: abort at abort.c:5 in libc

    1 dump: check_failed at check.c:40 in app
      o/load_fails_check.dump: abort
        stopped: abort at abort.c:5 in libc

    1 dump: memcpy at memcpy.c:7 in libc
      o/later_save_copies.dump: bad write

    1 dump: operator new at new.c:50 in app
      o/load_runs_out.dump: out of memory

    1 dump: libc+0x10, build c2
      o/bare_abort.dump: abort

    """

  with_lists(() => {
    write_file(
      "names.txt",
      "function abort\nfunction Memcpy\nfunction check\nfunction op*new\nmodule lib\nmodule save\n",
    )
    dumps: List<Str> = [
      "save_aborts", "load_fails_check", "later_save_copies", "load_runs_out", "bare_abort",
    ]
    expect run_on("group", dumps, "--shared names.txt") == CommandResult { stdout }
  })
}

test "without a list, no dump is blamed on a caller" with scenarios {
  stdout = """
    2 dumps: abort at abort.c:5 in libc
      o/save_aborts.dump: abort
      o/load_fails_check.dump: abort

    2 dumps: libc+0x110, build c2
      o/link_passes_save.dump: bad write
      o/link_passes_load.dump: bad write

    1 dump: memcpy at memcpy.c:7 in libc
      o/later_save_copies.dump: bad write

    1 dump: save at save.c:20 in app
      o/save_itself.dump: bad read

    1 dump: 0x00000000, outside every module
      caller, by scan (guess): qsort at qsort.c:9 in libc
      o/qsort_calls_null.dump: bad jump

    1 dump: 0x00000000, outside every module
      caller, by scan (guess): save at save.c:20 in app
      o/save_calls_null.dump: bad jump

    """

  with_lists(() => {
    dumps: List<Str> = [
      "save_aborts", "load_fails_check", "later_save_copies", "save_itself", "link_passes_save",
      "link_passes_load", "qsort_calls_null", "save_calls_null",
    ]
    expect run_on("group", dumps) == CommandResult { stdout }
  })
}
