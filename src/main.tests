// These tests run the real main on a simulated machine.
import server/scenarios { CommandResult, read_file, read_file_bytes, run_command, write_file }
import ./dump { Dump }
import ./envelope
import ./samples
import ./symbols

const two_modules = """
  module app a1 size 0x100
    function 0..0x100 main
  module vendor b2 size 0x100
  """

fn with_tool(scene: fn()) { scenarios.run(main, autostart: false, scene: scene) }

fn failure(message: Str) -> CommandResult {
  CommandResult { exit_code: 1, stderr: "crashdump: {message}\n" }
}

test "make writes a symbol file for each module that has symbols" with scenarios {
  with_tool(() => {
    write_file("in", two_modules)
    expect run_command("make in -o new/out") == CommandResult { stdout: "wrote app-a1.sym\n" }

    expect symbols.decode(saved("new/out/app-a1.sym")).functions.at(8)?.value == Frozen.of("main")
  })
}

test "make writes nothing if the scenario has a mistake" with scenarios {
  with_tool(() => {
    write_file("in", two_modules + "\nmodule other a1 size 4")
    expect run_command("make in -o out") == failure("in: line 4: build a1 is already defined")
    expect read_file_bytes("out/app-a1.sym") is none
    expect run_command("make absent -o out") == failure("absent: no such file or folder")
  })
}

test "make doesn't write over its scenario" with scenarios {
  with_tool(() => {
    write_file("app-a1.sym", two_modules)
    expect run_command("make app-a1.sym -o .") == failure("app-a1.sym would replace the scenario")
    expect read_file("app-a1.sym") == two_modules
  })
}

test "a wrong command line exits with 2" with scenarios {
  with_tool(() => {
    expect run_command(each("", "make in", "show", "burn")).exit_code == 2
  })
}

// Starts with out/app-a1.sym and out/one.dump.
fn with_sample(scene: fn()) {
  with_tool(() => {
    write_file("in", samples.modules + samples.dump_text("one", "call app+0x110; stop app+0x210"))
    expect run_command("make in -o out").stdout == "wrote app-a1.sym\nwrote one.dump\n"
    scene()
  })
}

fn saved(path: Str) -> List<u8> { read_file_bytes(path) else panic("the file is missing") }

const sample_report = """
  out/one.dump: bad read, in thread 1

  Modules
    0x00010000  app, build a1: symbols match
    0x00020000  codec, build c1: no symbols

  Thread 1 (failed)
    pc=0x00010210 sp=0x00008fe0 fp=0x00008fec r0=0x00000000 r1=0x00000000 r2=0x00000000 r3=0x00000000
    #0   0x00010210  registers           load at load.c:20 in app
    #1   0x00010110  frame size          main at main.c:10 in app
    end of the stack

  """

test "show takes symbols from files and folders" with scenarios {
  with_sample(() => {
    sources = each("-s out", "--symbols out/app-a1.sym", "-s out/ -s out/app-a1.sym")
    expect run_command("show out/one.dump {sources}") == CommandResult { stdout: sample_report }
  })
}

test "a symbol file's name doesn't make it match" with scenarios {
  with_sample(() => {
    write_file("newer", samples.modules.replace("app a1", "app a2"))
    expect run_command("make newer -o newer-out").exit_code == 0
    write_file("out/app-a1.sym", saved("newer-out/app-a2.sym"))

    shown = run_command("show out/one.dump -s out")
    expect shown.exit_code == 0 and shown.stdout.contains("ignored those for build a2")
    expect shown.stdout.replace(" (ignored those for build a2)", "")
      == run_command("show out/one.dump").stdout
  })
}

test "a dump that can't be read is skipped" with scenarios {
  with_sample(() => {
    write_file("cut.dump", saved("out/one.dump")[..40])
    expect run_command("show absent out/one.dump cut.dump in out/one.dump -s out")
      == CommandResult {
        exit_code: 1,
        stdout: "{sample_report}\n{sample_report}",
        stderr: """
          crashdump: skipped absent: no such file or folder
          crashdump: skipped cut.dump: this crash dump is damaged or cut short
          crashdump: skipped in: this isn't a crash dump

          """,
      }
  })
}

test "a symbol file that can't be read is skipped, but a missing one stops the run" with scenarios {
  with_sample(() => {
    write_file("out/a.sym", "CSYM")
    stderr = "crashdump: skipped out/a.sym: this symbol file is damaged or cut short\n"
    expect run_command("show out/one.dump -s out")
      == CommandResult { exit_code: 1, stdout: sample_report, stderr }
    expect run_command("show out/one.dump -s typo") == failure("typo: no such file or folder")
  })
}

test "a symbol path that goes through a file doesn't exist either" with scenarios {
  with_sample(() => {
    expect run_command("show out/one.dump -s in/app-a1.sym")
      == failure("in/app-a1.sym: no such file or folder")
  })
}

test "symbol files that disagree about a build stop the run" with scenarios {
  with_sample(() => {
    write_file("other", samples.modules.replace("load.c", "other.c"))
    expect run_command("make other -o other-out").exit_code == 0
    expect run_command("show out/one.dump -s out -s other-out")
      == failure("out/app-a1.sym and other-out/app-a1.sym disagree about build a1")
  })
}

test "text in a dump can't forge a line" with scenarios {
  with_sample(() => {
    write_file(
      "odd",
      Dump { ..dump.decode(saved("out/one.dump")), reason: "a\nb\u{1b}[2J" }.encode(),
    )
    expect run_command("show odd").stdout.starts_with("odd: a\u{fffd}b\u{fffd}[2J, in thread 1\n")
  })
}

test "group lists the dumps that it could read" with scenarios {
  with_sample(() => {
    write_file("two.dump", saved("out/one.dump"))
    stdout = "2 dumps: load at load.c:20 in app\n  out/one.dump: bad read\n  two.dump: bad read\n"
    expect run_command("group out/one.dump two.dump -s out") == CommandResult { stdout }
    expect run_command("group out/one.dump in two.dump -s out")
      == CommandResult { ..failure("skipped in: this isn't a crash dump"), stdout }
  })
}

test "a name can't forge a line of a frame, a group or a complaint" with scenarios {
  with_sample(() => {
    known = symbols.decode(saved("out/app-a1.sym"))
    functions = known.functions.map(name => Frozen.of("{name}\n\u{1b}"))
    write_file("out/app-a1.sym", symbols.Symbols { ..known, functions }.encode())
    write_file("out/a\nb.sym", "")

    ran = run_command(each("show", "group") + " out/one.dump -s out")
    expect ran.stdout.contains(" load\u{fffd}\u{fffd} at load.c:20 in app\n")
    expect ran.stderr == "crashdump: skipped out/a\\x0ab.sym: this isn't a symbol file\n"
  })
}

test "a file with a right checksum and wrong contents is skipped" with scenarios {
  with_sample(() => {
    write_file("odd", envelope.wrap(:dump, "abc"))
    expect run_command(each("show", "group") + " odd")
      == failure("skipped odd: this crash dump has contents that aren't valid")
  })
}

test "a symbol folder's subfolders aren't searched" with scenarios {
  with_sample(() => {
    without = run_command("show out/one.dump")
    expect run_command("make in -o top/inner").exit_code == 0
    expect run_command("show out/one.dump -s top")
      == CommandResult { ..without, stderr: "crashdump: top has no .sym files\n" }
  })
}

test "make checks every name before it writes any file" with scenarios {
  with_tool(() => {
    write_file("one.dump", samples.modules + samples.dump_text("one", "stop app+0x110"))
    expect run_command("make one.dump -o .") == failure("one.dump would replace the scenario")
    expect read_file_bytes("app-a1.sym") is none
  })
}

test "make replaces a file whole or not at all" with scenarios {
  with_sample(() => {
    write_file("in", two_modules)
    scenarios.check_all_or_nothing("make in -o out", reads: ["show out/one.dump -s out"])
  })
}

// Nobody has the symbols for libc's build c2, or for lib. Build a2 is a later app.
const modules = """
  module libc c1 size 0x1000
    function 0x0..0x100 abort
    line 0x0..0x100 abort.c:5
    frame 0x0..0x100 8 linked
    function 0x100..0x200 memcpy
    line 0x100..0x200 memcpy.c:7
    frame 0x100..0x200 0
    function 0x200..0x300 qsort
    line 0x200..0x300 qsort.c:9
    frame 0x200..0x300 16 linked
  module libc c2 size 0x1000
  module app a1 size 0x1000
    function 0x0..0x100 main
    line 0x0..0x100 main.c:10
    frame 0x0..0x100 8 linked
    function 0x100..0x200 save
    line 0x100..0x200 save.c:20
    frame 0x100..0x200 8 linked
    function 0x200..0x300 load
    line 0x200..0x300 load.c:30
    frame 0x200..0x300 8 linked
    function 0x300..0x400 check_failed
    line 0x300..0x400 check.c:40
    frame 0x300..0x400 8 linked
    function 0x400..0x500 operator new
    line 0x400..0x500 new.c:50
    frame 0x400..0x500 8 linked
    function 0x500..0x600 work
    line 0x500..0x600 work.c:40
    frame 0x500..0x600 4
    function 0x600..0x700 copy
    line 0x600..0x700 copy.c:50
    frame 0x600..0x700 8
    function 0x700..0x800 value
    line 0x700..0x800 value.c:20
    frame 0x700..0x800 8 linked
    function 0x800..0x900 list
    line 0x800..0x900 list.c:30
    frame 0x800..0x900 8 linked
    function 0x900..0xa00 emit
    line 0x900..0xa00 emit.c:40
    frame 0x900..0xa00 8 linked
  module app a2 size 0x1000
    function 0x0..0x100 main
    line 0x0..0x100 main.c:10
    frame 0x0..0x100 8 linked
    function 0x500..0x600 save
    line 0x500..0x600 save.c:20
    frame 0x500..0x600 24 linked
  module lib b1 size 0x100

  """

table Load  | words: Str {
  libc      | "libc c1 at 0x10000"
  bare_libc | "libc c2 at 0x10000"
  app       | "app a1 at 0x20000"
  later_app | "app a2 at 0x20000"
  lib       | "lib b1 at 0x30000"
}

// `lines` has the statements of thread 1, and then any other threads, with `;` between them.
data Sketch { name: Text, loads: List<Load>, lines: Text }

fn Sketch.new(name: Str, loads: [Load], lines: Str) -> Sketch { Sketch { name, loads, lines } }

// Starts with the scenario in s.txt, and with its dumps and symbols in o/.
fn with_dumps(dumps: [Sketch], scene: fn()) {
  var text: Text = modules, stdout = "wrote libc-c1.sym\nwrote app-a1.sym\nwrote app-a2.sym\n"
  for each in dumps {
    text.add("dump {each.name}\n")
    for load in each.loads { text.add("load {load.words}\n") }
    text.add("thread 1 stack 0x8000..0x9000\n{each.lines.replace(";", "\n")}\n")
    stdout.add("wrote {each.name}.dump\n")
  }

  with_tool(() => {
    write_file("s.txt", text)
    expect run_command("make s.txt --out o") == CommandResult { stdout }
    scene()
  })
}

// Runs a command on these dumps in o/, with the symbols there.
fn run_on(command: Str, names: [Str], options: Str = "") -> CommandResult {
  run_command("{command} {names.map(name => "o/{name}.dump").join(" ")} --symbols o {options}")
}

// The tests below are about --shared.

const libc_dumps: List<Sketch> = [
  Sketch(
    "save_aborts",
    [:libc, :app],
    "call app+0x10; call app+0x110; stop libc+0x10; fault abort",
  ),
  Sketch(
    "load_fails_check",
    [:libc, :app],
    "call app+0x10; call app+0x210; call app+0x310; stop libc+0x10; fault abort;"
      + "thread 2 stack 0x6000..0x7000; call app+0x10; stop libc+0x110",
  ),
  Sketch(
    "later_save_copies",
    [:libc, :later_app],
    "call app+0x10; call app+0x520; stop libc+0x110; fault bad write",
  ),
  Sketch("save_itself", [:libc, :app], "call app+0x10; stop app+0x120; fault bad read"),
  Sketch(
    "load_runs_out",
    [:libc, :app],
    "call app+0x10; call app+0x210; stop app+0x410; fault out of memory",
  ),
  Sketch(
    "bare_abort",
    [:bare_libc, :app],
    "call app+0x10; call app+0x110; stop libc+0x10 frame 8 linked; fault abort",
  ),
  Sketch(
    "link_passes_save",
    [:bare_libc, :app],
    "call app+0x10; call app+0x110; stop libc+0x110 frame 0; fault bad write",
  ),
  Sketch(
    "link_passes_load",
    [:bare_libc, :app],
    "call app+0x10; call app+0x210; stop libc+0x110 frame 0; fault bad write",
  ),
  Sketch(
    "link_passes_save_too",
    [:bare_libc, :app],
    "call app+0x10; call app+0x110; stop libc+0x120 frame 0; fault bad read",
  ),
  Sketch(
    "scan_finds_save",
    [:bare_libc, :app],
    "call app+0x10; call app+0x110; stop libc+0x110 frame 0; fault bad write; register fp 0",
  ),
  Sketch(
    "return_missing",
    [:libc, :app],
    "call app+0x10; call app+0x110; stop libc+0x110; fault bad write; omit $sp+0..$sp+4",
  ),
  Sketch(
    "return_smashed",
    [:libc, :app],
    "call app+0x10; call app+0x110; stop libc+0x110; fault bad write; write $sp+0 0x41414141",
  ),
  Sketch(
    "qsort_calls_null",
    [:libc, :app],
    "call app+0x10; call app+0x110; call libc+0x210; stop 0 frame 0; fault bad jump",
  ),
  Sketch(
    "save_calls_null",
    [:libc, :app],
    "call app+0x10; call app+0x110; stop 0 frame 0; fault bad jump",
  ),
  Sketch("only_libc_aborts", [:libc, :app], "call libc+0x210; stop libc+0x10; fault abort"),
  Sketch("only_libc_calls_null", [:libc, :app], "call libc+0x210; stop 0 frame 0; fault bad jump"),
  Sketch(
    "link_passes_two",
    [:bare_libc, :app],
    "call app+0x10; call app+0x110; call libc+0x210 frame 0; stop libc+0x110 frame 0;"
      + "fault bad read",
  ),
]

// Starts with those dumps, and with two lists.
fn with_lists(scene: fn()) {
  with_dumps(libc_dumps, () => {
    write_file("system.txt", "# The system's library\nmodule libc\n")
    write_file("ours.txt", "function check_*   # every check\n\n  function operator new\n")
    scene()
  })
}

test "show says which frame of the failed thread is blamed" with scenarios {
  stdout = """
    o/load_fails_check.dump: abort, in thread 1

    Modules
      0x00010000  libc, build c1: symbols match
      0x00020000  app, build a1: symbols match

    Thread 1 (failed)
      pc=0x00010010 sp=0x00008fd0 fp=0x00008fd4 r0=0x00000000 r1=0x00000000 r2=0x00000000 r3=0x00000000
      #0   0x00010010  registers           abort at abort.c:5 in libc
      #1   0x00020310  frame size          check_failed at check.c:40 in app
      #2   0x00020210  frame size          load at load.c:30 in app
      #3   0x00020010  frame size          main at main.c:10 in app
      end of the stack
      blamed: #2

    Thread 2
      pc=0x00010110 sp=0x00006ff0 fp=0x00006ff8 r0=0x00000000 r1=0x00000000 r2=0x00000000 r3=0x00000000
      #0   0x00010110  registers           memcpy at memcpy.c:7 in libc
      #1   0x00020010  frame size          main at main.c:10 in app
      end of the stack

    o/only_libc_aborts.dump: abort, in thread 1

    Modules
      0x00010000  libc, build c1: symbols match
      0x00020000  app, build a1: symbols match

    Thread 1 (failed)
      pc=0x00010010 sp=0x00008fe0 fp=0x00008fe4 r0=0x00000000 r1=0x00000000 r2=0x00000000 r3=0x00000000
      #0   0x00010010  registers           abort at abort.c:5 in libc
      #1   0x00010210  frame size          qsort at qsort.c:9 in libc
      end of the stack
      blamed: #0

    """

  with_lists(() => {
    expect run_on(
      "show",
      ["load_fails_check", "only_libc_aborts"],
      "--shared system.txt --shared ours.txt",
    ) == CommandResult { stdout }
  })
}

test "an empty list still makes show say so" with scenarios {
  with_lists(() => {
    write_file("empty.txt", "")
    stdout = run_on("show", ["save_aborts"]).stdout + "  blamed: #0\n"
    expect run_on("show", ["save_aborts"], "--shared empty.txt") == CommandResult { stdout }
  })
}

test "a list that's wrong or can't be read stops the run" with scenarios {
  with_lists(() => {
    write_file("bad.txt", "module libc\n\nroutine abort\n")
    write_file("latin.txt", concat(["function caf", [u8(0xe9)]]))
    for (list, message) in [
      ("bad.txt", "line 3: expected module or function, but found 'routine'"),
      ("absent.txt", "no such file or folder"),
      ("latin.txt", "it isn't UTF-8 text"),
      ("o", "it's a folder"),
    ] {
      for command in ["show", "group"] {
        expect run_on(command, ["save_aborts"], "--shared system.txt --shared {list}")
          == failure("{list}: {message}")
      }
    }
  })
}

test "group puts each dump under the code that called the shared routines" with scenarios {
  stdout = """
    4 dumps: save at save.c:20 in app
      o/save_aborts.dump: abort
        stopped: abort at abort.c:5 in libc
      o/later_save_copies.dump: bad write
        stopped: memcpy at memcpy.c:7 in libc
      o/save_itself.dump: bad read
      o/bare_abort.dump: abort
        stopped: libc+0x10, build c2

    2 dumps: load at load.c:30 in app
      o/load_fails_check.dump: abort
        stopped: abort at abort.c:5 in libc
      o/load_runs_out.dump: out of memory
        stopped: operator new at new.c:50 in app

    """

  with_lists(() => {
    dumps: List<Str> = [
      "load_fails_check", "save_aborts", "later_save_copies", "save_itself", "load_runs_out",
      "bare_abort",
    ]
    expect run_on("group", dumps, "--shared system.txt --shared ours.txt")
      == CommandResult { stdout }
  })
}

test "a guess or a warning keeps a blamed dump apart" with scenarios {
  stdout = """
    2 dumps: main at main.c:10 in app
      calls may be missing: the link passes what may be save at save.c:20 in app (guess)
      o/link_passes_save.dump: bad write
        stopped: libc+0x110, build c2
      o/link_passes_save_too.dump: bad read
        stopped: libc+0x120, build c2

    1 dump: save at save.c:20 in app
      o/save_aborts.dump: abort
        stopped: abort at abort.c:5 in libc

    1 dump (guess): save at save.c:20 in app
      o/scan_finds_save.dump: bad write
        stopped: libc+0x110, build c2

    1 dump: main at main.c:10 in app
      calls may be missing: the link passes what may be load at load.c:30 in app (guess)
      o/link_passes_load.dump: bad write
        stopped: libc+0x110, build c2

    1 dump: main at main.c:10 in app
      calls may be missing: the link passes what may be libc+0x210, build c2 (guess)
      calls may be missing: the link passes what may be save at save.c:20 in app (guess)
      o/link_passes_two.dump: bad read
        stopped: libc+0x110, build c2

    1 dump: main at main.c:10 in app
      calls may be missing: the dump lacks part of the stack
      o/return_missing.dump: bad write
        stopped: memcpy at memcpy.c:7 in libc

    1 dump: main at main.c:10 in app
      calls may be missing: a frame size leads nowhere
      o/return_smashed.dump: bad write
        stopped: memcpy at memcpy.c:7 in libc

    """

  with_lists(() => {
    dumps: List<Str> = [
      "save_aborts", "scan_finds_save", "link_passes_save", "link_passes_load",
      "link_passes_save_too", "link_passes_two", "return_missing", "return_smashed",
    ]
    expect run_on("group", dumps, "--shared system.txt") == CommandResult { stdout }
  })
}

test "group looks past a null call from a shared routine, and says if there's no caller"
    with scenarios {
  stdout = """
    2 dumps (guess): save at save.c:20 in app
      o/qsort_calls_null.dump: bad jump
        stopped: 0x00000000, outside every module
      o/scan_finds_save.dump: bad write
        stopped: libc+0x110, build c2

    1 dump: 0x00000000, outside every module
      caller, by scan (guess): save at save.c:20 in app
      o/save_calls_null.dump: bad jump

    1 dump: abort at abort.c:5 in libc
      no caller outside the shared routines was found
      o/only_libc_aborts.dump: abort

    1 dump: 0x00000000, outside every module
      caller, by scan (guess): qsort at qsort.c:9 in libc
      no caller outside the shared routines was found
      o/only_libc_calls_null.dump: bad jump

    1 dump: save at save.c:20 in app
      o/save_aborts.dump: abort
        stopped: abort at abort.c:5 in libc

    """

  with_lists(() => {
    dumps: List<Str> = [
      "save_calls_null", "qsort_calls_null", "scan_finds_save", "only_libc_aborts",
      "only_libc_calls_null", "save_aborts",
    ]
    expect run_on("group", dumps, "--shared system.txt") == CommandResult { stdout }
  })
}

test "a list's names match whole, and only their own kind" with scenarios {
  stdout = """
    1 dump: save at save.c:20 in app
      o/save_aborts.dump: abort
        stopped: abort at abort.c:5 in libc

    1 dump: check_failed at check.c:40 in app
      o/load_fails_check.dump: abort
        stopped: abort at abort.c:5 in libc

    1 dump: memcpy at memcpy.c:7 in libc
      o/later_save_copies.dump: bad write

    1 dump: operator new at new.c:50 in app
      o/load_runs_out.dump: out of memory

    1 dump: libc+0x10, build c2
      o/bare_abort.dump: abort

    """

  with_lists(() => {
    write_file(
      "names.txt",
      "function abort\nfunction Memcpy\nfunction check\nfunction op*new\nmodule lib\nmodule save\n",
    )
    dumps: List<Str> = [
      "save_aborts", "load_fails_check", "later_save_copies", "load_runs_out", "bare_abort",
    ]
    expect run_on("group", dumps, "--shared names.txt") == CommandResult { stdout }
  })
}

test "without a list, no dump is blamed on a caller" with scenarios {
  stdout = """
    2 dumps: abort at abort.c:5 in libc
      o/save_aborts.dump: abort
      o/load_fails_check.dump: abort

    2 dumps: libc+0x110, build c2
      o/link_passes_save.dump: bad write
      o/link_passes_load.dump: bad write

    1 dump: memcpy at memcpy.c:7 in libc
      o/later_save_copies.dump: bad write

    1 dump: save at save.c:20 in app
      o/save_itself.dump: bad read

    1 dump: 0x00000000, outside every module
      caller, by scan (guess): qsort at qsort.c:9 in libc
      o/qsort_calls_null.dump: bad jump

    1 dump: 0x00000000, outside every module
      caller, by scan (guess): save at save.c:20 in app
      o/save_calls_null.dump: bad jump

    """

  with_lists(() => {
    dumps: List<Str> = [
      "save_aborts", "load_fails_check", "later_save_copies", "save_itself", "link_passes_save",
      "link_passes_load", "qsort_calls_null", "save_calls_null",
    ]
    expect run_on("group", dumps) == CommandResult { stdout }
  })
}

// The tests below are about --fold.

// Returns a thread's statements, in which app makes these calls, outermost first, and then stops in
// `emit`.
fn calling(offsets: [Int]) -> Text {
  offsets.map(offset => "call app+{offset};").join("") + "stop app+0x910;"
}

fn overflowing(offsets: [Int]) -> Text { calling(offsets) + "fault stack overflow;" }

fn other_thread(id: Int, offsets: [Int]) -> Text {
  top = 0xa000 - id * 0x1000
  "thread {id} stack {top - 0x1000}..{top};" + calling(offsets)
}

fn times(count: Size, offsets: [Int]) -> List<Int> {
  var all = List<Int>()
  for _ in 0..count { all.extend(offsets) }
  all
}

const recursive_dumps: List<Sketch> = [
  Sketch(
    "one",
    [:app],
    overflowing([0x10] + times(5, [0x710]))
      + other_thread(2, [0x10, 0x710, 0x710])
      + other_thread(3, times(3, [0x810]))
      + other_thread(4, [0x10, 0x710, 0x720, 0x710]),
  ),
  Sketch("two", [:app], overflowing([0x10] + times(4, [0x710, 0x810]) + [0x710])),
  Sketch(
    "most",
    [:app],
    overflowing([0x10] + times(6, [0x720]) + times(3, [0x810, 0x710, 0x710, 0x710])),
  ),
  Sketch(
    "long",
    [:app],
    overflowing([0x10] + times(3, List.filled_by(8, i => 0x72c - 4 * i)))
      + other_thread(2, [0x10] + times(3, List.filled_by(9, i => 0x730 - 4 * i))),
  ),
  Sketch(
    "warned",
    [:app, :lib],
    "call app+0x10; call lib+0x40 frame 8 linked; call lib+0x10 frame 0;"
      + "call lib+0x20 frame 8 linked; call lib+0x10 frame 0;".repeat(3)
      + "stop lib+0x30 frame 8 linked; fault stack overflow",
  ),
]

test "show folds a frame that comes three times or more, in every thread" with scenarios {
  stdout = """
    o/one.dump: stack overflow, in thread 1

    Modules
      0x00020000  app, build a1: symbols match

    Thread 1 (failed)
      pc=0x00020910 sp=0x00008fac fp=0x00008fb0 r0=0x00000000 r1=0x00000000 r2=0x00000000 r3=0x00000000
      #0   0x00020910  registers           emit at emit.c:40 in app
      #1   0x00020710  frame size          value at value.c:20 in app
      ... #2 to #5 repeat #1 (5 rounds in all)
      #6   0x00020010  frame size          main at main.c:10 in app
      end of the stack

    Thread 2
      pc=0x00020910 sp=0x00007fd0 fp=0x00007fd4 r0=0x00000000 r1=0x00000000 r2=0x00000000 r3=0x00000000
      #0   0x00020910  registers           emit at emit.c:40 in app
      #1   0x00020710  frame size          value at value.c:20 in app
      #2   0x00020710  frame size          value at value.c:20 in app
      #3   0x00020010  frame size          main at main.c:10 in app
      end of the stack

    Thread 3
      pc=0x00020910 sp=0x00006fd0 fp=0x00006fd4 r0=0x00000000 r1=0x00000000 r2=0x00000000 r3=0x00000000
      #0   0x00020910  registers           emit at emit.c:40 in app
      #1   0x00020810  frame size          list at list.c:30 in app
      ... #2 to #3 repeat #1 (3 rounds in all)
      end of the stack

    Thread 4
      pc=0x00020910 sp=0x00005fc4 fp=0x00005fc8 r0=0x00000000 r1=0x00000000 r2=0x00000000 r3=0x00000000
      #0   0x00020910  registers           emit at emit.c:40 in app
      #1   0x00020710  frame size          value at value.c:20 in app
      #2   0x00020720  frame size          value at value.c:20 in app
      #3   0x00020710  frame size          value at value.c:20 in app
      #4   0x00020010  frame size          main at main.c:10 in app
      end of the stack

    """

  with_dumps(recursive_dumps, () => {
    expect run_on("show", ["one"], "--fold") == CommandResult { stdout }
  })
}

test "show folds whole rounds of two frames, and prints the blamed one" with scenarios {
  stdout = """
    o/two.dump: stack overflow, in thread 1

    Modules
      0x00020000  app, build a1: symbols match

    Thread 1 (failed)
      pc=0x00020910 sp=0x00008f7c fp=0x00008f80 r0=0x00000000 r1=0x00000000 r2=0x00000000 r3=0x00000000
      #0   0x00020910  registers           emit at emit.c:40 in app
      #1   0x00020710  frame size          value at value.c:20 in app
      #2   0x00020810  frame size          list at list.c:30 in app
      ... #3 to #8 repeat #1 to #2 (4 rounds in all)
      #9   0x00020710  frame size          value at value.c:20 in app
      #10  0x00020010  frame size          main at main.c:10 in app
      end of the stack
      blamed: #2

    """

  with_dumps(recursive_dumps, () => {
    write_file("shared.txt", "function emit\nfunction value\n")
    expect run_on("show", ["two"], "--shared shared.txt --fold") == CommandResult { stdout }
  })
}

test "show folds the round that covers the most frames" with scenarios {
  stdout = """
    o/most.dump: stack overflow, in thread 1

    Modules
      0x00020000  app, build a1: symbols match

    Thread 1 (failed)
      pc=0x00020910 sp=0x00008f10 fp=0x00008f14 r0=0x00000000 r1=0x00000000 r2=0x00000000 r3=0x00000000
      #0   0x00020910  registers           emit at emit.c:40 in app
      #1   0x00020710  frame size          value at value.c:20 in app
      #2   0x00020710  frame size          value at value.c:20 in app
      #3   0x00020710  frame size          value at value.c:20 in app
      #4   0x00020810  frame size          list at list.c:30 in app
      ... #5 to #12 repeat #1 to #4 (3 rounds in all)
      #13  0x00020720  frame size          value at value.c:20 in app
      ... #14 to #18 repeat #13 (6 rounds in all)
      #19  0x00020010  frame size          main at main.c:10 in app
      end of the stack

    """

  with_dumps(recursive_dumps, () => {
    expect run_on("show", ["most"], "--fold") == CommandResult { stdout }
  })
}

test "show folds a round of eight frames, but not of nine" with scenarios {
  stdout = """
    o/long.dump: stack overflow, in thread 1

    Modules
      0x00020000  app, build a1: symbols match

    Thread 1 (failed)
      pc=0x00020910 sp=0x00008ec8 fp=0x00008ecc r0=0x00000000 r1=0x00000000 r2=0x00000000 r3=0x00000000
      #0   0x00020910  registers           emit at emit.c:40 in app
      #1   0x00020710  frame size          value at value.c:20 in app
      #2   0x00020714  frame size          value at value.c:20 in app
      #3   0x00020718  frame size          value at value.c:20 in app
      #4   0x0002071c  frame size          value at value.c:20 in app
      #5   0x00020720  frame size          value at value.c:20 in app
      #6   0x00020724  frame size          value at value.c:20 in app
      #7   0x00020728  frame size          value at value.c:20 in app
      #8   0x0002072c  frame size          value at value.c:20 in app
      ... #9 to #24 repeat #1 to #8 (3 rounds in all)
      #25  0x00020010  frame size          main at main.c:10 in app
      end of the stack

    Thread 2
      pc=0x00020910 sp=0x00007ea4 fp=0x00007ea8 r0=0x00000000 r1=0x00000000 r2=0x00000000 r3=0x00000000
      #0   0x00020910  registers           emit at emit.c:40 in app
      #1   0x00020710  frame size          value at value.c:20 in app
      #2   0x00020714  frame size          value at value.c:20 in app
      #3   0x00020718  frame size          value at value.c:20 in app
      #4   0x0002071c  frame size          value at value.c:20 in app
      #5   0x00020720  frame size          value at value.c:20 in app
      #6   0x00020724  frame size          value at value.c:20 in app
      #7   0x00020728  frame size          value at value.c:20 in app
      #8   0x0002072c  frame size          value at value.c:20 in app
      #9   0x00020730  frame size          value at value.c:20 in app
      #10  0x00020710  frame size          value at value.c:20 in app
      #11  0x00020714  frame size          value at value.c:20 in app
      #12  0x00020718  frame size          value at value.c:20 in app
      #13  0x0002071c  frame size          value at value.c:20 in app
      #14  0x00020720  frame size          value at value.c:20 in app
      #15  0x00020724  frame size          value at value.c:20 in app
      #16  0x00020728  frame size          value at value.c:20 in app
      #17  0x0002072c  frame size          value at value.c:20 in app
      #18  0x00020730  frame size          value at value.c:20 in app
      #19  0x00020710  frame size          value at value.c:20 in app
      #20  0x00020714  frame size          value at value.c:20 in app
      #21  0x00020718  frame size          value at value.c:20 in app
      #22  0x0002071c  frame size          value at value.c:20 in app
      #23  0x00020720  frame size          value at value.c:20 in app
      #24  0x00020724  frame size          value at value.c:20 in app
      #25  0x00020728  frame size          value at value.c:20 in app
      #26  0x0002072c  frame size          value at value.c:20 in app
      #27  0x00020730  frame size          value at value.c:20 in app
      #28  0x00020010  frame size          main at main.c:10 in app
      end of the stack

    """

  with_dumps(recursive_dumps, () => {
    expect run_on("show", ["long"], "--fold") == CommandResult { stdout }
  })
}

test "a frame with another warning isn't a repeat" with scenarios {
  stdout = """
    o/warned.dump: stack overflow, in thread 1

    Modules
      0x00020000  app, build a1: symbols match
      0x00030000  lib, build b1: no symbols

    Thread 1 (failed)
      pc=0x00030030 sp=0x00008fa8 fp=0x00008fac r0=0x00000000 r1=0x00000000 r2=0x00000000 r3=0x00000000
      #0   0x00030030  registers           lib+0x30
      #1   0x00030010  frame link          lib+0x10
           calls may be missing: the link passes what may be lib+0x20 (guess)
      ... #2 to #3 repeat #1 (3 rounds in all)
      #4   0x00030010  frame link          lib+0x10
           calls may be missing: the link passes what may be lib+0x40 (guess)
      #5   0x00020010  frame link          main at main.c:10 in app
      end of the stack

    """

  with_dumps(recursive_dumps, () => {
    expect run_on("show", ["warned"], "--fold") == CommandResult { stdout }
  })
}

test "without --fold, every frame is printed" with scenarios {
  stdout = """
    o/two.dump: stack overflow, in thread 1

    Modules
      0x00020000  app, build a1: symbols match

    Thread 1 (failed)
      pc=0x00020910 sp=0x00008f7c fp=0x00008f80 r0=0x00000000 r1=0x00000000 r2=0x00000000 r3=0x00000000
      #0   0x00020910  registers           emit at emit.c:40 in app
      #1   0x00020710  frame size          value at value.c:20 in app
      #2   0x00020810  frame size          list at list.c:30 in app
      #3   0x00020710  frame size          value at value.c:20 in app
      #4   0x00020810  frame size          list at list.c:30 in app
      #5   0x00020710  frame size          value at value.c:20 in app
      #6   0x00020810  frame size          list at list.c:30 in app
      #7   0x00020710  frame size          value at value.c:20 in app
      #8   0x00020810  frame size          list at list.c:30 in app
      #9   0x00020710  frame size          value at value.c:20 in app
      #10  0x00020010  frame size          main at main.c:10 in app
      end of the stack

    """

  with_dumps(recursive_dumps, () => { expect run_on("show", ["two"]) == CommandResult { stdout } })
}

test "group doesn't take --fold" with scenarios {
  with_dumps(recursive_dumps, () => {
    ran = run_on("group", ["two"], "--fold")
    expect ran.exit_code == 2 and ran.stdout == "" and ran.stderr.contains("--fold")
  })
}

// The tests below are about callers that a frame size or a link could hide.

const hiding_dumps: List<Sketch> = [
  Sketch(
    "wild",
    [:app, :lib],
    "call app+0x10; call app+0x510; stop app+0x611 frame 0; fault bad jump",
  ),
  Sketch(
    "wildlib",
    [:app, :lib],
    "call app+0x10; call app+0x110; stop lib+0x12 frame 0; fault bad jump",
  ),
  Sketch("plain", [:app, :lib], "call app+0x10; call app+0x510; stop app+0x610; fault bad write"),
  Sketch(
    "save",
    [:app, :lib],
    "call app+0x10; call app+0x110; call lib+0x20 frame 0; stop lib+0x10 frame 0; fault abort",
  ),
  Sketch(
    "load",
    [:app, :lib],
    "call app+0x10; call app+0x210; call lib+0x20 frame 0; stop lib+0x10 frame 0; fault abort",
  ),
  Sketch(
    "hole",
    [:app, :lib],
    "call app+0x10; call app+0x110; call lib+0x20 frame 0; stop lib+0x10 frame 0;"
      + "fault abort; omit $sp+4..$sp+8",
  ),
  Sketch(
    "many",
    [:app, :lib],
    "call app+0x10; call app+0x110; call app+0xf10 frame 0; call lib+0x20 frame 0;"
      + "call lib+0x20 frame 0; stop lib+0x10 frame 0; fault abort",
  ),
]

// Starts with those dumps, and with a list.
fn with_hidden_callers(scene: fn()) {
  with_dumps(hiding_dumps, () => {
    write_file("shared.txt", "module lib\nfunction copy\n")
    scene()
  })
}

test "show scans for the caller of a wild jump into a module" with scenarios {
  stdout = """
    o/wild.dump: bad jump, in thread 1

    Modules
      0x00020000  app, build a1: symbols match
      0x00030000  lib, build b1: no symbols

    Thread 1 (failed)
      pc=0x00020611 sp=0x00008fe8 fp=0x00008ff8 r0=0x00000000 r1=0x00000000 r2=0x00000000 r3=0x00000000
      #0   0x00020611  registers           copy at copy.c:50 in app
      #1   0x00020510  scan (guess)        work at work.c:40 in app
      #2   0x00020010  frame size (guess)  main at main.c:10 in app
      end of the stack
      blamed: #1

    o/wildlib.dump: bad jump, in thread 1

    Modules
      0x00020000  app, build a1: symbols match
      0x00030000  lib, build b1: no symbols

    Thread 1 (failed)
      pc=0x00030012 sp=0x00008fe4 fp=0x00008fec r0=0x00000000 r1=0x00000000 r2=0x00000000 r3=0x00000000
      #0   0x00030012  registers           lib+0x12
      #1   0x00020110  scan (guess)        save at save.c:20 in app
      #2   0x00020010  frame size (guess)  main at main.c:10 in app
      end of the stack
      blamed: #1

    """

  with_hidden_callers(() => {
    expect run_on("show", ["wild", "wildlib"], "--shared shared.txt") == CommandResult { stdout }
  })
}

test "a wild jump into a shared routine is blamed on its caller, as a guess" with scenarios {
  stdout = """
    1 dump (guess): work at work.c:40 in app
      o/wild.dump: bad jump
        stopped: copy at copy.c:50 in app

    1 dump: work at work.c:40 in app
      o/plain.dump: bad write
        stopped: copy at copy.c:50 in app

    1 dump (guess): save at save.c:20 in app
      o/wildlib.dump: bad jump
        stopped: lib+0x12, build b1

    """

  with_hidden_callers(() => {
    expect run_on("group", ["wild", "plain", "wildlib"], "--shared shared.txt")
      == CommandResult { stdout }
  })
}

test "a wild jump has the place that it landed in" with scenarios {
  stdout = """
    2 dumps: copy at copy.c:50 in app
      o/wild.dump: bad jump
      o/plain.dump: bad write

    """

  with_hidden_callers(() => {
    expect run_on("group", ["wild", "plain"]) == CommandResult { stdout }
  })
}

test "show names every call that a link passes, after any missing memory" with scenarios {
  stdout = """
    o/save.dump: abort, in thread 1

    Modules
      0x00020000  app, build a1: symbols match
      0x00030000  lib, build b1: no symbols

    Thread 1 (failed)
      pc=0x00030010 sp=0x00008fe0 fp=0x00008fec r0=0x00000000 r1=0x00000000 r2=0x00000000 r3=0x00000000
      #0   0x00030010  registers           lib+0x10
           calls may be missing: the link passes what may be lib+0x20 (guess)
           calls may be missing: the link passes what may be save at save.c:20 in app (guess)
      #1   0x00020010  frame link          main at main.c:10 in app
      end of the stack

    o/hole.dump: abort, in thread 1

    Modules
      0x00020000  app, build a1: symbols match
      0x00030000  lib, build b1: no symbols

    Thread 1 (failed)
      pc=0x00030010 sp=0x00008fe0 fp=0x00008fec r0=0x00000000 r1=0x00000000 r2=0x00000000 r3=0x00000000
      #0   0x00030010  registers           lib+0x10
           calls may be missing: the dump lacks the stack word at 0x00008fe4
           calls may be missing: the link passes what may be lib+0x20 (guess)
      #1   0x00020010  frame link          main at main.c:10 in app
      end of the stack

    o/many.dump: abort, in thread 1

    Modules
      0x00020000  app, build a1: symbols match
      0x00030000  lib, build b1: no symbols

    Thread 1 (failed)
      pc=0x00030010 sp=0x00008fd8 fp=0x00008fec r0=0x00000000 r1=0x00000000 r2=0x00000000 r3=0x00000000
      #0   0x00030010  registers           lib+0x10
           calls may be missing: the link passes what may be lib+0x20 (guess)
           calls may be missing: the link passes what may be app+0xf10 (guess)
           calls may be missing: the link passes what may be save at save.c:20 in app (guess)
      #1   0x00020010  frame link          main at main.c:10 in app
      end of the stack

    """

  with_hidden_callers(() => {
    expect run_on("show", ["save", "hole", "many"]) == CommandResult { stdout }
  })
}

test "dumps whose links pass different calls, or missing memory, are kept apart" with scenarios {
  stdout = """
    1 dump: main at main.c:10 in app
      calls may be missing: the link passes what may be lib+0x20, build b1 (guess)
      calls may be missing: the link passes what may be save at save.c:20 in app (guess)
      o/save.dump: abort
        stopped: lib+0x10, build b1

    1 dump: main at main.c:10 in app
      calls may be missing: the link passes what may be lib+0x20, build b1 (guess)
      calls may be missing: the link passes what may be load at load.c:30 in app (guess)
      o/load.dump: abort
        stopped: lib+0x10, build b1

    1 dump: main at main.c:10 in app
      calls may be missing: the dump lacks part of the stack
      calls may be missing: the link passes what may be lib+0x20, build b1 (guess)
      o/hole.dump: abort
        stopped: lib+0x10, build b1

    """

  with_hidden_callers(() => {
    expect run_on("group", ["save", "load", "hole"], "--shared shared.txt")
      == CommandResult { stdout }
  })
}

// The tests below are about paths that are given by mistake.

test "a symbol folder with no .sym files is reported, and the run goes on" with scenarios {
  stdout = """
    1 dump: work at work.c:40 in app
      o/plain.dump: bad write
        stopped: copy at copy.c:50 in app

    """

  with_hidden_callers(() => {
    write_file("store/old/notes.txt", "No symbols here.\n")
    expect run_command("group o/plain.dump --symbols store --symbols o --shared shared.txt")
      == CommandResult { stdout, stderr: "crashdump: store has no .sym files\n" }
  })
}

// Each of these files holds app's symbols, whatever it's called.
table Entry    | path: Str       | is_read: Bool {
  symbol_file  | "app.sym"       | true
  only_ending  | ".sym"          | true
  upper_case   | "app.SYM"       | false
  backup       | "app.sym.old"   | false
  no_dot       | "appsym"        | false
  further_down | "inner/app.sym" | false
}

type Entries = List<Entry> where 1 <= it.size <= 3
type Folders = List<(Entries, Bool)> where 1 <= it.size <= 3

test "every symbol folder either gives its symbols or is reported, as it was named" (
  folders: Folders,
  is_group: Bool,
) with scenarios {
  with_sample(() => {
    var options = "", stderr = "", has_symbols = false
    for number, (entries, has_slash) in folders {
      for entry in entries {
        write_file("my {number}/{entry.path}", saved("out/app-a1.sym"))
      }

      given = if has_slash { "./my {number}/" } else { "my {number}" }
      options.add(" -s '{given}'")
      if entries.any(entry => entry.is_read) {
        has_symbols = true
      } else {
        stderr.add("crashdump: {given} has no .sym files\n")
      }
    }

    command = if is_group { "group out/one.dump" } else { "show out/one.dump" }
    stdout = run_command(command + if has_symbols { " -s out" } else { "" }).stdout
    expect run_command(command + options) == CommandResult { stdout, stderr }
  })
}

test "a symbol folder's name can't forge a line" with scenarios {
  with_sample(() => {
    write_file("a\nb/notes.txt", "")
    expect run_command("group out/one.dump -s 'a\nb'").stderr
      == "crashdump: a\\x0ab has no .sym files\n"
  })
}

test "group takes a repeated dump once, where it first comes" with scenarios {
  stdout = """
    2 dumps: copy at copy.c:50 in app
      o/plain.dump: bad write
      o/wild.dump: bad jump

    1 dump: lib+0x10, build b1
      o/save.dump: abort

    """

  with_hidden_callers(() => {
    expect run_command(
      "group o/save.dump o/plain.dump o/save.dump o/save.dump o/wild.dump --symbols o"
    ) == CommandResult { stdout }
  })
}

table Given     | words: Str            | is_dump: Bool {
  save          | "o/save.dump"         | true
  same_file     | "./o/save.dump"       | true
  doubled_slash | "o//save.dump"        | true
  plain         | "o/plain.dump"        | true
  wild          | "o/wild.dump"         | true
  absent        | "o/Save.dump"         | false
  not_a_dump    | "o/app-a1.sym"        | false
  symbols       | "-s o/app-a1.sym"     | false
  not_symbols   | "-s s.txt"            | false
  no_symbols    | "-s ."                | false
  list          | "--shared shared.txt" | false
}

type CommandLine = List<Given> where it.size <= 10

test "however often a path is repeated, group prints the same, and lists each dump once" (
  drawn: CommandLine,
) with scenarios {
  repeated = [Given.wild] + drawn + drawn.reversed()
  var once = List<Given>()
  for given in repeated { once.push_unique(given) }

  with_hidden_callers(() => {
    ran = run_command("group " + repeated.map(given => given.words).join(" "))
    expect ran == run_command("group " + once.map(given => given.words).join(" "))

    for given in once {
      expect ran.stdout.count("  {given.words}: ") == Int(given.is_dump)
    }
  })
}
