// Runs the real main on a simulated machine. These are the helpers for the tests in commands/.
import server/scenarios { CommandResult, read_file_bytes, run_command, write_file }
import ./samples

pub fn with_tool(scene: fn()) { scenarios.run(main, autostart: false, scene: scene) }

pub fn failure(message: Str) -> CommandResult {
  CommandResult { exit_code: 1, stderr: "crashdump: {message}\n" }
}

pub fn saved(path: Str) -> List<u8> { read_file_bytes(path) else panic("the file is missing") }

// Starts with out/app-a1.sym and out/one.dump.
pub fn with_sample(scene: fn()) {
  with_tool(() => {
    write_file("in", samples.modules + samples.dump_text("one", "call app+0x110; stop app+0x210"))
    expect run_command("make in -o out").stdout == "wrote app-a1.sym\nwrote one.dump\n"
    scene()
  })
}

// Nobody has the symbols for libc's build c2, or for lib. Build a2 is a later app.
const modules = """
  module libc c1 size 0x1000
    function 0x0..0x100 abort
    line 0x0..0x100 abort.c:5
    frame 0x0..0x100 8 linked
    function 0x100..0x200 memcpy
    line 0x100..0x200 memcpy.c:7
    frame 0x100..0x200 0
    function 0x200..0x300 qsort
    line 0x200..0x300 qsort.c:9
    frame 0x200..0x300 16 linked
  module libc c2 size 0x1000
  module app a1 size 0x1000
    function 0x0..0x100 main
    line 0x0..0x100 main.c:10
    frame 0x0..0x100 8 linked
    function 0x100..0x200 save
    line 0x100..0x200 save.c:20
    frame 0x100..0x200 8 linked
    function 0x200..0x300 load
    line 0x200..0x300 load.c:30
    frame 0x200..0x300 8 linked
    function 0x300..0x400 check_failed
    line 0x300..0x400 check.c:40
    frame 0x300..0x400 8 linked
    function 0x400..0x500 operator new
    line 0x400..0x500 new.c:50
    frame 0x400..0x500 8 linked
    function 0x500..0x600 work
    line 0x500..0x600 work.c:40
    frame 0x500..0x600 4
    function 0x600..0x700 copy
    line 0x600..0x700 copy.c:50
    frame 0x600..0x700 8
    function 0x700..0x800 value
    line 0x700..0x800 value.c:20
    frame 0x700..0x800 8 linked
    function 0x800..0x900 list
    line 0x800..0x900 list.c:30
    frame 0x800..0x900 8 linked
    function 0x900..0xa00 emit
    line 0x900..0xa00 emit.c:40
    frame 0x900..0xa00 8 linked
  module app a2 size 0x1000
    function 0x0..0x100 main
    line 0x0..0x100 main.c:10
    frame 0x0..0x100 8 linked
    function 0x500..0x600 save
    line 0x500..0x600 save.c:20
    frame 0x500..0x600 24 linked
  module lib b1 size 0x100

  """

pub table Load | words: Str {
  libc         | "libc c1 at 0x10000"
  bare_libc    | "libc c2 at 0x10000"
  app          | "app a1 at 0x20000"
  later_app    | "app a2 at 0x20000"
  lib          | "lib b1 at 0x30000"
}

// `lines` has the statements of thread 1, and then any other threads, with `;` between them.
pub data Sketch { name: Text, loads: List<Load>, lines: Text }

pub fn Sketch.new(name: Str, loads: [Load], lines: Str) -> Sketch { Sketch { name, loads, lines } }

// Starts with the scenario in s.txt, and with its dumps and symbols in o/.
pub fn with_dumps(dumps: [Sketch], scene: fn()) {
  var text: Text = modules, stdout = "wrote libc-c1.sym\nwrote app-a1.sym\nwrote app-a2.sym\n"
  for each in dumps {
    text.add("dump {each.name}\n")
    for load in each.loads { text.add("load {load.words}\n") }
    text.add("thread 1 stack 0x8000..0x9000\n{each.lines.replace(";", "\n")}\n")
    stdout.add("wrote {each.name}.dump\n")
  }

  with_tool(() => {
    write_file("s.txt", text)
    expect run_command("make s.txt --out o") == CommandResult { stdout }
    scene()
  })
}

// Runs a command on these dumps in o/, with the symbols there.
pub fn run_on(command: Str, names: [Str], options: Str = "") -> CommandResult {
  run_command("{command} {names.map(name => "o/{name}.dump").join(" ")} --symbols o {options}")
}

test "a wrong command line exits with 2" with scenarios {
  with_tool(() => {
    expect run_command(each("", "make in", "show", "burn")).exit_code == 2
  })
}
