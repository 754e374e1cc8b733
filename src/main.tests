// These tests run the real main on a simulated machine.
import server/scenarios { CommandResult, read_file, read_file_bytes, run_command, write_file }
import ./dump { Dump }
import ./envelope
import ./samples
import ./symbols

const two_modules = """
  module app a1 size 0x100
    function 0..0x100 main
  module vendor b2 size 0x100
  """

fn with_tool(scene: fn()) { scenarios.run(main, autostart: false, scene: scene) }

fn failure(message: Str) -> CommandResult {
  CommandResult { exit_code: 1, stderr: "crashdump: {message}\n" }
}

test "make writes a symbol file for each module that has symbols" with scenarios {
  with_tool(() => {
    write_file("in", two_modules)
    expect run_command("make in -o new/out") == CommandResult { stdout: "wrote app-a1.sym\n" }

    expect symbols.decode(saved("new/out/app-a1.sym")).functions.at(8)?.value == "main"
  })
}

test "make writes nothing if the scenario has a mistake" with scenarios {
  with_tool(() => {
    write_file("in", two_modules + "\nmodule other a1 size 4")
    expect run_command("make in -o out") == failure("in: line 4: build a1 is already defined")
    expect read_file_bytes("out/app-a1.sym") is none
    expect run_command("make absent -o out") == failure("absent: no such file or folder")
  })
}

test "make doesn't write over its scenario" with scenarios {
  with_tool(() => {
    write_file("app-a1.sym", two_modules)
    expect run_command("make app-a1.sym -o .") == failure("app-a1.sym would replace the scenario")
    expect read_file("app-a1.sym") == two_modules
  })
}

test "a wrong command line exits with 2" with scenarios {
  with_tool(() => {
    expect run_command(each("", "make in", "show", "burn")).exit_code == 2
  })
}

// Starts with out/app-a1.sym and out/one.dump.
fn with_sample(scene: fn()) {
  with_tool(() => {
    write_file("in", samples.modules + samples.dump_text("one", "call app+0x110; stop app+0x210"))
    expect run_command("make in -o out").stdout == "wrote app-a1.sym\nwrote one.dump\n"
    scene()
  })
}

fn saved(path: Str) -> List<u8> { read_file_bytes(path) else panic("the file is missing") }

const sample_report = """
  out/one.dump: bad read, in thread 1

  Modules
    0x00010000  app, build a1: symbols match
    0x00020000  codec, build c1: no symbols

  Thread 1 (failed)
    pc=0x00010210 sp=0x00008fe0 fp=0x00008fec r0=0x00000000 r1=0x00000000 r2=0x00000000 r3=0x00000000
    #0   0x00010210  registers           load at load.c:20 in app
    #1   0x00010110  frame size          main at main.c:10 in app
    end of the stack

  """

test "show takes symbols from files and folders" with scenarios {
  with_sample(() => {
    sources = each("-s out", "--symbols out/app-a1.sym", "-s out/ -s out/app-a1.sym")
    expect run_command("show out/one.dump {sources}") == CommandResult { stdout: sample_report }
  })
}

test "a symbol file's name doesn't make it match" with scenarios {
  with_sample(() => {
    write_file("newer", samples.modules.replace("app a1", "app a2"))
    expect run_command("make newer -o newer-out").exit_code == 0
    write_file("out/app-a1.sym", saved("newer-out/app-a2.sym"))

    shown = run_command("show out/one.dump -s out")
    expect shown.exit_code == 0 and shown.stdout.contains("ignored those for build a2")
    expect shown.stdout.replace(" (ignored those for build a2)", "")
      == run_command("show out/one.dump").stdout
  })
}

test "a dump that can't be read is skipped" with scenarios {
  with_sample(() => {
    write_file("cut.dump", saved("out/one.dump")[..40])
    expect run_command("show absent out/one.dump cut.dump in out/one.dump -s out")
      == CommandResult {
        exit_code: 1,
        stdout: "{sample_report}\n{sample_report}",
        stderr: """
          crashdump: skipped absent: no such file or folder
          crashdump: skipped cut.dump: this crash dump is damaged or cut short
          crashdump: skipped in: this isn't a crash dump

          """,
      }
  })
}

test "a symbol file that can't be read is skipped, but a missing one stops the run" with scenarios {
  with_sample(() => {
    write_file("out/a.sym", "CSYM")
    stderr = "crashdump: skipped out/a.sym: this symbol file is damaged or cut short\n"
    expect run_command("show out/one.dump -s out")
      == CommandResult { exit_code: 1, stdout: sample_report, stderr }
    expect run_command("show out/one.dump -s typo") == failure("typo: no such file or folder")
  })
}

test "a symbol path that goes through a file doesn't exist either" with scenarios {
  with_sample(() => {
    expect run_command("show out/one.dump -s in/app-a1.sym")
      == failure("in/app-a1.sym: no such file or folder")
  })
}

test "symbol files that disagree about a build stop the run" with scenarios {
  with_sample(() => {
    write_file("other", samples.modules.replace("load.c", "other.c"))
    expect run_command("make other -o other-out").exit_code == 0
    expect run_command("show out/one.dump -s out -s other-out")
      == failure("out/app-a1.sym and other-out/app-a1.sym disagree about build a1")
  })
}

test "text in a dump can't forge a line" with scenarios {
  with_sample(() => {
    write_file(
      "odd",
      Dump { ..dump.decode(saved("out/one.dump")), reason: "a\nb\u{1b}[2J" }.encode(),
    )
    expect run_command("show odd").stdout.starts_with("odd: a\u{fffd}b\u{fffd}[2J, in thread 1\n")
  })
}

test "group lists the dumps that it could read" with scenarios {
  with_sample(() => {
    write_file("two.dump", saved("out/one.dump"))
    stdout = "2 dumps: load at load.c:20 in app\n  out/one.dump: bad read\n  two.dump: bad read\n"
    expect run_command("group out/one.dump two.dump -s out") == CommandResult { stdout }
    expect run_command("group out/one.dump in two.dump -s out")
      == CommandResult { ..failure("skipped in: this isn't a crash dump"), stdout }
  })
}

test "a name can't forge a line of a frame, a group or a complaint" with scenarios {
  with_sample(() => {
    known = symbols.decode(saved("out/app-a1.sym"))
    functions = known.functions.map(name => "{name}\n\u{1b}")
    write_file("out/app-a1.sym", symbols.Symbols { ..known, functions }.encode())
    write_file("out/a\nb.sym", "")

    ran = run_command(each("show", "group") + " out/one.dump -s out")
    expect ran.stdout.contains(" load\u{fffd}\u{fffd} at load.c:20 in app\n")
    expect ran.stderr == "crashdump: skipped out/a\\x0ab.sym: this isn't a symbol file\n"
  })
}

test "a file with a right checksum and wrong contents is skipped" with scenarios {
  with_sample(() => {
    write_file("odd", envelope.wrap(:dump, "abc"))
    expect run_command(each("show", "group") + " odd")
      == failure("skipped odd: this crash dump has contents that aren't valid")
  })
}

test "a symbol folder's subfolders aren't searched" with scenarios {
  with_sample(() => {
    without = run_command("show out/one.dump")
    expect run_command("make in -o top/inner").exit_code == 0
    expect run_command("show out/one.dump -s top") == without
  })
}

test "make checks every name before it writes any file" with scenarios {
  with_tool(() => {
    write_file("one.dump", samples.modules + samples.dump_text("one", "stop app+0x110"))
    expect run_command("make one.dump -o .") == failure("one.dump would replace the scenario")
    expect read_file_bytes("app-a1.sym") is none
  })
}

test "make replaces a file whole or not at all" with scenarios {
  with_sample(() => {
    write_file("in", two_modules)
    scenarios.check_all_or_nothing("make in -o out", reads: ["show out/one.dump -s out"])
  })
}
