// The dumps and symbols that a command line names, including those that it names by mistake.
import server/scenarios { CommandResult, run_command, write_file }
import /src/envelope
import /src/main { Sketch, failure, saved, with_dumps, with_sample }
import /src/samples

const sample_report = """
  out/one.dump: bad read, in thread 1

  Modules
    0x00010000  app, build a1: symbols match
    0x00020000  codec, build c1: no symbols

  Thread 1 (failed)
    pc=0x00010210 sp=0x00008fe0 fp=0x00008fec r0=0x00000000 r1=0x00000000 r2=0x00000000 r3=0x00000000
    #0   0x00010210  registers           load at load.c:20 in app
    #1   0x00010110  frame size          main at main.c:10 in app
    end of the stack

  """

// The first two fail in one place.
const three_dumps: List<Sketch> = [
  Sketch("write", [:app], "call app+0x510; stop app+0x610; fault bad write"),
  Sketch("jump", [:app], "call app+0x510; stop app+0x611 frame 0; fault bad jump"),
  Sketch("abort", [:app, :lib], "call app+0x110; stop lib+0x10 frame 0; fault abort"),
]

// Starts with those dumps, and with a list.
fn with_three_dumps(scene: fn()) {
  with_dumps(three_dumps, () => {
    write_file("shared.txt", "module lib\nfunction copy\n")
    scene()
  })
}

// The tests below are about dumps that can't be read.

test "a dump that can't be read is skipped" with scenarios {
  with_sample(() => {
    write_file("cut.dump", saved("out/one.dump")[..40])
    expect run_command("show absent out/one.dump cut.dump in out/one.dump -s out")
      == CommandResult {
        exit_code: 1,
        stdout: "{sample_report}\n{sample_report}",
        stderr: """
          crashdump: skipped absent: no such file or folder
          crashdump: skipped cut.dump: this crash dump is damaged or cut short
          crashdump: skipped in: this isn't a crash dump

          """,
      }
  })
}

test "a file with a right checksum and wrong contents is skipped" with scenarios {
  with_sample(() => {
    write_file("odd", envelope.wrap(:dump, "abc"))
    expect run_command(each("show", "group") + " odd")
      == failure("skipped odd: this crash dump has contents that aren't valid")
  })
}

test "group lists the dumps that it could read" with scenarios {
  with_sample(() => {
    write_file("two.dump", saved("out/one.dump"))
    stdout = "2 dumps: load at load.c:20 in app\n  out/one.dump: bad read\n  two.dump: bad read\n"
    expect run_command("group out/one.dump two.dump -s out") == CommandResult { stdout }
    expect run_command("group out/one.dump in two.dump -s out")
      == CommandResult { ..failure("skipped in: this isn't a crash dump"), stdout }
  })
}

// The tests below are about --symbols.

test "show takes symbols from files and folders" with scenarios {
  with_sample(() => {
    sources = each("-s out", "--symbols out/app-a1.sym", "-s out/ -s out/app-a1.sym")
    expect run_command("show out/one.dump {sources}") == CommandResult { stdout: sample_report }
  })
}

test "a symbol file's name doesn't make it match" with scenarios {
  with_sample(() => {
    write_file("newer", samples.modules.replace("app a1", "app a2"))
    expect run_command("make newer -o newer-out").exit_code == 0
    write_file("out/app-a1.sym", saved("newer-out/app-a2.sym"))

    shown = run_command("show out/one.dump -s out")
    expect shown.exit_code == 0 and shown.stdout.contains("ignored those for build a2")
    expect shown.stdout.replace(" (ignored those for build a2)", "")
      == run_command("show out/one.dump").stdout
  })
}

test "a symbol file that can't be read is skipped, but a missing one stops the run" with scenarios {
  with_sample(() => {
    write_file("out/a.sym", "CSYM")
    stderr = "crashdump: skipped out/a.sym: this symbol file is damaged or cut short\n"
    expect run_command("show out/one.dump -s out")
      == CommandResult { exit_code: 1, stdout: sample_report, stderr }
    expect run_command("show out/one.dump -s typo") == failure("typo: no such file or folder")
  })
}

test "a symbol path that goes through a file doesn't exist either" with scenarios {
  with_sample(() => {
    expect run_command("show out/one.dump -s in/app-a1.sym")
      == failure("in/app-a1.sym: no such file or folder")
  })
}

test "symbol files that disagree about a build stop the run" with scenarios {
  with_sample(() => {
    write_file("other", samples.modules.replace("load.c", "other.c"))
    expect run_command("make other -o other-out").exit_code == 0
    expect run_command("show out/one.dump -s out -s other-out")
      == failure("out/app-a1.sym and other-out/app-a1.sym disagree about build a1")
  })
}

test "a symbol folder's subfolders aren't searched" with scenarios {
  with_sample(() => {
    without = run_command("show out/one.dump")
    expect run_command("make in -o top/inner").exit_code == 0
    expect run_command("show out/one.dump -s top")
      == CommandResult { ..without, stderr: "crashdump: top has no .sym files\n" }
  })
}

test "a symbol folder with no .sym files is reported, and the run goes on" with scenarios {
  stdout = """
    1 dump: work at work.c:40 in app
      o/write.dump: bad write
        stopped: copy at copy.c:50 in app

    """

  with_three_dumps(() => {
    write_file("store/old/notes.txt", "No symbols here.\n")
    expect run_command("group o/write.dump --symbols store --symbols o --shared shared.txt")
      == CommandResult { stdout, stderr: "crashdump: store has no .sym files\n" }
  })
}

// Each of these files holds app's symbols, whatever it's called.
table Entry    | path: Str       | is_read: Bool {
  symbol_file  | "app.sym"       | true
  only_ending  | ".sym"          | true
  upper_case   | "app.SYM"       | false
  backup       | "app.sym.old"   | false
  no_dot       | "appsym"        | false
  further_down | "inner/app.sym" | false
}

type Entries = List<Entry> where 1 <= it.size <= 3
type Folders = List<(Entries, Bool)> where 1 <= it.size <= 3

test "every symbol folder either gives its symbols or is reported, as it was named" (
  folders: Folders,
  is_group: Bool,
) with scenarios {
  with_sample(() => {
    var options = "", stderr = "", has_symbols = false
    for number, (entries, has_slash) in folders {
      for entry in entries {
        write_file("my {number}/{entry.path}", saved("out/app-a1.sym"))
      }

      given = if has_slash { "./my {number}/" } else { "my {number}" }
      options.add(" -s '{given}'")
      if entries.any(entry => entry.is_read) {
        has_symbols = true
      } else {
        stderr.add("crashdump: {given} has no .sym files\n")
      }
    }

    command = if is_group { "group out/one.dump" } else { "show out/one.dump" }
    stdout = run_command(command + if has_symbols { " -s out" } else { "" }).stdout
    expect run_command(command + options) == CommandResult { stdout, stderr }
  })
}

// The tests below are about paths that are repeated.

test "group takes a repeated dump once, where it first comes" with scenarios {
  stdout = """
    2 dumps: copy at copy.c:50 in app
      o/write.dump: bad write
      o/jump.dump: bad jump

    1 dump: lib+0x10, build b1
      o/abort.dump: abort

    """

  with_three_dumps(() => {
    expect run_command(
      "group o/abort.dump o/write.dump o/abort.dump o/abort.dump o/jump.dump --symbols o"
    ) == CommandResult { stdout }
  })
}

table Given     | words: Str            | is_dump: Bool {
  abort         | "o/abort.dump"        | true
  same_file     | "./o/abort.dump"      | true
  doubled_slash | "o//abort.dump"       | true
  write         | "o/write.dump"        | true
  jump          | "o/jump.dump"         | true
  absent        | "o/Abort.dump"        | false
  not_a_dump    | "o/app-a1.sym"        | false
  symbols       | "-s o/app-a1.sym"     | false
  not_symbols   | "-s s.txt"            | false
  no_symbols    | "-s ."                | false
  list          | "--shared shared.txt" | false
}

type CommandLine = List<Given> where it.size <= 10

test "however often a path is repeated, group prints the same, and lists each dump once" (
  drawn: CommandLine,
) with scenarios {
  repeated = [Given.jump] + drawn + drawn.reversed()
  var once = List<Given>()
  for given in repeated { once.push_unique(given) }

  with_three_dumps(() => {
    ran = run_command("group " + repeated.map(given => given.words).join(" "))
    expect ran == run_command("group " + once.map(given => given.words).join(" "))

    for given in once {
      expect ran.stdout.count("  {given.words}: ") == Int(given.is_dump)
    }
  })
}
