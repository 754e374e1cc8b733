// What `make` writes, and when it writes nothing.
import server/scenarios { CommandResult, read_file, read_file_bytes, run_command, write_file }
import /src/main { failure, saved, with_sample, with_tool }
import /src/samples
import /src/symbols

const two_modules = """
  module app a1 size 0x100
    function 0..0x100 main
  module vendor b2 size 0x100
  """

test "make writes a symbol file for each module that has symbols" with scenarios {
  with_tool(() => {
    write_file("in", two_modules)
    expect run_command("make in -o new/out") == CommandResult { stdout: "wrote app-a1.sym\n" }

    expect symbols.decode(saved("new/out/app-a1.sym")).functions.at(8)?.value == Frozen.of("main")
  })
}

test "make writes nothing if the scenario has a mistake" with scenarios {
  with_tool(() => {
    write_file("in", two_modules + "\nmodule other a1 size 4")
    expect run_command("make in -o out") == failure("in: line 4: build a1 is already defined")
    expect read_file_bytes("out/app-a1.sym") is none
    expect run_command("make absent -o out") == failure("absent: no such file or folder")
  })
}

test "make needs a frame size for each call, from the module or the statement" with scenarios {
  text = """
    module app a1 size 0x100
      function 0x0..0x100 main
    dump d
      load app a1 at 0x20000
      thread 1 stack 0x8000..0x9000
        stop app+0x10
        fault abort
    """

  with_tool(() => {
    write_file("bad.txt", text)
    expect run_command("make bad.txt --out bad")
      == failure("bad.txt: line 6: no frame size is known here, so add `frame SIZE`")
  })
}

test "make doesn't write over its scenario" with scenarios {
  with_tool(() => {
    write_file("app-a1.sym", two_modules)
    expect run_command("make app-a1.sym -o .") == failure("app-a1.sym would replace the scenario")
    expect read_file("app-a1.sym") == two_modules
  })
}

test "make checks every name before it writes any file" with scenarios {
  with_tool(() => {
    write_file("one.dump", samples.modules + samples.dump_text("one", "stop app+0x110"))
    expect run_command("make one.dump -o .") == failure("one.dump would replace the scenario")
    expect read_file_bytes("app-a1.sym") is none
  })
}

test "make replaces a file whole or not at all" with scenarios {
  with_sample(() => {
    write_file("in", two_modules)
    scenarios.check_all_or_nothing("make in -o out", reads: ["show out/one.dump -s out"])
  })
}
