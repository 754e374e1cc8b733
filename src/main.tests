// These tests run the real main on a simulated machine.
import server/scenarios { CommandResult, read_file, read_file_bytes, run_command, write_file }
import ./symbols

const two_modules = """
  module app a1 size 0x100
    function 0..0x100 main
  module vendor b2 size 0x100
  """

fn with_tool(scene: fn()) { scenarios.run(main, autostart: false, scene: scene) }

fn failure(message: Str) -> CommandResult {
  CommandResult { exit_code: 1, stderr: "crashdump: {message}\n" }
}

test "make writes a symbol file for each module that has symbols" with scenarios {
  with_tool(() => {
    write_file("in", two_modules)
    expect run_command("make in -o new/out") == CommandResult { stdout: "wrote app-a1.sym\n" }

    file = read_file_bytes("new/out/app-a1.sym") else panic("it wasn't written")
    expect symbols.decode(file).functions.at(8)?.value == "main"
  })
}

test "make writes nothing if the scenario has a mistake" with scenarios {
  with_tool(() => {
    write_file("in", two_modules + "\nmodule other a1 size 4")
    expect run_command("make in -o out") == failure("in: line 4: build a1 is already defined")
    expect read_file_bytes("out/app-a1.sym") is none
    expect run_command("make absent -o out") == failure("absent: no such file or folder")
  })
}

test "make doesn't write over its scenario" with scenarios {
  with_tool(() => {
    write_file("app-a1.sym", two_modules)
    expect run_command("make app-a1.sym -o .") == failure("app-a1.sym would replace the scenario")
    expect read_file("app-a1.sym") == two_modules
  })
}

test "a wrong command line exits with 2" with scenarios {
  with_tool(() => {
    expect run_command(each("", "make in", "burn")).exit_code == 2
  })
}
