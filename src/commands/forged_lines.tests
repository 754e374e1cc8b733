// No name in a file or on the command line can forge a line, or control the terminal.
import server/scenarios { run_command, write_file }
import /src/dump { Dump }
import /src/main { failure, saved, with_sample }
import /src/symbols

test "text in a dump can't forge a line" with scenarios {
  with_sample(() => {
    write_file(
      "odd",
      Dump { ..dump.decode(saved("out/one.dump")), reason: "a\nb\u{1b}[2J" }.encode(),
    )
    expect run_command("show odd").stdout.starts_with("odd: a\u{fffd}b\u{fffd}[2J, in thread 1\n")
  })
}

test "a name can't forge a line of a frame, a group or a complaint" with scenarios {
  with_sample(() => {
    known = symbols.decode(saved("out/app-a1.sym"))
    functions = known.functions.map(name => Frozen.of("{name}\n\u{1b}"))
    write_file("out/app-a1.sym", symbols.Symbols { ..known, functions }.encode())
    write_file("out/a\nb.sym", "")

    ran = run_command(each("show", "group") + " out/one.dump -s out")
    expect ran.stdout.contains(" load\u{fffd}\u{fffd} at load.c:20 in app\n")
    expect ran.stderr == "crashdump: skipped out/a\\x0ab.sym: this isn't a symbol file\n"
  })
}

test "a symbol folder's name can't forge a line" with scenarios {
  with_sample(() => {
    write_file("a\nb/notes.txt", "")
    expect run_command("group out/one.dump -s 'a\nb'").stderr
      == "crashdump: a\\x0ab has no .sym files\n"
  })
}

test "a skipped file's name can't pass for a structured record" with scenarios {
  with_sample(() => {
    expect run_command(`show '{"a'`) == failure(`skipped \x7b"a: no such file or folder`)
  })
}
