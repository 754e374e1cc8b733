import tasks
import ./samples

fn lines(name: Str, dump: Dump, library: Library) -> List<Text> {
  var all = List<Text>()
  write(name, dump, library, Options {}, line => all.push(line))
  all
}

test "each method and each kind of gap is spelled out" {
  made = samples.sample("""
    call app+0x110; call app+0x210; call codec+0x20 frame 4; call app+0x210
    call app+0x210; call app+0x510; call codec+0x10 frame 4 linked; stop app+0x510
    register r2 0xbeef; write $sp+36 0x41414141; omit $sp+80..$sp+84; write $sp+52 1
    """)

  expect lines("d.dump", made.dump, made.library).join("\n") == """
    d.dump: bad read, in thread 1

    Modules
      0x00010000  app, build a1: symbols match
      0x00020000  codec, build c1: no symbols

    Thread 1 (failed)
      pc=0x00010510 sp=0x00008f88 fp=0x00008f98 r0=0x00000000 r1=0x00000000 r2=0x0000beef r3=0x00000000
      #0   0x00010510  registers           copy at copy.c:50 in app
      #1   0x00020010  frame size          codec+0x10
      #2   0x00010510  frame link          copy at copy.c:50 in app
           calls may be missing: 0x41414141, at 0x00008fac, isn't a return address
      #3   0x00010210  scan (guess)        load at load.c:20 in app
      #4   0x00020020  frame size (guess)  codec+0x20
           calls may be missing: the dump lacks the stack word at 0x00008fd8
           calls may be missing: the link passes what may be load at load.c:20 in app (guess)
      #5   0x00010110  frame link (guess)  main at main.c:10 in app
      end of the stack
    """

  overflowed = samples.sample("stop app+0x510 frame 4")
  expect lines("d.dump", overflowed.dump, overflowed.library).last_items(2) == [
    "       calls may be missing: the frame size leads out of the stack",
    "  no caller could be found",
  ]
}

test "the failed thread comes first, and symbols for other builds are named" {
  made = samples.from_scenario("""
    module app a1 size 0x100
    module app a2 size 0x100
      function 0..0x100 wrong
      frame 0..0x100 0
    dump d
      load app a1 at 0x1000
      thread 4 stack 0..4
        stop app+4 frame 0
      thread 2 stack 4..8
        stop app+8 frame 0
        fault abort
    """)

  unused = "r0=0x00000000 r1=0x00000000 r2=0x00000000 r3=0x00000000"
  expect lines("d.dump", made.dump, made.library).join("\n") == """
    d.dump: abort, in thread 2

    Modules
      0x00001000  app, build a1: no symbols (ignored those for build a2)

    Thread 2 (failed)
      pc=0x00001008 sp=0x00000004 fp=0x00000000 {unused}
      #0   0x00001008  registers           app+0x8
      no caller could be found

    Thread 4
      pc=0x00001004 sp=0x00000000 fp=0x00000000 {unused}
      #0   0x00001004  registers           app+0x4
      no caller could be found
    """
}

test "a skipped call that no function covers is named by its offset" {
  made = samples.from_scenario("""
    module app a1 size 0x1000
      function 0x100..0x200 main
      frame 0x100..0x200 8 linked
    module codec c1 size 0x100
    dump d
      load app a1 at 0x10000
      load codec c1 at 0x20000
      thread 1 stack 0x8000..0x9000
        call app+0x110
        call app+0x310 frame 8 linked
        stop codec+0x10 frame 8
        fault bad read
    """)

  expect lines("d.dump", made.dump, made.library).last_items(4) == [
    "  #0   0x00020010  registers           codec+0x10",
    "       calls may be missing: the link passes what may be app+0x310 (guess)",
    "  #1   0x00010110  frame link          main in app+0x110",
    "  end of the stack",
  ]
}

test "a scan that skips a call in no function says so" {
  made = samples.sample("call app+0x110; call app+0x710 frame 8; stop 0 frame 0")
  expect lines("d.dump", made.dump, made.library).last_items(4) == [
    "  #0   0x00000000  registers           0x00000000, outside every module",
    "       calls may be missing: the scan passes what may be app+0x710 (guess)",
    "  #1   0x00010110  scan (guess)        main at main.c:10 in app",
    "  end of the stack",
  ]
}

test "a report isn't held in memory" {
  name = "n".repeat(50_000)
  text = samples.modules
    + samples.dump_text("d", "call codec+0 frame 0;".repeat(1000) + "stop codec+0 frame 0")
  made = samples.from_scenario(text.replace("codec+0", "0x20000").replace("codec", name))

  printed = tasks.isolated(limits: tasks.Limits { memory: 4 << 20 }, () => {
    var size = 0
    write("d.dump", made.dump, made.library, Options {}, line => { size += line.size })
    size
  })

  expect printed > 1000 * name.size
}

table Code       | words: Str {
  sized          | "app+0x510"
  sized_linked   | "app+0x210"
  only_linked    | "app+0x310 frame 8 linked"
  in_no_function | "app+0x710 frame 4"
  no_symbols     | "codec+0x10 frame 4"
  outside        | "0x50000 frame 0"
}

type Chain = List<Code> where it.size <= 12
type Distance = Int where 0 <= it <= 80

test "every frame and gap of a walk is printed, and so is how it ended" (
  calls: Chain,
  stop: Code,
  hole: Distance?,
) {
  var text = calls.map(call => "call {call.words};").join("") + "stop {stop.words}"
  if hole is some(at) { text.add("; omit $sp+{at}..$sp+{at + 6}") }
  made = samples.sample(text)
  trace = unwind.walk(made.dump, made.dump.failed_thread(), made.library)
  printed = lines("d.dump", made.dump, made.library)

  var next = 1 + try printed.find_where(line => line.starts_with("  pc="))
  for number, call in trace.calls {
    method = call.frame.found_by.name.replace("_", " ")
    mark = if call.frame.is_guess { " (guess)" } else { "" }
    at = place.of(made.dump, made.library, call.frame.address)
    expect printed[next].words().list().join(" ")
      == "#{number} 0x{call.frame.address.hex(8)} {method}{mark} {at}"

    for index, gap in call.gaps {
      expect printed[next + 1 + index].trim()
        == "calls may be missing: {warning.gap_text(made.dump, made.library, gap)}"
    }

    next += 1 + call.gaps.size
  }

  ending = if trace.is_complete { "  end of the stack" } else { "  no caller could be found" }
  expect printed[next..] == [ending]
}

// The tests below are about folding.

// Returns the lines below the registers of a dump's only thread.
fn stack_lines(made: samples.Sample, options: Options = Options { folds: true }) -> List<Text> {
  var all = List<Text>()
  write("d.dump", made.dump, made.library, options, line => {
    if line.starts_with("  pc=") { all.clear() } else { all.push(line) }
  })

  all
}

test "a scanned frame isn't a repeat of the one that the thread stopped in" {
  made = samples.sample("call codec+16 frame 0;".repeat(4) + "stop codec+16 frame 0")
  expect stack_lines(made) == [
    "  #0   0x00020010  registers           codec+0x10",
    "  #1   0x00020010  scan (guess)        codec+0x10",
    "  ... #2 to #4 repeat #1 (4 rounds in all)",
    "  no caller could be found",
  ]
}

test "a fold doesn't hide where links give way to a scan" {
  made = samples.sample(
    "call codec+16 frame 4 linked;".repeat(7) + "stop codec+32 frame 4 linked; write $sp+24 1"
  )

  expect stack_lines(made) == [
    "  #0   0x00020020  registers           codec+0x20",
    "  #1   0x00020010  frame link          codec+0x10",
    "  ... #2 to #3 repeat #1 (3 rounds in all)",
    "  #4   0x00020010  scan (guess)        codec+0x10",
    "  ... #5 to #7 repeat #4 (4 rounds in all)",
    "  no caller could be found",
  ]
}

test "frames repeat if their warnings are printed alike, though they name other calls" {
  modules = samples.modules
    .replace(" copy\n", " a\tb\n")
    .replace(" render\n", " a\u{1}b\n")
    .replace("copy.c:50", "render.c:30")
  thread = "call codec+16 frame 8 linked;".repeat(3)
    + "stop codec+32 frame 8 linked;"
    + "write $sp+12 app+0x504; write $sp+24 app+0x508; write $sp+36 app+0x304"

  expect stack_lines(samples.from_scenario(modules + samples.dump_text("d", thread)))[1..] == [
    "  #1   0x00020010  frame link          codec+0x10",
    "       calls may be missing: the link passes what may be a\tb at render.c:30 in app (guess)",
    "  ... #2 to #3 repeat #1 (3 rounds in all)",
    "  end of the stack",
  ]
}

// Puts back the frames that each fold line stands for, going by the text alone.
fn unfolded(printed: [Text]) -> Text {
  var frames = List<Text>(), ending = ""
  for line in printed {
    if line.starts_with("  #") {
      expect line.starts_with("  #{frames.size} ")
      frames.push(line[7..])
    } else if line.starts_with("  ... ") {
      numbers = line.words().filter_map(word => word.trim_prefix("#").trim_prefix("(").to_int())
      [first, last, start, ..] = numbers else panic("a fold line has four or five numbers")
      expect first == frames.size and numbers[numbers.size - 2] == first - 1

      round = copy frames[start..]
      for _ in 1..numbers[numbers.size - 1] { frames.extend(round) }
      expect last == frames.size - 1
    } else if line.starts_with("       calls") {
      frames[frames.size - 1].add("\n{line}")
    } else {
      ending.add("\n{line}")
    }
  }

  List.filled_by(frames.size, n => "  #{n}".pad_end(7) + frames[n]).join("\n") + ending
}

type Round = List<Code> where it.size <= 3
type Times = Int where 1 <= it <= 6
type Recursion = List<(Round, Times)> where it.size <= 3

test "folding loses nothing, and leaves the blamed frame" (
  rounds: Recursion,
  stop: Code,
  hole: Distance?,
) {
  var text = ""
  for (round, times) in rounds {
    text.add(round.map(call => "call {call.words};").join("").repeat(times))
  }

  text.add("stop {stop.words}")
  if hole is some(at) { text.add("; omit $sp+{at}..$sp+{at + 6}") }
  made = samples.sample(text)
  shared = samples.listed("function copy\nmodule codec")
  printed = stack_lines(made, Options { shared, folds: true })
  expect unfolded(printed) == stack_lines(made, Options { shared }).join("\n")

  blamed = try (try printed.last()).strip_prefix("  blamed: ")
  expect printed.any(line => line.starts_with("  {blamed} "))
}

test "a frame that's reached through a scan isn't a repeat of one that isn't" {
  made = samples.sample("call app+0x510; call codec+16 frame 0;".repeat(4) + "stop app+0x510")
  expect stack_lines(made) == [
    "  #0   0x00010510  registers           copy at copy.c:50 in app",
    "  #1   0x00020010  frame size          codec+0x10",
    "  #2   0x00010510  scan (guess)        copy at copy.c:50 in app",
    "  #3   0x00020010  frame size (guess)  codec+0x10",
    "  ... #4 to #7 repeat #2 to #3 (3 rounds in all)",
    "  #8   0x00010510  scan (guess)        copy at copy.c:50 in app",
    "  end of the stack",
  ]
}

test "a frame isn't a repeat if its link passes one more call, or another further out" {
  thread = "call codec+16 frame 12 linked;".repeat(3)
    + "stop codec+32 frame 4 linked;"
    + "write $sp+8 app+0x504; write $sp+24 app+0x504; write $sp+40 app+0x504;"
  alike = thread + "write $sp+12 app+0x214; write $sp+28 app+0x214; write $sp+44 app+0x214;"
  expect stack_lines(samples.sample(alike)).has("  ... #2 to #3 repeat #1 (3 rounds in all)")

  made = samples.sample(alike + "write $sp+{each(12, 28, 44)} {each("0", "app+0x314")}")
  expect stack_lines(made) == stack_lines(made, Options {})
}

test "folding doesn't hold the text of a frame's warnings in memory" {
  count = 200
  name = "n".repeat(50_000)
  modules = samples.modules.replace(" copy\n", " {name}\n").replace("0x500..0x600", "0x500..0x1000")

  // Three links each pass other calls, which are all on one line.
  var thread =
    "call codec+16 frame {4 * count + 4} linked;".repeat(3) + "stop codec+32 frame 4 linked;"
  for link in 0..3 {
    for i in 0..count {
      thread.add(
        "write $sp+{8 + (4 * count + 8) * link + 4 * i} app+{0x504 + 4 * (count * link + i)};"
      )
    }
  }

  made = samples.from_scenario(modules + samples.dump_text("d", thread))
  long_lines = tasks.isolated(limits: tasks.Limits { memory: 4 << 20 }, () => {
    var seen = 0
    write("d.dump", made.dump, made.library, Options { folds: true }, line => {
      if line.size > name.size { seen += 1 }
    })

    seen
  })

  expect long_lines == count
}
