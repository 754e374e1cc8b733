import /src/dump { Registers }
import /src/statement { Mistake }

// Four lines, which each test goes on from.
const opening = """
  module app a1 size 0x100
    frame 0..0x80 8 linked
  dump d
    load app a1 at 0x1000

  """

test "a dump holds what its section describes" {
  scenario = parse(
    opening + """
      memory app+0x10 0102 03
      thread 7 stack 0x8000..0x9000
        stop 0 frame 0
      thread 9 stack 0x9000..0xa000
        call app+0x10
        stop app+0x90 frame 12
        fault bad read at 0x0
        register r3 $sp+4
        write $sp+0 5 app+8
        omit $sp+8..$sp+9
      """
  )

  made = try scenario.dumps.get("d")
  expect scenario.files().map(file => file.name) == ["app-a1.sym", "d.dump"]
  expect made.modules.at(0x10ff)?.value.name == Frozen.of("app") and made.modules.at(0x1100) is none
  expect made.failed_thread().id == 9 and made.reason == "bad read at 0x0"
  expect made.failed_thread().registers
    == Registers { pc: 0x1090, sp: 0x9fe4, fp: 0x9ff8, general: [0, 0, 0, 0x9fe8] }

  expect [0x9fe4, 0x9fe8, 0x9fec, 0x9ff0].map(at => made.memory.word(at))
    == [some(5), some(0x1008), none, some(0x1014)]
  expect made.memory.byte(0x1012) == 3 and made.memory.byte(0x1013) is none
}

test "a mistake in a dump names its line" {
  thread = "thread 1 stack 0..64\nstop app+0\nfault x\n"
  (text, line, message) = each(
    ("load app b2 at 0", 5, "the scenario has no module app with build b2"),
    ("load other a1 at 0", 5, "the scenario has no module other with build a1"),
    ("load app a1 at 0", 5, "app is already loaded"),
    ("stop 0", 5, "expected load, memory or thread, but found 'stop'"),
    ("memory 0xffffffff 0102", 5, "this goes past the end of the address space"),
    ("", 3, "a dump needs exactly one fault"),
    ("{thread}fault y", 3, "a dump needs exactly one fault"),
    ("{thread}{thread}", 8, "there's already a thread 1"),
    (
      "{thread}thread 2 stack 0..32\nstop app+0",
      3,
      "the stacks at 0x0..0x40 and 0x0..0x20 overlap",
    ),
    ("memory 60 00\n{thread}", 3, "the pieces of memory at 0x34..0x40 and 0x3c..0x3d overlap"),
    ("{thread}dump d\nthread 1 stack 0..4\nstop 0 frame 0\nfault x", 8, "there's already a dump d"),
    ("thread 1 stack 0..62", 5, "a stack starts and ends at multiples of 4"),
    ("thread 1 stack 0..64\ncall app+0", 5, "thread 1 has no stop"),
  )

  expect parse(opening + text) fails Mistake { line, message }
}

test "a mistake in a thread names its line" {
  (text, line, message) = each(
    ("fault x\nstop app+0", 6, "expected call or stop, but found 'fault'"),
    ("stop app+0\ncall app+0", 7, "expected fault, register, write or omit, but found 'call'"),
    ("stop app+0x80", 6, "no frame size is known here, so add `frame SIZE`"),
    ("stop app+0 frame 64", 6, "the stack is too small"),
    ("call app+2\nstop app+0", 6, "a call has to be at a multiple of 4"),
    ("call 0xfffffffc frame 0\nstop app+0", 6, "this call has nowhere to return to"),
    ("stop app+0\nregister r4 1", 7, "there's no register called 'r4'"),
    ("stop app+0\nwrite $sp+8 1 2", 7, "0x40 isn't a word in this thread's frames"),
    (
      "stop ap+0",
      6,
      "expected a number, or a loaded module or $sp plus an offset, but found 'ap+0'",
    ),
  )

  expect parse("{opening}thread 1 stack 0..64\n{text}") fails Mistake { line, message }
}

test "a module has to load where it fits" {
  (at, line, message) = each(
    ("0x1002", 4, "a module loads at a multiple of 4"),
    ("0xffffff04", 4, "b goes past the end of the address space"),
    ("0xfc", 3, "the modules at 0x0..0x100 and 0xfc..0x1fc overlap"),
  )

  text = "module a 01 size 256\nmodule b 02 size 256\ndump d\nload b 02 at {at}\nload a 01 at 0"
  expect parse(text) fails Mistake { line, message }
}

expect parse("size 4") fails Mistake {
  line: 1,
  message: "expected module or dump, but found 'size'",
}
