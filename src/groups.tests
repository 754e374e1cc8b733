import ./samples
import ./scenario/scenario

// A later build of app, in which `load` has moved, and a later build of codec.
const later_modules = """
  module app a2 size 0x1000
    function 0x800..0x900 load
    line 0x800..0x880 load.c:20
    line 0x880..0x900 load.c:21
    frame 0x800..0x900 8
  module codec c2 size 0x1000

  """

// Returns the lines for a dump of each of these threads, which are named 0, 1 and so on. One that
// starts with "later" has the later builds, and one with "moved" has codec at another address.
fn grouped(threads: [Str]) -> Text {
  var text = samples.modules + later_modules
  for number, thread in threads {
    (kind, lines) = thread.cut(':')
    section = samples.dump_text("{number}", lines else thread)
    text.add(match kind {
      "later" => section.replace(" a1 ", " a2 ").replace(" c1 ", " c2 ")
      "moved" => section.replace("0x20000", "0x70000")
      else => section
    })
  }

  made = scenario.parse(text)
  var library = Library.new()
  for symbols in made.symbols { library.add(symbols) }
  lines(group(made.dumps.map((name, each) => crash_of(name, each, library)))).join("\n")
}

test "one source line is one place, whatever the instruction, the caller or the build" {
  threads: List<Str> = [
    "later: stop app+0x880",
    "stop app+0x210",
    "call app+0x110; stop app+0x220",
    "later: stop app+0x800",
    "stop app+0x510",
  ]

  expect grouped(threads) == """
    3 dumps: load at load.c:20 in app
      1: bad read
      2: bad read
      3: bad read

    1 dump: load at load.c:21 in app
      0: bad read

    1 dump: copy at copy.c:50 in app
      4: bad read
    """
}

test "without a line, it takes the same build and offset, wherever that was loaded" {
  threads: List<Str> = [
    "stop codec+8 frame 0",
    "later: stop codec+8 frame 0",
    "moved: stop codec+8 frame 0",
    "stop codec+12 frame 0",
  ]

  expect grouped(threads) == """
    2 dumps: codec+0x8, build c1
      0: bad read
      2: bad read

    1 dump: codec+0x8, build c2
      1: bad read

    1 dump: codec+0xc, build c1
      3: bad read
    """
}

test "calls to a null pointer are told apart by their callers" {
  threads: List<Str> = [
    "call app+0x210; stop 0 frame 0",
    "call app+0x510; stop 0 frame 0",
    "call app+0x110; call app+0x210; stop 0 frame 0",
    "stop 0 frame 0",
  ]

  expect grouped(threads) == """
    2 dumps: 0x00000000, outside every module
      caller, by scan (guess): load at load.c:20 in app
      0: bad read
      2: bad read

    1 dump: 0x00000000, outside every module
      caller, by scan (guess): copy at copy.c:50 in app
      1: bad read

    1 dump: 0x00000000, outside every module
      3: bad read
    """
}

expect grouped([]) == ""
