import tasks
import ./report
import ./samples
import ./scenario/scenario

// A later build of app, in which `load` has moved, and a later build of codec.
const later_modules = """
  module app a2 size 0x1000
    function 0x800..0x900 load
    line 0x800..0x880 load.c:20
    line 0x880..0x900 load.c:21
    frame 0x800..0x900 8
  module codec c2 size 0x1000

  """

// Returns the lines for a dump of each of these threads, which are named 0, 1 and so on. One that
// starts with "later" has the later builds, and one with "moved" has codec at another address.
fn grouped(threads: [Str], list: Str? = none) -> Text {
  var text = samples.modules + later_modules
  for number, thread in threads {
    (kind, lines) = thread.cut(':')
    section = samples.dump_text("{number}", lines else thread)
    text.add(match kind {
      "later" => section.replace(" a1 ", " a2 ").replace(" c1 ", " c2 ")
      "moved" => section.replace("0x20000", "0x70000")
      else => section
    })
  }

  grouped_scenario(text, list)
}

fn grouped_scenario(text: Str, list: Str? = none) -> Text {
  var lines = List<Text>()
  write(crashes_of(scenario.parse(text), list), line => lines.push(line))
  lines.join("\n")
}

fn crashes_of(made: scenario.Scenario, list: Str?) -> List<Crash> {
  library = samples.library_of(made)
  shared = list.map(listed => samples.listed(listed))
  made.dumps.map((name, each) => crash_of(name, each, library, shared))
}

test "one source line is one place, whatever the instruction, the caller or the build" {
  threads: List<Str> = [
    "later: stop app+0x880",
    "stop app+0x210",
    "call app+0x110; stop app+0x220",
    "later: stop app+0x800",
    "stop app+0x510",
  ]

  expect grouped(threads) == """
    3 dumps: load at load.c:20 in app
      1: bad read
      2: bad read
      3: bad read

    1 dump: load at load.c:21 in app
      0: bad read

    1 dump: copy at copy.c:50 in app
      4: bad read
    """
}

test "without a line, it takes the same build and offset, wherever that was loaded" {
  threads: List<Str> = [
    "stop codec+8 frame 0",
    "later: stop codec+8 frame 0",
    "moved: stop codec+8 frame 0",
    "stop codec+12 frame 0",
  ]

  expect grouped(threads) == """
    2 dumps: codec+0x8, build c1
      0: bad read
      2: bad read

    1 dump: codec+0x8, build c2
      1: bad read

    1 dump: codec+0xc, build c1
      3: bad read
    """
}

test "calls to a null pointer are told apart by their callers" {
  threads: List<Str> = [
    "call app+0x210; stop 0 frame 0",
    "call app+0x510; stop 0 frame 0",
    "call app+0x110; call app+0x210; stop 0 frame 0",
    "stop 0 frame 0",
  ]

  expect grouped(threads) == """
    2 dumps: 0x00000000, outside every module
      caller, by scan (guess): load at load.c:20 in app
      0: bad read
      2: bad read

    1 dump: 0x00000000, outside every module
      caller, by scan (guess): copy at copy.c:50 in app
      1: bad read

    1 dump: 0x00000000, outside every module
      3: bad read
    """
}

test "a null pointer's caller isn't taken for the one above it, if the scan passed it" {
  threads: List<Str> = [
    "call app+0x110; stop 0 frame 0",
    "call app+0x110; call app+0x210; stop 0 frame 0; omit $sp+0..$sp+4",
    "call app+0x110; call app+0x710 frame 8; stop 0 frame 0",
    "call app+0x110; call app+0x720 frame 8; stop 0 frame 0",
  ]

  expect grouped(threads) == """
    1 dump: 0x00000000, outside every module
      caller, by scan (guess): main at main.c:10 in app
      0: bad read

    1 dump: 0x00000000, outside every module
      calls may be missing: the dump lacks part of the stack
      caller, by scan (guess): main at main.c:10 in app
      1: bad read

    1 dump: 0x00000000, outside every module
      calls may be missing: the scan passes what may be app+0x710, build a1 (guess)
      caller, by scan (guess): main at main.c:10 in app
      2: bad read

    1 dump: 0x00000000, outside every module
      calls may be missing: the scan passes what may be app+0x720, build a1 (guess)
      caller, by scan (guess): main at main.c:10 in app
      3: bad read
    """
}

table Caller      | words: Str {
  on_a_line       | "app+0x210"
  on_another_line | "app+0x510"
  on_no_line      | "app+0x410"
  in_no_function  | "app+0x710 frame 4"
  also_in_none    | "app+0x720 frame 4"
  without_symbols | "codec+0x10 frame 4"
}

type Callers = List<Caller> where it.size <= 3
type Distance = Int where 0 <= it <= 24

// `callers` starts with the outermost, and `lost_bytes` are left out of the stack from sp up.
data NullCall { callers: Callers, lost_bytes: Distance }

fn NullCall.thread(self) -> Text {
  calls = @callers.map(caller => "call {caller.words};").join("")
  calls + "stop 0 frame 0" + if @lost_bytes > 0 { "; omit $sp+0..$sp+{@lost_bytes}" } else { "" }
}

test "calls to a null pointer share a group only if one caller made them, or both lack it" (
  a: NullCall,
  b: NullCall,
) {
  printed = grouped([a.thread()[..], b.thread()[..]])
  if printed.starts_with("2 dumps") {
    expect (a.lost_bytes > 0) == (b.lost_bytes > 0)
    expect a.lost_bytes > 0 or a.callers.last() == b.callers.last()
  } else {
    expect a != b
  }

  expect printed.contains("the dump lacks") == (a.lost_bytes > 0 or b.lost_bytes > 0)
}

expect grouped([]) == ""

// Most of these differ from `on_a_line` or `in_a_function` in just one way.
const near_misses = """
  module app a1 size 0x100
    function 0..0x10 f
    function 0x10..0x14 g
    function 0x20..0x28 f
    line 0..8 a.c:1
    line 8..0xc a.c:2
    line 0xc..0x10 b.c:1
    line 0x10..0x18 a.c:1
  module app a2 size 0x100
    function 0..0x100 f
    line 0x40..0x44 a.c:1
  module app a3 size 0x100
  module other b1 size 0x100
    function 0..4 f
    line 0..4 a.c:1

  """

table Stop       | module: Str | offset: Int | heading: Str {
  on_a_line      | "app a1"    | 0           | "f at a.c:1 in app"
  same_line      | "app a1"    | 4           | "f at a.c:1 in app"
  line_has_moved | "app a2"    | 0x40        | "f at a.c:1 in app"
  other_line     | "app a1"    | 8           | "f at a.c:2 in app"
  other_file     | "app a1"    | 0xc         | "f at b.c:1 in app"
  other_function | "app a1"    | 0x10        | "g at a.c:1 in app"
  no_function    | "app a1"    | 0x14        | "a.c:1 in app"
  other_module   | "other b1"  | 0           | "f at a.c:1 in other"
  no_symbols     | "app a3"    | 0           | "app+0x0, build a3"
  in_a_function  | "app a1"    | 0x20        | "f in app+0x20, build a1"
  other_offset   | "app a1"    | 0x24        | "f in app+0x24, build a1"
  other_build    | "app a2"    | 0x20        | "f in app+0x20, build a2"
}

// Each dump has its module at another address, and a thread that didn't fail before the one that
// did.
fn expect_plain_grouping(stops: [Stop]) {
  var text: Text = near_misses, members = Map<Text, List<Text>>()
  for number, stop in stops {
    base = 0x1000 * (number + 1)
    text.add("""
      dump {number}
        load {stop.module} at {base}
        thread 1 stack 0..4
          stop {number} frame 0
        thread 2 stack 4..8
          stop {base + stop.offset} frame 0
          fault {stop.name}

      """)
    members.get_or_insert(stop.heading, []).push("  {number}: {stop.name}")
  }

  var expected = List<Text>()
  for count in reverse 1..stops.size + 1 {
    noun = if count == 1 { "dump" } else { "dumps" }
    for heading, rows in members {
      if rows.size == count {
        expected.push("{count} {noun}: {heading}\n{rows.join("\n")}")
      }
    }
  }

  expect grouped_scenario(text) == expected.join("\n\n")
}

test "two dumps share a group only if nothing about their places differs" {
  expect_plain_grouping([each(Stop.all), each(Stop.all)])
}

test "every dump is listed, by the size of its group and then in order" (stops: List<Stop>) {
  expect_plain_grouping(stops)
}

// The tests below are about shared routines.

// Returns a thread in which `load` calls codec, whose links then lead past each of these stale
// calls, innermost first. Another link leads past one that's further out than `load`.
fn passing(stale: [Str]) -> Text {
  var text = "call app+0x110; call app+0x310 frame 8 linked; call app+0x210;"
  text.add("call codec+0 frame 8 linked;".repeat(stale.size) + "stop codec+0 frame 8 linked;")
  for number, call in stale { text.add("write $sp+{12 * number} {call};") }
  text + "write $sp+{12 * stale.size + 32} app+0x404"
}

test "warnings keep their order, come once, and end at the blamed frame" {
  threads = [
    passing(["app+0x504", "app+0x304", "app+0x504"]),
    passing(["app+0x304", "app+0x504"]),
    passing(["app+0x504", "app+0x508", "app+0x308"]),
    passing([]),
    "stop app+0x210",
  ]

  expect grouped(threads.map(thread => thread[..]), "module codec") == """
    2 dumps: load at load.c:20 in app
      calls may be missing: the link passes what may be copy at copy.c:50 in app (guess)
      calls may be missing: the link passes what may be render at render.c:30 in app (guess)
      0: bad read
        stopped: codec+0x0, build c1
      2: bad read
        stopped: codec+0x0, build c1

    2 dumps: load at load.c:20 in app
      3: bad read
        stopped: codec+0x0, build c1
      4: bad read

    1 dump: load at load.c:20 in app
      calls may be missing: the link passes what may be render at render.c:30 in app (guess)
      calls may be missing: the link passes what may be copy at copy.c:50 in app (guess)
      1: bad read
        stopped: codec+0x0, build c1
    """
}

test "warnings that are printed alike are the same" {
  modules = samples.modules
    .replace(" copy\n", " a\tb\n")
    .replace(" render\n", " a\u{1}b\n")
    .replace("copy.c:50", "render.c:30")
  text = modules + samples.dump_text("d", passing(["app+0x504", "app+0x304"]))
  expect grouped_scenario(text, "module codec").count("calls may be missing") == 1
}

test "dumps share a group if their warnings are printed alike, though their places differ" {
  (function, file) = each(("a\u{1}b at c", "d"), ("a\tb", "c at d"))
  modules = samples.modules
    .replace(" copy\n", " a\tb at c\n")
    .replace("copy.c:50", "d:30")
    .replace(" render\n", " {function}\n")
    .replace("render.c", file)
  text = modules
    + samples.dump_text("0", passing(["app+0x504"]))
    + samples.dump_text("1", passing(["app+0x304"]))

  expect grouped_scenario(text, "module codec").starts_with("""
    2 dumps: load at load.c:20 in app
      calls may be missing: the link passes what may be a\u{fffd}b at c at d:30 in app (guess)
      0: bad read
    """)
}

test "a stop outside every module goes by the place that its scan passed, not by its wording" {
  lines = "line 0x700..0x720 a\tb:1\nline 0x720..0x740 a\u{1}b:1\n"
  var text = samples.modules.replace("module codec", lines + "module codec")

  // The first two are blamed, and their scans pass the same calls as the last two's.
  for stop in ["codec+0", "0"] {
    for call in ["0x710", "0x720"] {
      thread = "call app+0x110; call app+{call} frame 8; stop {stop} frame 0; register fp 0"
      text.add(samples.dump_text("{stop.trim_suffix("+0")}-{call}", thread))
    }
  }

  expect grouped_scenario(text, "module codec") == """
    2 dumps (guess): main at main.c:10 in app
      calls may be missing: the scan passes what may be a\u{fffd}b:1 in app (guess)
      codec-0x710: bad read
        stopped: codec+0x0, build c1
      codec-0x720: bad read
        stopped: codec+0x0, build c1

    1 dump: 0x00000000, outside every module
      calls may be missing: the scan passes what may be a\u{fffd}b:1 in app (guess)
      caller, by scan (guess): main at main.c:10 in app
      0-0x710: bad read

    1 dump: 0x00000000, outside every module
      calls may be missing: the scan passes what may be a\u{fffd}b:1 in app (guess)
      caller, by scan (guess): main at main.c:10 in app
      0-0x720: bad read
    """
}

test "a long name doesn't cost memory again for each warning" {
  count = 300
  long = "ab".repeat(25_000)
  functions = List.filled_by(count, i => "function {4 * i}..{4 * i + 4} f{i}\n").join("")
  (module, body): (Text, Text) = each(
    ("{long} b1", ""),
    ("wide {long}", ""),
    ("wide b1", "function 0..0x1000 {long}\n"),
    ("wide b1", "line 0..0x1000 {long}:1\n{functions}"),
  )

  thread = "call app+0x210;"
    + "call codec+0 frame 8 linked;".repeat(count)
    + "stop codec+0 frame 8 linked;"
    + List.filled_by(count, i => "write $sp+{12 * i} {0x30004 + 4 * i};").join("")
  section = samples.dump_text("d", thread).replace("thread 1", "load {module} at 0x30000\nthread 1")
  made = scenario.parse("{samples.modules}module {module} size 0x1000\n{body}{section}")

  long_lines = tasks.isolated(limits: tasks.Limits { memory: 4 << 20 }, () => {
    var seen = 0
    write(crashes_of(made, "module codec"), line => {
      if line.size > long.size { seen += 1 }
    })

    seen
  })

  expect long_lines == count
}

table Routine     | words: Str                  | is_shared: Bool {
  own             | "app+0x210"                 | false
  own_on_no_line  | "app+0x410"                 | false
  own_and_unnamed | "app+0x710 frame 4"         | false
  sized           | "app+0x510"                 | true
  only_linked     | "app+0x310 frame 8 linked"  | true
  library_linked  | "codec+0x10 frame 4 linked" | true
  library_leaf    | "codec+0x20 frame 4"        | true
}

const shared_list = "function copy\nfunction rend*\nmodule codec"

table Damage | words: Str {
  no_fp      | "register fp 0"
  high_sp    | "register sp 0x8ffc"
  bad_return | "write $sp+12 1"
  stale_call | "write $sp+0 app+0x214"
  first_lost | "omit $sp+0..$sp+4"
  later_lost | "omit $sp+12..$sp+20"
}

type Chain = List<Routine> where it.size <= 5
type Damages = List<Damage> where it.size <= 2

// `main` makes the first call, and a `stop` of none is a null pointer.
data Failure { calls: Chain, stop: Routine?, damages: Damages }

fn Failure.thread(self) -> Text {
  "call app+0x110;"
    + @calls.map(call => "call {call.words};").join("")
    + "stop {@stop?.words else "0 frame 0"};"
    + @damages.map(damage => "{damage.words};").join("")
}

// What one dump adds to the output of `group`. `heading` is all above the dumps, but for their
// count.
data Part { heading: Text, rows: Text }

// Works a dump's part out from the text of its report, and from how it's grouped with no list.
fn part_from_report(name: Int, thread: Str) -> Part {
  made = samples.sample(thread)
  var frames = List<Text>(), warnings = List<(Int, Text)>(), blamed_line = ""
  options = report.Options { shared: samples.listed(shared_list) }
  report.write("d", made.dump, made.library, options, line => {
    if line.starts_with("  #") { frames.push(line) }
    if line.starts_with("  blamed") { blamed_line = line }
    if line.trim().strip_prefix("calls may be missing: ") is some(text) {
      warnings.push((frames.size - 1, group_warning(text)))
    }
  })

  places = frames.map(frame => with_build(frame[39..]))
  are_shared = places.map(at => ["copy ", "render ", "codec+"].any(start => at.starts_with(start)))
  is_blamed = are_shared[0] or (places[0].contains("outside") and are_shared.get(1) == true)
  number = if is_blamed { 1 + (are_shared[1..].find(false) else -1) } else { 0 }
  expect blamed_line == "  blamed: #{number}"

  row = "  {name}: bad read"
  if number == 0 {
    heading = grouped([thread]).trim_prefix("1 dump").trim_suffix("  0: bad read")
    missing = if is_blamed { "  no caller outside the shared routines was found\n" } else { "" }
    return Part { heading: heading + missing, rows: row }
  }

  mark = if frames[number].contains("(guess)") { " (guess)" } else { "" }
  var heading = "{mark}: {places[number]}\n"
  for (after, text) in warnings {
    line = "  calls may be missing: {text}\n"
    if after < number and not heading.contains(line) { heading.add(line) }
  }

  Part { heading, rows: "{row}\n    stopped: {places[0]}" }
}

fn group_warning(shown: Str) -> Text {
  if shown.starts_with("the dump lacks") { return "the dump lacks part of the stack" }

  "{with_build(shown.strip_suffix(" (guess)") else return "a frame size leads nowhere")} (guess)"
}

fn with_build(at: Str) -> Text {
  if at.contains("codec+") { return "{at}, build c1" }
  if at.contains("app+") { "{at}, build a1" } else { at }
}

type Failures = List<Failure> where it.size <= 6

test "groups are what the dumps' reports call for" (failures: Failures) {
  threads = failures.map(failure => failure.thread())
  var members = Map<Text, List<Text>>()
  for name, thread in threads {
    part = part_from_report(name, thread)
    members.get_or_insert(part.heading, []).push(part.rows)
  }

  expected = members.entry_list()
    .sorted_by(entry => -entry.value.size)
    .map(entry => entry.value.size.with_noun("dump", "dumps") + entry.key + entry.value.join("\n"))

  expect grouped(threads.map(thread => thread[..]), shared_list) == expected.join("\n\n")
}

test "with no guess and no warning, the innermost real call that isn't shared is blamed" (
  calls: Chain,
  stop: Routine,
) {
  damages: Damages = each([], [:first_lost], [:later_lost], [:stale_call])
  printed = grouped([Failure { calls, stop, damages }.thread()[..]], shared_list)
  if printed.contains("stopped: ") and not printed.contains("(guess)") {
    real = calls.last_where(call => not call.is_shared)?.words else "app+0x110"
    expect printed.contains("calls may be missing")
      or printed.lines()[0] == grouped(["stop {real}"[..]]).lines()[0]
  }
}
