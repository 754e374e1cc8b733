import /src/statement { Mistake }

fn parse_text(text: Str) -> Definition {
  parse(statement.sections(statement.parse(text), ["module"]).1[0])
}

test "a module's tables may come in any order" {
  definition = parse_text("""
    module app 0A1b size 0x100
      function 0x40..0x100 List::add(int, int)
      frame 0x48..0x100 24 linked
      line 0x40..0x50 c:/my src/list.cc:12
      function 0..0x40 main
      frame 0x40..0x48 0
    """)

  found = definition.symbols
  expect definition.size == 0x100 and found.module_name == "app" and "{found.build}" == "0a1b"
  expect found.functions.entries.map(entry => "{entry.value}") == ["main", "List::add(int, int)"]
  expect found.lines.at(0x4f)?.value
    == SourceLine { file: Frozen.of("c:/my src/list.cc"), number: 12 }
  expect found.frames.at(0x47)?.value == FrameShape { size: 0, is_linked: false }
  expect found.frames.at(0x48)?.value == FrameShape { size: 24, is_linked: true }
}

test "a mistake in a table names its line" {
  (line, message) = each(
    ("function 0..0x101 f", "0x0..0x101 goes past the end of the module"),
    ("function 0..4", "expected a function's name"),
    ("function 4..4 f", "expected a range such as 0x10..0x20, but found '4..4'"),
    ("line 0..4 a.c", "expected FILE:LINE, but found 'a.c'"),
    ("line 0..4 a.c:0", "expected FILE:LINE, but found 'a.c:0'"),
    ("line 0..4 :3", "expected FILE:LINE, but found ':3'"),
    ("frame 0..4 6", "a frame size has to be a multiple of 4"),
    ("frame 0..4 0 linked", "a linked frame needs room for its link"),
    ("frame 0..4 8 link", "didn't expect 'link'"),
    ("thread 1", "expected function, line or frame, but found 'thread'"),
  )

  expect parse_text("module app 01 size 0x100\n{line}") fails Mistake { line: 2, message }
}

test "a mistake in the module as a whole names its first line" {
  (text, message) = each(
    (
      "module app 123 size 4",
      "expected a build identifier in pairs of hex digits, but found '123'",
    ),
    ("module app 01 4", "expected 'size'"),
    ("module app 01 size 0", "a module can't be empty"),
    (
      "module app 01 size 16\nframe 0..8 4\nframe 4..12 4",
      "the frames at 0x0..0x8 and 0x4..0xc overlap",
    ),
  )

  expect parse_text(text) fails Mistake { line: 1, message }
}
