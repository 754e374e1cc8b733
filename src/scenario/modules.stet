// Reads a scenario's `module` section.
import /src/machine { Range, Word }
import /src/range_map { Entry, RangeMap }
import /src/statement { Section, Statement }
import /src/symbols { Build, FrameShape, LineNumber, Name, SourceLine, Symbols }

pub data Definition { size: Word, symbols: Symbols }

// A module with no tables stands for one whose symbols nobody has.
pub fn Definition.has_symbol_file(self) -> Bool {
  @symbols.functions.entries.size + @symbols.lines.entries.size + @symbols.frames.entries.size > 0
}

// module NAME BUILD size SIZE
pub fn parse(section: Section) -> Definition {
  var head = section.head
  module_name = head.name()
  build = read_build(edit head)
  head.require_word("size")
  size = head.number("a size")
  head.finish()
  if size == 0 { fail head.mistake("a module can't be empty") }

  var functions = List<Entry<Name>>()
  var lines = List<Entry<SourceLine>>()
  var frames = List<Entry<FrameShape>>()
  for each_statement in section.body {
    var line = each_statement
    match line.keyword {
      "function" => {
        range = read_offsets(edit line, size)
        functions.push(Entry { range, value: Frozen.of(line.remainder("a function's name")) })
      }
      "line" => {
        range = read_offsets(edit line, size)
        lines.push(Entry { range, value: read_source_line(edit line) })
      }
      "frame" => {
        range = read_offsets(edit line, size)
        frames.push(Entry { range, value: read_shape(edit line) })
      }
      else => fail line.out_of_place("function, line or frame")
    }

    line.finish()
  }

  Definition {
    size,
    symbols: Symbols {
      module_name,
      build,
      functions: table_of(head, "functions", functions),
      lines: table_of(head, "lines", lines),
      frames: table_of(head, "frames", frames),
    },
  }
}

pub fn read_build(edit line: Statement) -> Build {
  id = line.hex("a build identifier")
  if id.is_empty() { panic("a word has at least one digit") }

  Build { id: Frozen.of(id) }
}

// SIZE [linked]
pub fn read_shape(edit line: Statement) -> FrameShape {
  size = line.number("a frame size")
  is_linked = line.accept("linked")
  if not machine.is_aligned(size) { fail line.mistake("a frame size has to be a multiple of 4") }
  if is_linked and size == 0 { fail line.mistake("a linked frame needs room for its link") }

  FrameShape { size, is_linked }
}

fn read_offsets(edit line: Statement, module_size: Word) -> Range {
  range = line.range()
  if range.end > module_size { fail line.mistake("{range} goes past the end of the module") }

  range
}

// FILE:NUMBER
fn read_source_line(edit line: Statement) -> SourceLine {
  text = line.remainder("FILE:LINE")
  parse_source_line(text) else fail line.mistake("expected FILE:LINE, but found '{text}'")
}

fn parse_source_line(text: Str) -> SourceLine? {
  (file, digits) = text.cut_last(':')
  if file.is_empty() { return none }

  SourceLine { file: Frozen.of(file), number: try LineNumber.of(try (try digits).parse_digits(10)) }
}

fn table_of<T>(head: Statement, what: Str, take entries: List<Entry<T>>) -> RangeMap<T> {
  RangeMap.of(entries) catch overlap { fail head.overlap(what, overlap) }
}
