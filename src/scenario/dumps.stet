// Reads a scenario's `dump` section.
import /src/dump { Dump, Thread }
import /src/machine { Word }
import /src/memory { Memory, Piece }
import /src/statement { Section, Statement }
import /src/symbols { Build }
import ./modules { Definition }
import ./process { Process }
import ./threads

// dump NAME
pub fn parse(section: Section, definitions: Map<Build, Frozen<Definition>>) -> (Text, Dump) {
  var head = section.head
  name = head.name()
  head.finish()

  (leading, thread_sections) = statement.sections(section.body, ["thread"])
  if leading.first_where(line => line.keyword is not "load" | "memory") is some(stray) {
    fail stray.out_of_place("load, memory or thread")
  }

  loaded = process.load(head, leading.filter(line => line.keyword == "load"), definitions)
  var pieces =
    leading.filter(line => line.keyword == "memory").map(line => read_piece(line, loaded))
  var all_threads = List<Thread>(), ids = Set<Word>(), faults = List<(Size, Text)>()
  for index, thread_section in thread_sections {
    captured = threads.parse(thread_section, loaded)
    id = captured.thread.id
    if ids.has(id) {
      fail thread_section.head.mistake("there's already a thread {id}")
    }

    ids.add(id)
    all_threads.push(captured.thread)
    pieces.extend(captured.pieces)
    for reason in captured.faults { faults.push((index, reason)) }
  }

  [(failed_index, reason)] = faults else fail head.mistake("a dump needs exactly one fault")
  if dump.overlapping_stacks(all_threads) is some(overlap) { fail head.overlap("stacks", overlap) }
  held = Memory.of(pieces) catch overlap { fail head.overlap("pieces of memory", overlap) }
  (
    name,
    Dump { modules: loaded.modules(), threads: all_threads, memory: held, failed_index, reason },
  )
}

// memory ADDRESS BYTES...
fn read_piece(take line: Statement, loaded: Process) -> Piece {
  start = loaded.read_value(edit line)
  var bytes = line.hex("bytes")
  while line.has_more() { bytes.append(line.hex("bytes")) }
  memory.piece_at(start, bytes)
    else fail line.mistake("this goes past the end of the address space")
}
