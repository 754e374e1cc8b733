import ./range_map { Entry }

test "a dump reads back" (dump: Dump) { expect decode(dump.encode()) == dump }

// These have the same fields as the real types, but none of their rules.
data LooseTable<T> { entries: List<Entry<T>> }
data LooseMemory { pieces: LooseTable<List<u8>> }

data LooseDump is Bytes {
  modules: LooseTable<Module> = LooseTable { entries: [] },
  threads: List<Thread>,
  memory: LooseMemory,
  failed_index: Int,
  reason: Text = "bad read",
}

// Returns a dump with one thread, and one piece of memory that says it has four bytes.
fn file_with(failed_index: Int, held: List<u8>) -> List<u8> {
  stack = Range { start: 8, end: 12 }
  thread = Thread { id: 1, registers: Registers { pc: 0, sp: 8, fp: 0, general: [0; 4] }, stack }
  memory = LooseMemory { pieces: LooseTable { entries: [Entry { range: stack, value: held }] } }
  envelope.wrap(:dump, bytes.encode(LooseDump { threads: [thread], memory, failed_index }))
}

test "a piece with fewer bytes than it says is refused, and not padded" {
  expect decode(file_with(0, [1, 0, 0, 0])).memory.word(8) == 1
  expect decode(file_with(0, [1, 0, 0])) fails envelope.Unreadable.bad_contents(:dump)
}

test "the thread that failed has to be in the dump" {
  expect decode(file_with(each(-1, 1), [1, 0, 0, 0])) fails envelope.Unreadable.bad_contents(:dump)
}
