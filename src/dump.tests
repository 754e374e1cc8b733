import ./range_map { Entry }

test "a dump reads back, unless a stack starts inside another" (dump: Dump) {
  stacks = dump.threads.map(thread => thread.stack)
  if stacks.any(one => stacks.count(other => other.has(one.start)) > 1) {
    expect decode(dump.encode()) fails envelope.Unreadable.bad_contents(:dump)
  } else {
    expect decode(dump.encode()) == dump
  }
}

// These have the same fields as the real types, but none of their rules.
data LooseTable<T> { entries: List<Entry<T>> }
data LooseThread { id: Word, registers: Registers, stack: Range }
data LooseMemory { pieces: LooseTable<List<u8>> }

data LooseDump is Bytes {
  modules: LooseTable<Module> = LooseTable { entries: [] },
  threads: List<LooseThread>,
  memory: LooseMemory,
  failed_index: Int,
  reason: Text = "bad read",
}

const one_word = Range { start: 8, end: 12 }

// Returns a dump with one thread, and one piece of memory that says it has four bytes.
fn file_with(failed_index: Int, held: List<u8>, stack: Range = one_word) -> List<u8> {
  thread = LooseThread {
    id: 1,
    registers: Registers { pc: 0, sp: 8, fp: 0, general: [0; 4] },
    stack,
  }

  memory = LooseMemory { pieces: LooseTable { entries: [Entry { range: one_word, value: held }] } }
  envelope.wrap(:dump, bytes.encode(LooseDump { threads: [thread], memory, failed_index }))
}

test "a piece with fewer bytes than it says is refused, and not padded" {
  expect decode(file_with(0, [1, 0, 0, 0])).memory.word(8) == 1
  expect decode(file_with(0, [1, 0, 0])) fails envelope.Unreadable.bad_contents(:dump)
}

test "the thread that failed has to be in the dump" {
  expect decode(file_with(each(-1, 1), [1, 0, 0, 0])) fails envelope.Unreadable.bad_contents(:dump)
}

test "a stack has to start and end at multiples of 4" {
  stack = each(Range { start: 7, end: 12 }, Range { start: 8, end: 13 })
  expect decode(file_with(0, [1, 0, 0, 0], stack)) fails envelope.Unreadable.bad_contents(:dump)
}

// Returns a dump that has a thread on each of these stacks.
fn file_with_stacks(stacks: [Range]) -> List<u8> {
  registers = Registers { pc: 0, sp: 0, fp: 0, general: [0; 4] }
  threads = List.filled_by(stacks.size, id => LooseThread { id, registers, stack: stacks[id] })
  memory = LooseMemory { pieces: LooseTable { entries: [] } }
  envelope.wrap(:dump, bytes.encode(LooseDump { threads, memory, failed_index: 0 }))
}

test "two threads can't have one stack" {
  expect decode(file_with_stacks([one_word, one_word])) fails envelope.Unreadable.bad_contents(
    :dump
  )
}

type WordIndex = Int where 0 <= it <= 16
type WordCount = Int where 1 <= it <= 4
type Spans = List<(WordIndex, WordCount)> where 1 <= it.size <= 6

test "a dump is read exactly if no word is in two threads' stacks" (spans: Spans) {
  stacks = spans.map(((first, count)) => Range { start: 4 * first, end: 4 * (first + count) })
  file = file_with_stacks(stacks)
  if any address in 0..80 { stacks.count(stack => stack.has(address)) > 1 } {
    expect decode(file) fails envelope.Unreadable.bad_contents(:dump)
  } else {
    expect decode(file).threads.map(thread => thread.stack) == stacks
  }
}
