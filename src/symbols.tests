import ./machine { Range }
import ./range_map { Entry }

test "a symbol file reads back" (symbols: Symbols) { expect decode(symbols.encode()) == symbols }

// These have the same fields as the real types, but none of their rules.
data LooseTable<T> { entries: List<Entry<T>> }
data LooseShape { size: Int, is_linked: Bool }

data LooseSymbols is Bytes {
  module_name: Text = "app",
  build: Build = Build { id: Frozen.of([1]) },
  functions: LooseTable<Text> = LooseTable { entries: [] },
  lines: LooseTable<SourceLine> = LooseTable { entries: [] },
  frames: LooseTable<LooseShape>,
}

fn file_with_frames(frames: [(Word, Word, Int)]) -> List<u8> {
  entries = frames.map(((start, end, size)) => {
    Entry { range: Range { start, end }, value: LooseShape { size, is_linked: true } }
  })

  envelope.wrap(:symbols, bytes.encode(LooseSymbols { frames: LooseTable { entries } }))
}

test "a file that breaks a rule is refused, though its checksum is right" {
  expect decode(file_with_frames([(0, 8, 16), (8, 12, 4)])).frames.at(8)?.value.size == 4

  overlapping = file_with_frames([(0, 8, 16), (4, 12, 4)])
  unsorted = file_with_frames([(8, 12, 4), (0, 8, 16)])
  bad_size = file_with_frames([(0, 8, each(-4, 0, 6, 1 << 32))])
  for file in [overlapping, unsorted, bad_size] {
    expect decode(file) fails envelope.Unreadable.bad_contents(:symbols)
  }
}
