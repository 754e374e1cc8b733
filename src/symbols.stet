// A symbol file, which describes one build of one module. Its ranges are offsets from the start of
// the module, so it applies wherever the module was loaded.
import bytes { Bytes }
import codec
import ./envelope
import ./machine { Word }
import ./range_map { RangeMap }

// An identifier can have any length, and goes into the place of every frame, so copies share it.
pub data Build { id: Frozen<List<u8>> } where id.size > 0

pub Build is Bytes

pub Build is Shown {
  fn text(self) -> Text { codec.hex(@id) }
}

// A module's, a function's or a file's name. Copies share it, as they do a build identifier.
pub type Name = Frozen<Text>

pub data SourceLine { file: Name, number: LineNumber }
pub type LineNumber = Int where it >= 1

// `size` is the distance from sp up to the return address. A linked frame has its caller's fp in
// its top word, just below the return address, and fp points at that word.
pub data FrameShape { size: Word, is_linked: Bool }
  where size % machine.word_size == 0, size > 0 or not is_linked

// The three tables are independent. A function's frame can change size partway through it, and
// code that sizes its frame at run time has a name and lines but no shape.
pub data Symbols {
  module_name: Text,
  build: Build,
  functions: RangeMap<Name>,
  lines: RangeMap<SourceLine>,
  frames: RangeMap<FrameShape>,
}

pub Symbols is Bytes { is_saved = true }

pub fn Symbols.encode(self) -> List<u8> { envelope.wrap(:symbols, bytes.encode(self)) }

pub fn decode(file: [u8]) -> Symbols {
  claim terminates

  contents = envelope.unwrap(:symbols, file)
  bytes.try_decode<Symbols>(contents) else fail envelope.Unreadable.bad_contents(:symbols)
}
