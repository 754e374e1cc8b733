// The scattered pieces of memory that a dump holds. Every read is optional, and there's no other
// way to reach the bytes, so missing memory can't be mistaken for a value.
import bytes { Bytes }
import ./machine { Word }
import ./range_map { Entry, RangeMap }

pub type Memory { pieces: RangeMap<List<u8>> }
  claim every piece in @pieces.entries { piece.value.size == piece.range.end - piece.range.start }

pub Memory is Bytes

pub type Piece = Entry<List<u8>> where it.value.size == it.range.end - it.range.start

// Returns none if there are no bytes, or they don't fit in the address space.
pub fn piece_at(start: Int, take bytes: List<u8>) -> Piece? {
  end = try start.checked_add(bytes.size)
  Entry { range: try machine.Range.between(start, end), value: bytes }
}

// Fails if two pieces overlap.
pub fn Memory.of(pieces: [Piece]) -> Memory {
  Memory { pieces: RangeMap.of(pieces.map(piece => Entry { ..piece })) }
}

pub spec fn Memory.holds(self, address: Int) -> Bool {
  any piece in @pieces.entries { piece.range.start <= address < piece.range.end }
}

pub fn Memory.byte(self, address: Int) -> u8? {
  claim (result is not none) == @holds(address)
  claim every piece in @pieces.entries {
    if piece.range.has(address) { result == piece.value[address - piece.range.start] }
  }

  piece = try @pieces.at(address)
  piece.value[address - piece.range.start]
}

// A word may lie across pieces that touch. If even one of its bytes is missing, so is the word.
pub fn Memory.word(self, address: Word) -> Word? {
  claim (result is not none) == every at in address..address + 4 { @holds(at) }
  claim if result is some(word) {
    @byte(address) == u8(word % 0x100)
      and @byte(address + 1) == u8(word / 0x100 % 0x100)
      and @byte(address + 2) == u8(word / 0x1_0000 % 0x100)
      and @byte(address + 3) == u8(word / 0x100_0000)
  }

  Int(try @byte(address))
    + 0x100 * Int(try @byte(address + 1))
    + 0x1_0000 * Int(try @byte(address + 2))
    + 0x100_0000 * Int(try @byte(address + 3))
}

// Returns the first address from this one on that the dump holds.
pub fn Memory.next_held(self, address: Word) -> Word? {
  claim if result is some(next) { next >= address and @holds(next) }
  claim every at in address..(result else machine.address_space_size) { not @holds(at) }

  piece = try @pieces.at_or_above(address)
  max(piece.range.start, address)
}
