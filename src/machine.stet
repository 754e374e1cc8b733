// The invented machine. It's little-endian, and its addresses, registers and instructions all have
// 32 bits.
import bytes { Bytes }

pub const word_size = 4
pub const address_space_size = 1 << 32

pub type Word = Int where 0 <= it < address_space_size

// An address, or the end of the address space.
pub type Boundary = Int where 0 <= it <= address_space_size

// The addresses from `start` up to, but not including, `end`.
pub data Range { start: Word, end: Boundary } where start < end

pub Range is Bytes

pub Range is Shown {
  fn text(self) -> Text { "0x{@start.hex(1)}..0x{@end.hex(1)}" }
}

pub fn Range.between(start: Int, end: Int) -> Range? {
  if 0 <= start < end <= address_space_size { Range { start, end } } else { none }
}

pub fn Range.has(self, address: Int) -> Bool {
  claim result == (0 <= address - @start < @end - @start)

  @start <= address < @end
}

pub fn Range.size(self) -> Int { @end - @start }

pub fn is_aligned(address: Int) -> Bool { address % word_size == 0 }

pub fn word_text(word: Word) -> Text { "0x{word.hex(8)}" }

expect Range.between(4, 4) is none
expect Range.between(0, address_space_size + 1) is none
expect Range.between(0, address_space_size)?.size() == address_space_size
