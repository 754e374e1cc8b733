fn memory_of(pieces: [(Int, List<u8>)]) -> Memory {
  Memory.of(pieces.map(((start, bytes)) => piece_at(start, bytes) else panic("a bad piece")))
}

test "a word is little-endian, and may lie across pieces that touch" {
  memory = memory_of([(0x103, [0x12]), (0x100, [0x78, 0x56, 0x34])])
  expect memory.word(0x100) == 0x1234_5678
}

test "a word with any byte missing is missing, and zeros that are held are zeros" {
  memory = memory_of([(0x100, [0, 0, 0, 0, 0]), (0x106, [0, 0])])
  expect memory.word(0x100) == 0
  expect memory.word(each(0xff, 0x102, 0x104, 0x106, 0x200)) is none
}

test "a word doesn't wrap around the address space" {
  memory = memory_of([(0, [1, 1, 1, 1]), (0xffff_fffc, [0xff, 0xff, 0xff, 0xff])])
  expect memory.word(0xffff_fffc) == 0xffff_ffff
  expect memory.word(0xffff_fffd) is none
}

test "next_held jumps over a hole" {
  memory = memory_of([(0x100, [1, 2]), (0x900, [3])])
  expect memory.next_held(0x101) == 0x101
  expect memory.next_held(0x102) == 0x900
  expect memory.next_held(0x901) is none
}

expect memory_of([(0, [1, 2]), (1, [2])]) fails range_map.Overlap { .. }
expect piece_at(0xffff_ffff, [1, 2]) is none
