// Lays out a thread's stack as the machine would have, one call at a time.
import /src/machine { Boundary, Range, Word, word_size }
import /src/memory { Piece }
import /src/range_map { Entry }
import /src/symbols { FrameShape }

// What a frame's local variables hold. It's odd, so it can't be taken for a return address.
const filler: u32 = 0xa5a5_a5a5

// `words` is in the order that they were pushed, so the first has the highest address.
pub type Stack { range: Range, words: List<u32> = [], pub readonly fp: Word = 0 }
  claim machine.is_aligned(@range.end)
  claim @words.size * word_size <= @range.size()

pub fn Stack.new(range: Range) -> Stack {
  require machine.is_aligned(range.end)

  Stack { range }
}

pub fn Stack.sp(self) -> Boundary { @range.end - @words.size * word_size }

// Pushes a return address and then a frame. Returns false if they don't fit.
pub fn Stack.enter(edit self, return_address: Word, shape: FrameShape) -> Bool {
  new_sp = @sp() - word_size - shape.size
  if new_sp < @range.start { return false }

  @words.push(u32(return_address))
  if shape.is_linked {
    @words.push(u32(@fp))
    @fp = @sp()
  }

  @words.grow_by((@sp() - new_sp) / word_size, filler)
  true
}

// Returns false unless there's a word of some frame at this address.
pub fn Stack.write(edit self, address: Int, word: Word) -> Bool {
  if not (@sp() <= address < @range.end and machine.is_aligned(address)) { return false }

  @words[(@range.end - address) / word_size - 1] = u32(word)
  true
}

// Returns the part that's in use, less the omitted ranges.
pub fn Stack.pieces(self, omitted: [Range]) -> List<Piece> {
  var bytes = List<u8>()
  for word in reverse @words { bytes.put_le32(word) }

  sp = @sp()
  kept_ranges(sp, @range.end, omitted).map(range => {
    Entry { range, value: copy bytes[range.start - sp..range.end - sp] }
  })
}

// The omitted ranges may overlap, and reach outside `start..end`.
fn kept_ranges(start: Boundary, end: Boundary, omitted: [Range]) -> List<Range> {
  claim every range in result { start <= range.start and range.end <= end }

  var kept = List<Range>(), next = start
  for hole in omitted.sorted_by(range => range.start) {
    if Range.between(next, min(hole.start, end)) is some(range) { kept.push(range) }
    next = max(next, hole.end)
  }

  if Range.between(next, end) is some(range) { kept.push(range) }
  kept
}
